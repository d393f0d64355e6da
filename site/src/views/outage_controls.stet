// The two ways to take the processor down: for a range of days, or a day at a time.
import icons { Icon }
import widgets/range_slider
import ../billing/calendar { date, days_in_month }
import ../billing/outages { Outage }
import ../simulation/effects { outage_effect }
import ../state/playback
import ../state/settings
import ./format { fewer_or_more, gain }

pub view OutageForm() {
  var days = range_slider.Range { low: 11, high: 17 }
  live planned = Outage { first: @days.low, last: @days.high }

  fn inject() {
    settings.set_outage(@planned, true)
    playback.play_from(@planned.first - 1)
  }

  <section class="panel outage-form">
    <header>
      <h2>"Outage"</h2>
      if settings.june.outages.is_empty() { <p>"No outage is on"</p> }
    </header>
    <output>"Would inject {@planned.dates()}, {@planned.days().with_noun("day", "days")}"</output>
    <range_slider.Slider
      aria-label="Days of the outage"
      low_label="First day down"
      high_label="Last day down"
      min={1}
      max={days_in_month}
      value={edit @days}
    />
    <button class="primary inject" on.click={inject()}>
      <Icon name={icons.zap}/>"Inject outage"
    </button>
    <OutageList/>
    <OutageEffectSummary/>
  </section>
}

view OutageList() {
  <ul class="outages" tabindex="-1">
    for outage in settings.june.outages.list() {
      <li>
        "Down {outage.dates()}"
        <button
          class="ghost icon small"
          aria-label="Remove the outage of {outage.dates()}"
          on.click={settings.set_outage(outage, false)}
        >
          <Icon name={icons.x}/>
        </button>
      </li>
    }
  </ul>
}

view OutageEffectSummary() {
  live found = outage_effect(settings.june)

  if @found is some(effect) {
    <div class="outage-effect">
      <p class="muted">"Against no outage, once June is settled"</p>
      <dl>
        <div><dt>"Net revenue"</dt><dd>{gain(effect.net)}</dd></div>
        <div><dt>"Costs"</dt><dd>{gain(effect.costs)}</dd></div>
        <div><dt>"Canceled"</dt><dd>{fewer_or_more(effect.canceled_count)}</dd></div>
      </dl>
      if effect.canceled_count < 0 { <p>"The outage gave people longer to pay."</p> }
    </div>
  }
}

// This is also the axis of the dots above it.
pub view ProcessorStrip() {
  <div class="strip" role="group" aria-label="Days on which the processor is down">
    for day in 1..=days_in_month {
      is_down = settings.june.outages.is_down(day)
      <button
        class="plain"
        aria-label="Outage on {date(day)}"
        aria-pressed={is_down}
        data-tip={
          if is_down {
            "Restore the processor on {date(day)}"
          } else {
            "Take the processor down on {date(day)}"
          }
        }
        on.click={settings.set_outage(Outage { first: day, last: day }, not is_down)}
      >
        "{day}"
      </button>
    }
  </div>
}
