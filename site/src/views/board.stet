// The month as it stands on the day that's shown.
import ../billing/calendar { days_in_month }
import ../simulation/tally { Tally }
import ../state/playback
import ../state/selection
import ../state/settings
import ./dot_field { DotField, Legend }
import ./figures { Figures }
import ./outage_controls { ProcessorStrip }

const least_column_pixels = 21

pub view Board() {
  live totals = Tally.of(settings.june.recoveries, playback.today)

  // On a phone the columns scroll sideways, so this keeps today and the ten days before it in view.
  task follow_today {
    restart on playback.today

    await next_draw()
    Window.scroll("columns", max(playback.today - 11, 0) * least_column_pixels, 0)
  }

  <section class="panel board dark" aria-label="Renewals">
    <Figures tally={@totals}/>
    <div class="caption">
      <p class="muted">
        "Each dot is a subscriber, above their renewal day. "
        "Pick a dot for its timeline, or a day to cause an outage."
      </p>
      if settings.june.outages.is_down(playback.today) {
        <p class="processor down">"Processor down, grace paused"</p>
      } else {
        <p class="processor">"Processor up"</p>
      }
    </div>
    <div id="columns" class="scrolls">
      <div style.min-width="{days_in_month * least_column_pixels}px">
        <DotField month={settings.june} today={playback.today} on.pick={selection.open(value)}/>
        <ProcessorStrip/>
      </div>
    </div>
    <Legend tally={@totals}/>
  </section>
}
