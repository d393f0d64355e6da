// The policy's controls, under what it's forecast to earn.
import widgets/toasts
import ../billing/policy { Knob, Policy, Switch }
import ../simulation/effects { silenced_reminders }
import ../simulation/forecast { Forecast, charge_fee, late_day_percent, reminder_cost }
import ../simulation/month { Month }
import ../state/settings
import ./format { dollars, gain }
import ./knob_advice { FlipGain, GainBars, Suggestion }

action reset() {
  restart if running

  tuned = settings.reset_policy()
  if await toasts.show_with_button("The policy was reset.", "Undo") { settings.undo_reset(tuned) }
}

pub view PolicyPanel() {
  <section class="panel policy">
    <header>
      <h2>"Policy"</h2>
      <button class="ghost small" disabled={settings.chosen_policy == Policy {}} on.click={reset()}>
        "Reset policy"
      </button>
    </header>
    <Earnings/>
    <Slider knob={:grace_days}/>
    <Slider knob={:retries}/>
    <Toggle switch={:waits_for_payday}/>
    <Slider knob={:funds_gap}/>
    <Slider knob={:hold_gap}/>
    <WeekdaysOnly/>
    <Slider knob={:reminders}/>
    <Slider knob={:reminder_gap}/>
    <div class="last-call" role="group" aria-labelledby="last-call">
      <h3 id="last-call">"Last call"</h3>
      <FinalNotice/>
      <Toggle switch={:saves_last_retry}/>
      <Slider knob={:stretch_days}/>
    </div>
    <p class="muted small-print">
      "Green bars mark the settings that would earn more, and a figure beside a switch is what "
      "flipping it would gain. "
      "Each charge costs ${charge_fee}, each reminder or notice ${reminder_cost}, and each day "
      "past due {late_day_percent}% of the plan."
    </p>
  </section>
}

view Earnings() {
  live chosen = Forecast.of(settings.june.recoveries)
  live usual =
    Forecast.of(Month(settings.subscribers, Policy {}, settings.chosen_outages).recoveries)
  live change = @chosen.net() - @usual.net()

  <div class="earnings">
    <p class="muted">"Net revenue, once June is settled"</p>
    <p>
      <strong>{dollars(@chosen.net())}</strong>
      if settings.chosen_policy != Policy {} {
        <span class="badge" class.success={@change > 0.00} class.danger={@change < 0.00}>
          "{gain(@change)} vs. start"
        </span>
      }
    </p>
    <p class="muted">
      "{@chosen.canceled_count.with_commas()} canceled, {dollars(@chosen.costs)} in costs"
    </p>
  </div>
}

view Slider(knob: Knob) {
  live setting = settings.chosen_policy.get(knob)

  <div class="knob knob-{knob.name}">
    <label for="knob-{knob.name}">{knob.title}</label>
    <b>{knob.describe(@setting)}</b>
    <Suggestion knob={knob}/>
    <GainBars knob={knob}/>
    <input
      type="range"
      id="knob-{knob.name}"
      min={knob.least}
      max={knob.most}
      value={@setting}
      on.input={settings.turn(knob, value)}
    />
  </div>
}

view WeekdaysOnly() {
  <div class="weekdays-only">
    <Toggle switch={:retries_on_weekdays_only}/>
    <p class="muted small-print">
      "June 1 is a Tuesday. A retry waits for Monday, but never past the last day of grace."
    </p>
  </div>
}

view FinalNotice() {
  live silenced = silenced_reminders(settings.june)

  <div class="final-notice">
    <Slider knob={:notice_days}/>
    if @silenced is some(counts) {
      <p class="warning small-print">
        "{counts.sent.with_commas()} {if counts.sent == 1 { "reminder goes" } else { "reminders go" }} "
        "out, against {counts.without_notice.with_commas()} with no notice. "
        "No reminder goes on or after a notice's day."
      </p>
    }
  </div>
}

view Toggle(switch: Switch) {
  <div class="toggle toggle-{switch.name}">
    <label>
      <input
        type="checkbox"
        role="switch"
        checked={settings.chosen_policy.is_on(switch)}
        on.change={settings.set_switch(switch, checked)}
      />
      {switch.title}
    </label>
    <FlipGain switch={switch}/>
  </div>
}
