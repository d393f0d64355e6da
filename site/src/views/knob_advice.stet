// What the other settings of one slider or switch would do to the net revenue.
import ../billing/policy { Knob, Switch }
import ../simulation/what_if { Trial, best }
import ../state/advice
import ../state/settings
import ./format { gain }

// Each setting that would gain has a bar, and the best one's is full height.
pub view GainBars(knob: Knob) {
  live tried = advice.trials.get(knob) else []
  live largest = max(1, @tried.map(it => it.gain.units).max() else 0)

  <div class="gains" class.stale={advice.is_stale} aria-hidden="true">
    for trial in @tried {
      <span data-tip="{knob.describe(trial.setting)}: {gain(trial.gain)}">
        <i
          class.up={trial.gain > 0.00}
          style.height="{max(trial.gain.units, 0) * 100 / @largest}%"
        ></i>
      </span>
    }
  </div>
}

pub view Suggestion(knob: Knob) {
  tried = advice.trials.get(knob) else return

  if best(tried) is some(trial) {
    <Offer knob={knob} trial={trial}/>
  } else {
    <small class="at-best" class.stale={advice.is_stale}>"At its best"</small>
  }
}

view Offer(knob: Knob, trial: Trial) {
  setting = if knob.is_off(trial.setting) { "Off" } else { "{trial.setting}" }

  <button
    class="plain suggestion"
    disabled={advice.is_stale}
    on.click={
      settings.turn(knob, trial.setting)
      Window.focus("knob-{knob.name}")
    }
  >
    "Try {setting}: {gain(trial.gain)}"
  </button>
}

pub view FlipGain(switch: Switch) {
  amount = advice.flip_gains.get(switch) else return

  if amount > 0.00 {
    <small class="flip-gain" class.stale={advice.is_stale} data-tip="What flipping it would gain">
      {gain(amount)}
    </small>
  }
}
