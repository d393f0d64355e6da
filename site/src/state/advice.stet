// Tries every setting of every knob and switch in the background, once the sliders have come to
// rest.
import ../billing/policy { Knob, Switch }
import ../simulation/what_if { Experiment, Trial }
import ../world/subscriber { Usd }
import ./settings

pub var trials = Map<Knob, List<Trial>>()
pub var flip_gains = Map<Switch, Usd>()

// This is true while the trials are those of an earlier policy, or of other outages.
pub var is_stale = true

task try_settings {
  restart on settings.chosen_policy, settings.chosen_outages

  @is_stale = true
  await sleep(200ms)
  experiment = Experiment(settings.june)
  var found = Map<Knob, List<Trial>>()
  for knob in Knob.all {
    for setting in knob.least..=knob.most {
      found.get_or_insert(knob, []).push(experiment.run(knob, setting))

      // This lets the page draw, and answer the pointer, between two runs.
      await sleep(1ms)
    }
  }

  var flips = Map<Switch, Usd>()
  for switch in Switch.all {
    flips[switch] = experiment.flip(switch)
    await sleep(1ms)
  }

  @trials = found
  @flip_gains = flips
  @is_stale = false
}
