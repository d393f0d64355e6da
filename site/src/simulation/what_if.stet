// Reruns the month with one knob turned or one switch flipped, to find what that would gain or
// lose.
import ../billing/outages { Outages }
import ../billing/policy { Knob, Policy, Switch }
import ../world/subscriber { Subscriber, Usd }
import ./forecast { Forecast }
import ./month { Month }
import ./recovery { follow }

pub type Experiment { late_payers: List<Subscriber>, policy: Policy, outages: Outages, net: Usd }

// No policy makes any difference to someone who pays on time, so they're left out.
pub fn Experiment.new(month: Month) -> Experiment {
  late = month.recoveries.filter(it => it.days_late() > 0)
  Experiment {
    late_payers: late.map(it => it.subscriber),
    policy: month.policy,
    outages: month.outages,
    net: Forecast.of(late).net(),
  }
}

pub data Trial { key setting: Int, gain: Usd }

pub fn Experiment.run(self, knob: Knob, setting: Int) -> Trial {
  Trial { setting, gain: @gain_under(@policy.turned(knob, setting)) }
}

pub fn Experiment.flip(self, switch: Switch) -> Usd {
  @gain_under(@policy.switched(switch, not @policy.is_on(switch)))
}

fn Experiment.gain_under(self, changed: Policy) -> Usd {
  var forecast = Forecast {}
  for subscriber in @late_payers { forecast.add(follow(subscriber, changed, @outages)) }
  forecast.net() - @net
}

pub fn best(trials: [Trial]) -> Trial? {
  // A slider is at its best only if no setting would earn more, and otherwise none beats the offer.
  claim match result {
    none => every it in trials { it.gain <= 0.00 }
    some(offer) => trials.has(offer)
      and offer.gain > 0.00
      and every it in trials { it.gain <= offer.gain }
  }

  trials.filter(it => it.gain > 0.00).max_by(it => it.gain)
}
