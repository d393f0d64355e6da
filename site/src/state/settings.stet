// What the billing team has chosen, which the browser remembers, and the month that follows from
// it.
import storage
import ../billing/outages { Outage, Outages }
import ../billing/policy { Knob, Policy, Switch }
import ../simulation/audit { Audit }
import ../simulation/month { Month }
import ../world/population

live saved_policy = storage.slot("policy", Policy {})
live saved_outages = storage.slot("outages", Outages {})

pub live chosen_policy = @saved_policy.value
pub live chosen_outages = @saved_outages.value

pub live subscribers = population.generate(population.usual_seed)
pub live june = Month(@subscribers, @chosen_policy, @chosen_outages)
pub live audit = Audit(@june)

// Each change is made to the newest saved policy, so that none puts back an old copy of the rest.
pub fn turn(knob: Knob, setting: Int) {
  @saved_policy.change(it => { it = it.turned(knob, setting) })
}

pub fn set_switch(switch: Switch, is_on: Bool) {
  @saved_policy.change(it => { it = it.switched(switch, is_on) })
}

// Returns the policy that it replaced.
pub fn reset_policy() -> Policy { @saved_policy.change(it => replace(edit it, Policy {})) }

pub fn undo_reset(before: Policy) {
  @saved_policy.change(it => { it = it.restored(before) })
}

pub fn set_outage(outage: Outage, is_down: Bool) {
  @saved_outages.change(it => it.set_all(outage, is_down))
}
