// What the billing team has chosen, which the browser remembers, and the month that follows from
// it.
import storage
import ../billing/outages { Outage, Outages }
import ../billing/policy { Policy }
import ../simulation/comparison { Comparison }
import ../simulation/month { Month }
import ../world/population

live saved_policy = storage.slot("policy", Policy {})
live saved_outages = storage.slot("outages", Outages {})

pub live chosen_policy = @saved_policy.value
pub live chosen_outages = @saved_outages.value

pub live subscribers = population.generate(population.usual_seed)
pub live june = Month(@subscribers, @chosen_policy, @chosen_outages)
pub live audits = Comparison(@june)

pub fn set_policy(chosen: Policy) { @saved_policy.set(chosen) }

pub fn set_outage(outage: Outage, is_down: Bool) {
  @saved_outages.change(it => it.set_all(outage, is_down))
}
