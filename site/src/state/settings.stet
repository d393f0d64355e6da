// What the billing team has chosen, and the month that follows from it.
import ../billing/outages { Outage, Outages }
import ../billing/policy { Policy }
import ../simulation/comparison { Comparison }
import ../simulation/month { Month }
import ../world/population

pub var chosen_policy = Policy {}
pub var chosen_outages = Outages {}

pub live subscribers = population.generate(population.usual_seed)
pub live june = Month(@subscribers, @chosen_policy, @chosen_outages)
pub live audits = Comparison(@june)

pub fn set_policy(chosen: Policy) { @chosen_policy = chosen }

pub fn set_outage(outage: Outage, is_down: Bool) { @chosen_outages.set_all(outage, is_down) }
