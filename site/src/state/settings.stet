// What the billing team has chosen, and the month that follows from it.
import ../billing/outages { Outages }
import ../billing/policy { Policy }
import ../simulation/month { Month }
import ../world/population

pub live subscribers = population.generate(population.usual_seed)
pub live june = Month(@subscribers, Policy {}, Outages {})
