// Every subscriber's renewal, followed to its end under one policy.
import ../billing/calendar { Day }
import ../billing/outages { Outages }
import ../billing/policy { Policy }
import ../world/subscriber { Subscriber }
import ./recovery { Recovery, follow }

pub type Month {
  pub readonly policy: Policy,
  pub readonly outages: Outages,
  pub readonly recoveries: List<Recovery>,
}

// The subscribers have to be in order of their renewal days.
pub fn Month.new(subscribers: [Subscriber], policy: Policy, outages: Outages) -> Month {
  Month { policy, outages, recoveries: subscribers.map(it => follow(it, policy, outages)) }
}

pub fn Month.renewing_on(self, day: Day) -> [Recovery] {
  start = @recoveries.partition_point(it => it.subscriber.renews_on < day)
  end = @recoveries.partition_point(it => it.subscriber.renews_on <= day)
  @recoveries[start..end]
}
