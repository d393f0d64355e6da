// Every subscriber's renewal, followed to its end under one policy.
import ../billing/calendar { Day }
import ../billing/outages { Outages }
import ../billing/policy { Policy }
import ../world/subscriber { Subscriber, are_in_order }
import ./recovery { Recovery, follow }

pub type Month {
  pub readonly policy: Policy,
  pub readonly outages: Outages,
  pub readonly recoveries: List<Recovery>,
}
  claim every it in @recoveries { it.policy == @policy and it.renewal.outages == @outages }
  claim every it in @recoveries { it.is_finished() }

// The subscribers have to be in order of their renewal days.
pub fn Month.new(subscribers: [Subscriber], policy: Policy, outages: Outages) -> Month {
  claim result.policy == policy and result.outages == outages
  claim result.recoveries.map(it => it.subscriber) == subscribers

  Month { policy, outages, recoveries: subscribers.map(it => follow(it, policy, outages)) }
}

pub fn Month.renewing_on(self, day: Day) -> [Recovery] {
  claim if are_in_order(@recoveries.map(it => it.subscriber)) {
    result == @recoveries.filter(it => it.subscriber.renews_on == day)
  }

  start = @recoveries.partition_point(it => it.subscriber.renews_on < day)
  end = @recoveries.partition_point(it => it.subscriber.renews_on <= day)
  @recoveries[start..end]
}
