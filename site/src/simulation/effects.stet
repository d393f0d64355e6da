// What the outages and the final notice have done to the settled month, found by running it again
// without them.
import ../billing/calendar { Day, JuneDay }
import ../billing/outages { Outages }
import ../billing/policy { Policy }
import ../world/subscriber { Subscriber, Usd }
import ./forecast { Forecast }
import ./month { Month }
import ./recovery { follow }

// Each is the figure with the outages, less the figure without them.
pub data OutageEffect { net: Usd, costs: Usd, canceled_count: Int }

pub fn outage_effect(month: Month) -> OutageEffect? {
  claim (result is none) == every day: JuneDay { not month.outages.is_down(day) }

  // The same people are compared, under the same policy.
  claim if result is some(effect) {
    effect.canceled_count
      == month.recoveries.count(it => it.renewal.canceled_on is not none) - month.recoveries.count(
        it => canceled_without_outage(it.subscriber, month.policy) is not none
      )
  }

  if month.outages.is_empty() { return none }
  actual = Forecast.of(month.recoveries)
  calm = Forecast.of(month.recoveries.map(it => follow(it.subscriber, month.policy, Outages {})))
  OutageEffect {
    net: actual.net() - calm.net(),
    costs: actual.costs - calm.costs,
    canceled_count: actual.canceled_count - calm.canceled_count,
  }
}

// Only a claim calls this. It isn't a spec function, since `follow` isn't proved to return.
fn canceled_without_outage(subscriber: Subscriber, policy: Policy) -> Day? {
  follow(subscriber, policy, Outages {}).renewal.canceled_on
}

pub data ReminderCounts { sent: Int, without_notice: Int }

// Returns none unless the final notice leaves fewer reminders going out.
pub fn silenced_reminders(month: Month) -> ReminderCounts? {
  if month.policy.notice_days == 0 { return none }
  no_notice = month.policy.turned(:notice_days, 0)
  sent = month.recoveries.sum(it => it.reminders.size)
  without_notice =
    month.recoveries.sum(it => follow(it.subscriber, no_notice, month.outages).reminders.size)
  if sent < without_notice { ReminderCounts { sent, without_notice } } else { none }
}
