// What the outages and the final notice have done to the settled month, found by running it again
// without them.
import ../billing/calendar { JuneDay }
import ../billing/outages { Outages }
import ../world/subscriber { Usd }
import ./forecast { Forecast }
import ./month { Month }
import ./promises { is_kept_without_outage }
import ./recovery { follow }

// Each is the figure with the outages, less the figure without them.
pub data OutageEffect { net: Usd, costs: Usd, canceled_count: Int }

pub fn outage_effect(month: Month) -> OutageEffect? {
  claim (result is none) == every day: JuneDay { not month.outages.is_down(day) }

  // The same people are compared, under the same policy.
  claim if result is some(effect) {
    effect.canceled_count
      == month.recoveries.count(it => it.renewal.canceled_on is not none)
        - month.recoveries.count(it => not is_kept_without_outage(it.subscriber, month.policy))
  }

  if month.outages.is_empty() { return none }
  actual = Forecast.of(month.recoveries)
  calm = Forecast.of(month.recoveries.map(it => follow(it.subscriber, month.policy, Outages {})))
  OutageEffect {
    net: actual.net() - calm.net(),
    costs: actual.costs - calm.costs,
    canceled_count: actual.canceled_count - calm.canceled_count,
  }
}

pub data ReminderCounts { sent: Int, without_notice: Int }

// Returns none unless the final notice leaves fewer reminders going out.
pub fn silenced_reminders(month: Month) -> ReminderCounts? {
  if month.policy.notice_days == 0 { return none }
  no_notice = month.policy.turned(:notice_days, 0)
  sent = month.recoveries.sum(it => it.reminders.size)
  without_notice =
    month.recoveries.sum(it => follow(it.subscriber, no_notice, month.outages).reminders.size)
  if sent < without_notice { ReminderCounts { sent, without_notice } } else { none }
}
