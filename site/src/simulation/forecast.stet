// What a policy earns by the time that every renewal is settled. The costs are invented, and are
// what stops the longest grace and the most retries from always being best.
import ../billing/calendar { Day }
import ../world/subscriber { Usd }
import ./promises { payments }
import ./recovery { Recovery }

pub const charge_fee: Usd = 0.30
pub const reminder_cost: Usd = 0.20

// Each day of service that's given on credit costs this share of the plan's price.
pub const late_day_percent = 2

pub data Forecast { collected: Usd = 0.00, costs: Usd = 0.00, canceled_count: Int = 0 }

pub fn Forecast.of(recoveries: [Recovery]) -> Forecast {
  proved require every it in recoveries { it.renewal.is_settled() }

  // It counts just the money that the processor took, and just the people who were canceled.
  claim result.collected.units == recoveries.sum(it => cents_taken(it))
  claim result.canceled_count == recoveries.count(it => it.renewal.canceled_on is not none)

  var forecast = Forecast {}
  for recovery in recoveries { forecast.add(recovery) }
  forecast
}

pub fn Forecast.add(edit self, recovery: Recovery) {
  proved require recovery.renewal.is_settled()
  claim @collected.units == old @collected.units + cents_taken(recovery)
  claim @canceled_count
    == old @canceled_count + if recovery.renewal.canceled_on is none { 0 } else { 1 }

  // No day after the money was taken is costed as past due.
  claim every charge in recovery.ledger.charges {
    if charge.outcome == :approved {
      @costs.units == old @costs.units + cents_spent(recovery, charge.day)
    }
  }

  price = recovery.subscriber.plan.price
  if recovery.renewal.standing() == :paid { @collected += price } else { @canceled_count += 1 }
  @costs += charge_fee * recovery.ledger.charges.size + reminder_cost * recovery.reminders.size
  if recovery.notice is not none { @costs += reminder_cost }
  @costs += Usd.units(price.units * late_day_percent / 100) * recovery.days_late()
}

pub fn Forecast.net(self) -> Usd { @collected - @costs }

// What a renewal costs if it's past due until `end`.
spec fn cents_spent(recovery: Recovery, end: Day) -> Int {
  who = recovery.subscriber
  charge_fee.units * recovery.ledger.charges.size
    + reminder_cost.units * (recovery.reminders.size + if recovery.notice is none { 0 } else { 1 })
    + who.plan.price.units * late_day_percent / 100 * (end - who.renews_on)
}

spec fn cents_taken(recovery: Recovery) -> Int {
  payments(recovery.ledger.charges) * recovery.subscriber.plan.price.units
}
