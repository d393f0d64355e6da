// A biller with no safeguards, which shows what they're worth. It has the same number of retries,
// the same reminders and the same grace, but it takes every failure for a decline, timeouts
// included, never notices an outage or a weekend, and gives no last call. Nothing that it does
// reaches the console's books.
import ../billing/calendar { Day }
import ../billing/outages { Outages }
import ../billing/policy { Policy }
import ../billing/renewal { Card }
import ../world/processor { Ledger }
import ../world/subscriber { Subscriber }

pub const retry_gap = 2

pub data CarelessRun {
  ledger: Ledger = Ledger {},
  grace_spent: List<Day> = [],
  canceled_on: Day? = none,
}

pub fn follow(subscriber: Subscriber, policy: Policy, outages: Outages) -> CarelessRun {
  var run = CarelessRun {}, reminders = List<Day>()
  var card: Card = 0
  for days_late in 0..=policy.grace_days {
    today = subscriber.renews_on + days_late
    news = subscriber.luck.new_card(subscriber.renews_on, reminders, none, today)
    has_new_card = card == 0 and news is not none
    if has_new_card { card += 1 }

    if has_new_card or is_turn(days_late, retry_gap, policy.retries + 1) {
      if run.ledger.charge(subscriber, card, today, outages) == :approved { return run }
    }

    if is_turn(days_late, policy.reminder_gap, policy.reminders) { reminders.push(today) }
    if days_late > 0 { run.grace_spent.push(today) }
  }

  run.canceled_on = subscriber.renews_on + policy.grace_days
  run
}

fn is_turn(days_late: Int, gap: Int, turns: Int) -> Bool {
  days_late % gap == 0 and days_late / gap < turns
}
