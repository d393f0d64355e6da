// A second opinion for a month with no outage, which is simple enough to check at a glance. It
// works out how each renewal ends by arithmetic on dates, and shares no code with the simulation.
import ./billing/policy { Policy }
import ./simulation/recovery
import ./billing/outages { Outages }
import ./world/population
import ./world/subscriber { Subscriber }

data Ending { ends_on: Int, is_paid: Bool, days_late: Int }

fn ending_of(subscriber: Subscriber, policy: Policy) -> Ending {
  (luck, due) = (subscriber.luck, subscriber.renews_on)
  heard_on = due + if luck.first_charge_times_out { luck.lookup_days } else { 0 }
  asked_on = if luck.timeouts_arrive { due } else { heard_on }
  good_from = match luck.trouble {
    :no_trouble => due
    :short_of_funds(days) | :bank_hold(days) => due + days
    else => 1000
  }

  if asked_on >= good_from {
    return Ending { ends_on: heard_on, is_paid: true, days_late: asked_on - due }
  }

  deadline = heard_on + grace_of(subscriber, policy)
  var chances = retry_days(subscriber, policy, asked_on, heard_on).filter(day => day >= good_from)
  if luck.trouble == :expired_card(true) { chances.push(heard_on + 2) }
  if reply_delay(subscriber, policy) is some(days) { chances.push(heard_on + days) }
  paid_on = chances.min() else 1000
  ends_on = min(paid_on, deadline)
  Ending { ends_on, is_paid: paid_on <= deadline, days_late: ends_on - due }
}

fn grace_of(subscriber: Subscriber, policy: Policy) -> Int {
  excess = subscriber.days_to_payday - policy.grace_days
  is_stretched = subscriber.luck.trouble is :short_of_funds(_) and excess <= policy.stretch_days
  policy.grace_days + if is_stretched { max(excess, 0) } else { 0 }
}

fn retry_days(subscriber: Subscriber, policy: Policy, asked_on: Int, heard_on: Int) -> List<Int> {
  is_short = subscriber.luck.trouble is :short_of_funds(_)
  gap = if is_short { policy.funds_gap } else { policy.hold_gap }
  payday = subscriber.renews_on + subscriber.days_to_payday
  waits = is_short and policy.waits_for_payday and asked_on < payday
  first = if waits { max(payday, heard_on) } else { heard_on + gap }
  deadline = heard_on + grace_of(subscriber, policy)
  var days = List<Int>()
  for i in 0..policy.retries {
    is_saved = policy.saves_last_retry and i == policy.retries - 1
    planned = if days.last() is some(latest) { latest + gap } else { first }
    days.push(
      if is_saved { deadline } else { min(planned + days_put_off(planned, policy), deadline) }
    )
  }

  days
}

// June 5 is a Saturday.
fn days_put_off(day: Int, policy: Policy) -> Int {
  if policy.retries_on_weekdays_only and day % 7 >= 5 { 7 - day % 7 } else { 0 }
}

fn reply_delay(subscriber: Subscriber, policy: Policy) -> Int? {
  habit = try subscriber.luck.habit
  needed = max(habit.reminders_needed, 1)
  first = if subscriber.luck.trouble is :bank_hold(_) { policy.reminder_gap } else { 0 }
  var seen = List.filled_by(policy.reminders, i => first + i * policy.reminder_gap)
  if policy.reminder_gap < habit.patience { seen.truncate(1) }
  if policy.notice_days > 0 {
    notice = max(grace_of(subscriber, policy) - policy.notice_days, 0)
    seen = seen.filter(it => it < notice) + [notice]
  }

  (try seen.get(needed - 1)) + habit.reply_days
}

fn expect_same(subscriber: Subscriber, policy: Policy) {
  ending = ending_of(subscriber, policy)
  followed = recovery.follow(subscriber, policy, Outages {})
  expect ending.ends_on == subscriber.renews_on + followed.stages.size - 1
  expect ending.is_paid == (followed.renewal.standing() == :paid)
  expect ending.days_late == followed.days_late()
}

test "with no outage, the ending is as calculated for anyone" (
  subscriber: Subscriber,
  policy: Policy,
) {
  expect_same(subscriber, policy)
}

test "with no outage, the ending is as calculated for the page's subscribers" {
  policy = Policy {
    retries: each(1, 4),
    waits_for_payday: each(true, false),
    grace_days: each(1, 14),
    retries_on_weekdays_only: each(true, false),
  }

  for subscriber in population.generate(population.usual_seed) { expect_same(subscriber, policy) }
}

test "with no outage, the ending is as calculated under a last call" {
  policy = Policy {
    notice_days: each(0, 3),
    saves_last_retry: each(true, false),
    stretch_days: each(0, 4),
  }

  for subscriber in population.generate(population.usual_seed) { expect_same(subscriber, policy) }
}
