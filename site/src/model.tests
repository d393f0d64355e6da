// A second opinion for the tests. It works out how each renewal ends in a month with no outage by
// arithmetic on dates, and shares no code with the simulation.
import ./billing/policy { Policy }
import ./simulation/recovery
import ./billing/outages { Outages }
import ./world/population
import ./world/subscriber { Subscriber }

pub data Fate { subscriber: Subscriber, ends_on: Int, is_paid: Bool }

pub fn fates(policy: Policy = Policy {}) -> List<Fate> {
  population.generate(population.usual_seed).map(it => fate_of(it, policy))
}

pub fn Fate.is_late(self) -> Bool { @ends_on > @subscriber.renews_on }

pub fn Fate.is_open_on(self, day: Int) -> Bool { @subscriber.renews_on <= day < @ends_on }

pub fn Fate.is_unknown_on(self, day: Int) -> Bool {
  luck = @subscriber.luck
  luck.first_charge_times_out and day < @subscriber.renews_on + luck.lookup_days
}

pub fn Fate.is_recovered_by(self, day: Int) -> Bool { @is_paid and @is_late() and @ends_on <= day }

pub fn Fate.is_canceled_by(self, day: Int) -> Bool { not @is_paid and @ends_on <= day }

pub fn worth(group: [Fate]) -> Text {
  "${group.sum(it => it.subscriber.plan.price.units / 100).with_commas()}"
}

fn fate_of(subscriber: Subscriber, policy: Policy) -> Fate {
  (luck, due) = (subscriber.luck, subscriber.renews_on)
  heard_on = due + if luck.first_charge_times_out { luck.lookup_days } else { 0 }
  asked_on = if luck.timeouts_arrive { due } else { heard_on }
  good_from = match luck.trouble {
    :no_trouble => due
    :short_of_funds(days) | :bank_hold(days) => due + days
    else => 1000
  }

  if asked_on >= good_from { return Fate { subscriber, ends_on: heard_on, is_paid: true } }

  deadline = heard_on + policy.grace_days
  var chances = retry_days(subscriber, policy, asked_on, heard_on).filter(day => day >= good_from)
  if luck.trouble == :expired_card(true) { chances.push(heard_on + 2) }
  if reply_delay(subscriber, policy) is some(days) { chances.push(heard_on + days) }
  paid_on = chances.min() else 1000
  Fate { subscriber, ends_on: min(paid_on, deadline), is_paid: paid_on <= deadline }
}

fn retry_days(subscriber: Subscriber, policy: Policy, asked_on: Int, heard_on: Int) -> List<Int> {
  is_short = subscriber.luck.trouble is :short_of_funds(_)
  gap = if is_short { policy.funds_gap } else { policy.hold_gap }
  payday = subscriber.renews_on + subscriber.days_to_payday
  waits = is_short and policy.waits_for_payday and asked_on < payday
  first = if waits { max(payday, heard_on) } else { heard_on + gap }
  List.filled_by(policy.retries, i => min(first + i * gap, heard_on + policy.grace_days))
}

fn reply_delay(subscriber: Subscriber, policy: Policy) -> Int? {
  habit = try subscriber.luck.habit
  needed = max(habit.reminders_needed, 1)
  if needed > policy.reminders or (needed > 1 and policy.reminder_gap < habit.patience) {
    return none
  }

  gaps = if subscriber.luck.trouble is :bank_hold(_) { needed } else { needed - 1 }
  gaps * policy.reminder_gap + habit.reply_days
}

fn expect_same(fate: Fate, policy: Policy) {
  followed = recovery.follow(fate.subscriber, policy, Outages {})
  expect fate.ends_on == fate.subscriber.renews_on + followed.stages.size - 1
  expect fate.is_paid == (followed.renewal.standing() == :paid)
}

test "the simulation agrees with the model for anyone" (subscriber: Subscriber, policy: Policy) {
  expect_same(fate_of(subscriber, policy), policy)
}

test "the simulation agrees with the model for the page's subscribers" {
  policy = Policy {
    retries: each(1, 4),
    waits_for_payday: each(true, false),
    grace_days: each(1, 14),
  }

  for fate in fates(policy) { expect_same(fate, policy) }
}
