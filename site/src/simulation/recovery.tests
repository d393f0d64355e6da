import ../billing/calendar { JuneDay }
import ../billing/outages { Outage }
import ../model { Fate, fate_of, fates, outages_on }
import ../world/subscriber { Habit, Luck }
import ./samples { hard_cases, tries }

fn follow_ada(luck: Luck, outages: Outages = Outages {}) -> Recovery {
  ada = Subscriber { id: 0, name: "Ada", renews_on: 10, days_to_payday: 5, luck }
  follow(ada, Policy {}, outages)
}

test "a good card is charged once, on its day" {
  recovery = follow_ada(Luck {})
  expect tries(recovery) == [10]
  expect [9, 10, 40].map(day => recovery.stage_on(day)) == [Stage.upcoming, :paid, :paid]
}

test "pay that comes late is caught by the retry after payday" {
  recovery = follow_ada(Luck { trouble: :short_of_funds(6) })
  expect tries(recovery) == [10, 15, 17]
  expect recovery.stage_on(16) == :short_of_funds and recovery.stage_on(17) == :recovered
}

test "a card is replaced by the bank, or by someone who reads their reminders" {
  expect tries(follow_ada(Luck { trouble: :expired_card(true) })) == [10, 12]
  habit = Habit { reminders_needed: 2, reply_days: 3 }
  expect tries(follow_ada(Luck { trouble: :closed_card, habit })) == [10, 15]
}

test "a charge that got through as an outage began is found, and not repeated" {
  recovery = follow_ada(Luck { timeouts_arrive: true }, Outages.between(10, 25))
  expect tries(recovery) == [10]
  expect recovery.stage_on(25) == :unknown and recovery.stage_on(26) == :paid
}

test "a charge that was lost in an outage is sent again when it ends" {
  expect tries(follow_ada(Luck {}, Outages.between(10, 25))) == [10, 26]
}

test "a renewal that falls due in a known outage is held" {
  recovery = follow_ada(Luck {}, Outages.between(9, 25))
  expect tries(recovery) == [26] and recovery.stage_on(10) == :held
}

test "an outage puts off a cancellation by its own length" {
  expect follow_ada(Luck { trouble: :closed_card }).renewal.canceled_on == 17
  expect follow_ada(Luck { trouble: :closed_card }, Outages.between(12, 16)).renewal.canceled_on
    == 22
}

test "the slowest renewal is settled on the last day" {
  luck = Luck { trouble: :closed_card, first_charge_times_out: true, lookup_days: 2 }
  expect follow_ada(luck, Outages.between(1, 30)).renewal.canceled_on == last_day(Policy {})
}

test "the slowest renewal with the longest stretch is settled on the last day, July 31" {
  luck = Luck { trouble: :short_of_funds(40), first_charge_times_out: true, lookup_days: 2 }
  ada = Subscriber { id: 0, name: "Ada", renews_on: 30, days_to_payday: 28, luck }
  longest = Policy { grace_days: 21, stretch_days: 7 }
  expect follow(ada, longest, Outages.between(1, 30)).renewal.canceled_on == 61
  expect last_day(longest) == 61
}

test "every renewal is settled, and an outage cancels nobody" (
  subscriber: Subscriber,
  policy: Policy,
  runs: List<Outage>,
) {
  var outages = Outages {}
  for outage in runs { outages.set_all(outage, true) }
  stormy = follow(subscriber, policy, outages).renewal
  calm = follow(subscriber, policy, Outages {}).renewal
  expect stormy.is_settled() and calm.is_settled()
  expect calm.standing() == :canceled or stormy.standing() == :paid
}

fn expect_same(fate: Fate, followed: Recovery) {
  expect followed.ledger.charges == fate.charges.map(it => Charge {
    day: it.day,
    card: if it.is_new_card { 1 } else { 0 },
    outcome: it.outcome,
    told_on: it.heard_on,
  })

  expect followed.reminders == fate.reminders
  expect followed.notice == fate.notice.map(it => Notice { sent_on: it.day, named_day: it.names })
  expect followed.renewal.grace_spent == fate.grace
  expect followed.renewal.standing() == if fate.is_paid { :paid } else { :canceled }
  expect followed.settled_on() == fate.ends_on
  expect followed.days_late() == fate.days_late()
  for day in fate.subscriber.renews_on - 1..=fate.ends_on + 1 {
    expect followed.stage_on(day) == fate.stage_on(day)
  }
}

test "each charge, reminder and day of grace is the model's, for anyone" (
  who: Subscriber,
  chosen: Policy,
  days: List<JuneDay>,
) {
  down = days.map(day => Int(day))
  expect_same(fate_of(who, chosen, down), follow(who, chosen, outages_on(down)))
}

test "each charge, reminder and day of grace is the model's, in hard cases" (seed: u16) {
  for case in hard_cases(seed) {
    expect_same(fate_of(case.who, case.policy, case.down), case.follow())
  }
}

test "each charge, reminder and day of grace is the model's, for the page's subscribers" {
  chosen = each(
    Policy {},
    Policy { retries: 5, hold_gap: 2, reminders: 5, reminder_gap: 3, grace_days: 14 },
    Policy { notice_days: 3, saves_last_retry: true, stretch_days: 7 },
    Policy { retries: 4, retries_on_weekdays_only: true },
  )
  down = [4, 6, 11, 12, 13, 14, 20, 21, 30]
  for fate in fates(chosen, down) {
    expect_same(fate, follow(fate.subscriber, chosen, outages_on(down)))
  }
}

test "an outage cancels nobody, in hard cases" (seed: u16) {
  for case in hard_cases(seed) {
    calm = follow(case.who, case.policy, Outages {}).renewal
    expect calm.standing() == :canceled or case.follow().renewal.standing() == :paid
  }
}
