import ../billing/outages { Outage }
import ../world/subscriber { Habit, Luck }

fn follow_ada(luck: Luck, outages: Outages = Outages {}) -> Recovery {
  ada = Subscriber { id: 0, name: "Ada", renews_on: 10, days_to_payday: 5, luck }
  follow(ada, Policy {}, outages)
}

fn charge_days(recovery: Recovery) -> List<Day> { recovery.ledger.charges.map(it => it.day) }

test "a good card is charged once, on its day" {
  recovery = follow_ada(Luck {})
  expect charge_days(recovery) == [10]
  expect [9, 10, 40].map(day => recovery.stage_on(day)) == [Stage.upcoming, :paid, :paid]
}

test "pay that comes late is caught by the retry after payday" {
  recovery = follow_ada(Luck { trouble: :short_of_funds(6) })
  expect charge_days(recovery) == [10, 15, 17]
  expect recovery.stage_on(16) == :short_of_funds and recovery.stage_on(17) == :recovered
}

test "a card is replaced by the bank, or by someone who reads their reminders" {
  expect charge_days(follow_ada(Luck { trouble: :expired_card(true) })) == [10, 12]
  habit = Habit { reminders_needed: 2, reply_days: 3 }
  expect charge_days(follow_ada(Luck { trouble: :closed_card, habit })) == [10, 15]
}

test "a charge that got through as an outage began is found, and not repeated" {
  recovery = follow_ada(Luck { timeouts_arrive: true }, Outages.between(10, 25))
  expect charge_days(recovery) == [10]
  expect recovery.stage_on(25) == :unknown and recovery.stage_on(26) == :recovered
}

test "a charge that was lost in an outage is sent again when it ends" {
  expect charge_days(follow_ada(Luck {}, Outages.between(10, 25))) == [10, 26]
}

test "a renewal that falls due in a known outage is held" {
  recovery = follow_ada(Luck {}, Outages.between(9, 25))
  expect charge_days(recovery) == [26] and recovery.stage_on(10) == :held
}

test "an outage puts off a cancellation by its own length" {
  expect follow_ada(Luck { trouble: :closed_card }).renewal.canceled_on == 17
  expect follow_ada(Luck { trouble: :closed_card }, Outages.between(12, 16)).renewal.canceled_on
    == 22
}

test "the slowest renewal is settled on the last day" {
  luck = Luck { trouble: :closed_card, first_charge_times_out: true, lookup_days: 2 }
  expect follow_ada(luck, Outages.between(1, 30)).renewal.canceled_on == last_day(Policy {})
}

test "every renewal is settled, and an outage cancels nobody" (
  subscriber: Subscriber,
  policy: Policy,
  runs: List<Outage>,
) {
  var outages = Outages {}
  for outage in runs { outages.set_all(outage, true) }
  stormy = follow(subscriber, policy, outages).renewal
  calm = follow(subscriber, policy, Outages {}).renewal
  expect stormy.is_settled() and calm.is_settled()
  expect calm.standing() == :canceled or stormy.standing() == :paid
}
