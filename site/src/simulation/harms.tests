import ../world/subscriber { Habit, Luck, Subscriber }
import ../billing/policy { Policy }
import ./careless

// Lists the harms that the careless biller does to someone who renews on June 10.
fn harms_to(luck: Luck, outages: Outages = Outages {}) -> List<Text> {
  ada = Subscriber { id: 0, name: "Ada", renews_on: 10, luck }
  run = careless.follow(ada, Policy {}, outages)
  records = Records { charges: run.ledger.charges, grace_spent: run.grace_spent }
  Harm.all.filter_map(harm => records.find(harm, outages).map(day => "{harm.name} on {day}"))
}

test "honest retries, and a charge on a new card, do no harm" {
  expect harms_to(Luck {}) == []
  expect harms_to(Luck { trouble: :bank_hold(4) }) == []
  expect harms_to(Luck { trouble: :expired_card(true) }) == []
}

test "a blind retry is found, whether or not it charged twice" {
  lost = Luck { first_charge_times_out: true }
  expect harms_to(lost) == ["retried_blind on 12"]
  expect harms_to(Luck { ..lost, timeouts_arrive: true })
    == ["charged_twice on 12", "retried_blind on 12"]
}

test "a retry of a dead card is found" {
  expect harms_to(Luck { trouble: :closed_card }) == ["dead_card_retried on 12"]
}

test "grace that ran during an outage is found" {
  expect harms_to(Luck { trouble: :short_of_funds(20) }, Outages.between(16, 19))
    == ["grace_lost on 16"]
}

test "the careless biller cancels a good card when its retries all fall in an outage" {
  ada = Subscriber { id: 0, name: "Ada", renews_on: 10 }
  expect careless.follow(ada, Policy {}, Outages.between(9, 14)).canceled_on == 17
  expect careless.follow(ada, Policy {}, Outages.between(9, 13)).canceled_on == none
}

test "the careless biller sends the policy's reminders too" {
  luck = Luck { trouble: :closed_card, habit: Habit { reminders_needed: 2 } }
  ada = Subscriber { id: 0, name: "Ada", renews_on: 10, luck }
  expect careless.follow(ada, Policy {}, Outages {}).ledger.charges.last()?.day == 13
  expect careless.follow(ada, Policy { reminders: 1 }, Outages {}).canceled_on == 17
}

test "the careless biller ignores the last call" (who: Subscriber, chosen: Policy, down: Outages) {
  plain = Policy { ..chosen, notice_days: 0, saves_last_retry: false, stretch_days: 0 }
  expect careless.follow(who, chosen, down) == careless.follow(who, plain, down)
}

test "a harm is found across other charges, and an answer that came late excuses nothing" {
  first = Charge { day: 10, card: 0, outcome: :approved, told_on: 13 }
  second = Charge { day: 12, card: 0, outcome: :declined(:expired_card), told_on: 12 }
  third = Charge { day: 14, card: 1, outcome: :approved, told_on: 14 }
  charges = [first, second, third, Charge { ..second, day: 15, told_on: 15 }]
  records = Records { charges, grace_spent: [] }
  expect Harm.all.map(harm => records.find(harm, Outages {}) else 0) == [14, 12, 15, 0, 0]
}
