import ../billing/outages { Outages }
import ../billing/policy { Policy }
import ../model { fate_of, outages_on }
import ../world/subscriber { Luck, Subscriber }
import ./recovery { last_day }
import ./samples { hard_cases, hard_month, sample_month }

test "a row gives away nothing that the console has yet to learn" {
  month = sample_month()
  eve = [1, 2, 3, 4, 5].map(day => subscriber_rows(month, day)[4])
  expect eve.map(it => it.failure?.name else "")
    == ["", "timeout", "expired_card", "expired_card", "expired_card"]
  expect eve.map(it => it.attempts) == [0, 1, 1, 1, 2]
  expect eve.map(it => it.grace_left else -1) == [-1, -1, 7, 6, -1]
}

test "a timeout that hid a decline moves to that decline's row" {
  expect failure_rows(sample_month(), 2).map(it => it.outcomes.total) == [1, 0, 0, 1, 2, 0]
  expect failure_rows(sample_month(), 3).map(it => it.outcomes.total) == [1, 0, 1, 1, 0, 0]
}

test "a hidden decline is blamed even if it's recovered on the day that it's found" {
  luck = Luck { trouble: :short_of_funds(1), first_charge_times_out: true, timeouts_arrive: true }
  gus = Subscriber { id: 0, name: "Gus", renews_on: 1, days_to_payday: 1, luck }
  row = subscriber_rows(Month([gus], Policy {}, Outages {}), 2)[0]
  expect row.stage == :recovered and row.attempts == 2
  expect row.failure == :short_of_funds
}

test "a subscriber's row is the model's on each day, in hard cases" (seed: u16) {
  for case in hard_cases(seed) {
    month = Month([case.who], case.policy, outages_on(case.down))
    fate = fate_of(case.who, case.policy, case.down)
    for day in case.who.renews_on - 1..=fate.ends_on + 1 {
      row = subscriber_rows(month, day)[0]
      expect row.stage == fate.stage_on(day) and row.failure == fate.failure_by(day)
      expect row.attempts == fate.charges.count(it => it.day <= day)
      is_declined = fate.charges.any(it => it.outcome is :declined(_) and it.heard_on <= day)
      days_left = fate.grace_allowed - fate.grace.count(it => it <= day)
      expect row.grace_left == if is_declined and fate.is_open_on(day) { days_left } else { none }
      expect month.recoveries[0].grace_days_on(day)
        == if is_declined { fate.grace_allowed } else { case.policy.grace_days }
    }
  }
}

test "each failed renewal is in just the model's row of failures, in hard cases" (seed: u16) {
  hard = hard_month(seed)
  (month, fates) = (hard.run(), hard.fates())
  for day in 1..=last_day(hard.policy) {
    rows = failure_rows(month, day)
    for row in rows {
      expect row.outcomes.total == fates.count(it => it.failure_by(day) == row.failure)
    }

    expect rows.sum(it => it.outcomes.total) == Tally.of(month.recoveries, day).failed_count()
  }
}
