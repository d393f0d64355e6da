// How the console treats each kind of failure, in the words that By failure shows.
import ../billing/policy { Policy }
import ../simulation/failure { Failure }

pub fn treatment(failure: Failure, policy: Policy) -> Text {
  asks = policy.reminders > 0 or policy.notice_days > 0
  match failure {
    :short_of_funds => retried(policy, policy.funds_gap, policy.waits_for_payday)
      + at_weekends(policy)
      + stretched(policy)
    :bank_hold => retried(policy, policy.hold_gap, false) + at_weekends(policy)
    :expired_card if asks => "Never retried. Awaits a reissue, or a new card."
    :expired_card => "Never retried. Awaits a reissue."
    :closed_card if asks => "Never retried. Asks for a new card."
    :closed_card => "Never retried."
    :timeout => "Checked first, and resent only if it never arrived."
    :outage =>
      "Held until the processor is back, or checked then if already sent. No grace is used."
  }
}

fn retried(policy: Policy, gap: Int, waits_for_payday: Bool) -> Text {
  if policy.retries == 0 { return "Not retried, under this policy." }
  if not policy.saves_last_retry {
    return "Retried {timing(policy.retries, gap, waits_for_payday)}. Sooner if grace is ending."
  }

  if policy.retries == 1 { return "Retried once, on the last day of grace." }
  "Retried {timing(policy.retries - 1, gap, waits_for_payday)}, or sooner if grace is ending. "
    + "One more retry is saved for the last day of grace."
}

fn at_weekends(policy: Policy) -> Text {
  if not policy.retries_on_weekdays_only or policy.retries == 0 { return "" }
  if policy.saves_last_retry and policy.retries == 1 { return " That may be at a weekend." }
  " A weekend's retry waits for Monday, unless grace ends first."
}

fn stretched(policy: Policy) -> Text {
  if policy.stretch_days == 0 { return "" }
  " Grace stretches by up to {policy.stretch_days.with_noun("day", "days")}, if that reaches payday."
}

fn timing(count: Int, gap: Int, waits_for_payday: Bool) -> Text {
  if not waits_for_payday { return repeats(count, gap) }
  if count == 1 { "on payday" } else { "on payday, then {repeats(count - 1, gap)}" }
}

fn repeats(count: Int, gap: Int) -> Text {
  days = gap.with_noun("day", "days")
  if count == 1 { "once after {days}" } else { "up to {count} times, {days} apart" }
}

expect treatment(:short_of_funds, Policy {})
  == "Retried on payday, then once after 2 days. Sooner if grace is ending."

expect treatment(:short_of_funds, Policy { retries: 0 }) == "Not retried, under this policy."

expect treatment(:bank_hold, Policy {})
  == "Retried up to 2 times, 1 day apart. Sooner if grace is ending."

expect treatment(:closed_card, Policy { reminders: 0 }) == "Never retried."

expect treatment(:closed_card, Policy { reminders: 0, notice_days: 1 })
  == "Never retried. Asks for a new card."

expect treatment(:expired_card, Policy { reminders: 0, notice_days: 1 })
  == "Never retried. Awaits a reissue, or a new card."

expect treatment(:short_of_funds, Policy { waits_for_payday: false, funds_gap: 3 })
  == "Retried up to 2 times, 3 days apart. Sooner if grace is ending."

expect treatment(:short_of_funds, Policy { retries: 0, stretch_days: 1 })
  == "Not retried, under this policy. Grace stretches by up to 1 day, if that reaches payday."

expect treatment(:bank_hold, Policy { stretch_days: 3 }) == treatment(:bank_hold, Policy {})

test "a retry that's saved isn't counted among those that go at intervals" {
  saving = Policy { saves_last_retry: true }
  rest = ", or sooner if grace is ending. One more retry is saved for the last day of grace."
  expect treatment(:short_of_funds, saving) == "Retried on payday{rest}"
  expect treatment(:bank_hold, saving) == "Retried once after 1 day{rest}"
  expect treatment(:short_of_funds, Policy { ..saving, retries: 4 })
    == "Retried on payday, then up to 2 times, 2 days apart{rest}"

  failure = each(Failure.short_of_funds, Failure.bank_hold)
  expect treatment(failure, Policy { ..saving, retries: 1 })
    == "Retried once, on the last day of grace."
  expect treatment(failure, Policy { ..saving, retries: 0 }) == "Not retried, under this policy."
}

test "the wait for Monday is mentioned just where a retry can wait" {
  weekdays = Policy { retries_on_weekdays_only: true }
  saving = Policy { ..weekdays, saves_last_retry: true }
  waits = "A weekend's retry waits for Monday, unless grace ends first."
  failure = each(Failure.short_of_funds, Failure.bank_hold)
  expect treatment(failure, weekdays) == "{treatment(failure, Policy {})} {waits}"
  expect treatment(failure, saving).ends_with("saved for the last day of grace. {waits}")
  expect treatment(failure, Policy { ..saving, retries: 1 })
    == "Retried once, on the last day of grace. That may be at a weekend."
  expect treatment(failure, Policy { ..weekdays, retries: 0 }) == "Not retried, under this policy."
  for other in [Failure.expired_card, :closed_card, :timeout, :outage] {
    expect treatment(other, weekdays) == treatment(other, Policy {})
  }
}
