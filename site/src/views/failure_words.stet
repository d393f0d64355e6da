// What each kind of failure is called, and how the console treats it.
import ../billing/policy { Policy }
import ../simulation/stage { Stage }

pub fn failure_name(failure: Stage) -> Text {
  match failure {
    :unknown => "Timeout"
    :held => "Outage"
    else => failure.title
  }
}

pub fn treatment(failure: Stage, policy: Policy) -> Text {
  asks = policy.reminders > 0 or policy.notice_days > 0
  match failure {
    :short_of_funds | :bank_hold if policy.retries == 0 => "Not retried, under this policy."
    :short_of_funds if policy.waits_for_payday and policy.retries == 1 => retried("on payday")
    :short_of_funds if policy.waits_for_payday =>
      retried("on payday, then {repeats(policy.retries - 1, policy.funds_gap)}")
    :short_of_funds => retried(repeats(policy.retries, policy.funds_gap))
    :bank_hold => retried(repeats(policy.retries, policy.hold_gap))
    :expired_card if asks => "Never retried. Awaits a reissue, or a new card."
    :expired_card => "Never retried. Awaits a reissue."
    :closed_card if asks => "Never retried. Asks for a new card."
    :closed_card => "Never retried."
    :unknown => "Checked first, and resent only if it never arrived."
    :held => "Held until the processor is back, with no grace used."
    :paid | :recovered | :canceled | :upcoming => ""
  }
}

fn retried(timing: Str) -> Text { "Retried {timing}. Sooner if grace is ending." }

fn repeats(count: Int, gap: Int) -> Text {
  days = gap.with_noun("day", "days")
  if count == 1 { "once after {days}" } else { "up to {count} times, {days} apart" }
}

expect treatment(:short_of_funds, Policy {})
  == "Retried on payday, then once after 2 days. Sooner if grace is ending."

expect treatment(:short_of_funds, Policy { retries: 0 }) == "Not retried, under this policy."

expect treatment(:bank_hold, Policy {})
  == "Retried up to 2 times, 1 day apart. Sooner if grace is ending."

expect treatment(:closed_card, Policy { reminders: 0 }) == "Never retried."

expect treatment(:closed_card, Policy { reminders: 0, notice_days: 1 })
  == "Never retried. Asks for a new card."

expect treatment(:expired_card, Policy { reminders: 0, notice_days: 1 })
  == "Never retried. Awaits a reissue, or a new card."

expect treatment(:short_of_funds, Policy { waits_for_payday: false, funds_gap: 3 })
  == "Retried up to 2 times, 3 days apart. Sooner if grace is ending."
