// Chooses when to charge and when to remind, from nothing but what the console has been told.
import ./calendar { Day }
import ./policy { Policy }
import ./renewal { Decline, Renewal }

// What a declined renewal is waiting for.
pub type Wait = new_card | payday(Day) | gap(days: Int) | no_retries_left

// Why a charge is sent.
pub type Occasion = renewal | resend | new_card | payday | scheduled | last_chance

pub fn wait_after(decline: Decline, renewal: Renewal, policy: Policy, payday: Day) -> Wait {
  is_before_payday = renewal.attempts.last() is some(attempt) and attempt.day < payday
  match decline {
    :expired_card | :closed_card => :new_card
    _ if retries_used(renewal) >= policy.retries => :no_retries_left
    :short_of_funds if policy.waits_for_payday and is_before_payday => :payday(payday)
    :short_of_funds => :gap(policy.funds_gap)
    :bank_hold => :gap(policy.hold_gap)
  }
}

// A charge that never reached the bank isn't the subscriber's fault, so it doesn't use up a retry.
fn retries_used(renewal: Renewal) -> Int {
  renewal.attempts.count(it => it.answer?.outcome is some(:declined(_))) - 1
}

// Returns why a charge should go out today, or none if it shouldn't.
pub fn charge_due(renewal: Renewal, policy: Policy, payday: Day, today: Day) -> Occasion? {
  claim result is none or renewal.may_charge()

  if renewal.outages.is_known_down(today) { return none }
  match renewal.standing() {
    :due => occasion_when_due(renewal)
    :past_due(decline) => retry_due(renewal, wait_after(decline, renewal, policy, payday), today)
    :unknown | :paid | :canceled => none
  }
}

fn occasion_when_due(renewal: Renewal) -> Occasion {
  attempt = renewal.attempts.last() else return :renewal
  if attempt.card == renewal.card { :resend } else { :new_card }
}

// A retry that would come too late is brought forward to the last day of grace.
fn retry_due(renewal: Renewal, wait: Wait, today: Day) -> Occasion? {
  answer = try (try renewal.attempts.last()).answer
  match wait {
    :new_card | :no_retries_left => none
    :payday(day) if today >= day => :payday
    :gap(days) if renewal.outages.working_days_since(answer.day, today) >= days => :scheduled
    :payday(_) | :gap(_) => if renewal.is_last_day_of_grace(today) { :last_chance } else { none }
  }
}

// `sent` has the days of the reminders so far.
pub fn is_reminder_due(renewal: Renewal, policy: Policy, sent: [Day], today: Day) -> Bool {
  // Nobody is chased for money that they may have paid, or can't pay today.
  claim if result {
    renewal.standing() is :past_due(_) and not renewal.outages.is_down(today)
  }

  :past_due(decline) = renewal.standing() else return false
  declined_on = renewal.first_declined_on else return false
  if renewal.outages.is_down(today) or sent.size >= policy.reminders { return false }

  // A bank's hold often lifts by itself, so that's the only decline which isn't reported at once.
  if sent.is_empty() and decline != :bank_hold { return true }
  renewal.outages.working_days_since(sent.last() else declined_on, today) >= policy.reminder_gap
}
