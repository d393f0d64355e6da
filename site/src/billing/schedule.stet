// Chooses when to charge, remind and give notice, from nothing but what the console has been told.
import ./calendar { Day, is_weekend, monday_after }
import ./outages { days_up }
import ./policy { Policy }
import ./renewal { Attempt, Decline, Renewal }

// What a declined renewal is waiting for, as of today. Its retry is due from `day`. If there's a
// `payday`, the retry would have gone then.
pub type Wait =
  | new_card
  | no_retries_left
  | payday(day: Day)
  | end_of_gap(day: Day)
  | monday(day: Day, payday: Day?)
  | end_of_grace(day: Day, why: LastChance)

// Why a retry goes on the last day of grace.
pub type LastChance = saved | brought_forward(payday: Day?) | monday_too_late(payday: Day?)

// A final notice names the day of cancellation, supposing no outage to come.
pub data Notice { sent_on: Day, named_day: Day }

// Why a charge is sent.
pub type Occasion = renewal | resend | new_card | payday | scheduled | last_chance

// The retries and the timelines both go by this, so what's said is what's done. A retry that would
// come too late is brought forward to the last day of grace.
pub fn wait_after(
  decline: Decline,
  renewal: Renewal,
  policy: Policy,
  payday: Day,
  today: Day,
) -> Wait {
  proved require renewal.standing() == :past_due(decline)

  some(Attempt { day: tried_on, answer: some(answer), .. }) =
    renewal.attempts.last() else panic("a decline is the answer to a charge")
  if decline.is_permanent { return :new_card }
  if retries_used(renewal) >= policy.retries { return :no_retries_left }

  last_day = renewal.grace_ends_on(today)
  is_last_retry = retries_used(renewal) == policy.retries - 1
  if policy.saves_last_retry and is_last_retry { return :end_of_grace(last_day, :saved) }

  if decline == :short_of_funds and policy.waits_for_payday and tried_on < payday {
    if payday > last_day { return :end_of_grace(last_day, :brought_forward(payday)) }
    return weekend_wait(policy, max(payday, today), last_day, payday) else :payday(payday)
  }

  gap = if decline == :short_of_funds { policy.funds_gap } else { policy.hold_gap }
  gap_ends_on = today + gap - renewal.outages.working_days_since(answer.day, today)
  if gap_ends_on > last_day { return :end_of_grace(last_day, :brought_forward(none)) }
  weekend_wait(policy, max(gap_ends_on, today), last_day, none) else :end_of_gap(gap_ends_on)
}

// Returns none unless a weekend is in the way of a retry that would go on `day`. It never waits
// past the last day of grace, since nobody may be canceled with a retry left.
fn weekend_wait(policy: Policy, day: Day, last_day: Day, payday: Day?) -> Wait? {
  if not (policy.retries_on_weekdays_only and is_weekend(day)) { return none }
  monday = monday_after(day)
  if monday <= last_day {
    :monday(monday, payday)
  } else {
    :end_of_grace(last_day, :monday_too_late(payday))
  }
}

// A charge that never reached the bank isn't the subscriber's fault, so it doesn't use up a retry.
pub fn retries_used(renewal: Renewal) -> Int {
  renewal.attempts.count(it => it.answer?.outcome is some(:declined(_))) - 1
}

// Only a decline uses up a try, and the first try isn't a retry.
pub spec fn declines_heard(renewal: Renewal) -> Int {
  renewal.attempts.count(it => it.answer is some(answer) and answer.outcome is :declined(_))
}

// The first weekend is June 5 and 6.
pub spec fn is_saturday_or_sunday(day: Day) -> Bool { (day - 5) % 7 == 0 or (day - 6) % 7 == 0 }

spec fn is_time_to_retry(
  renewal: Renewal,
  policy: Policy,
  decline: Decline,
  payday: Day,
  today: Day,
) -> Bool {
  attempt = renewal.attempts.last() else return false
  answer = attempt.answer else return false
  is_last_chance =
    renewal.grace_spent.size == renewal.grace_allowed - 1 and renewal.first_declined_on != today
  days_waited = days_up(renewal.outages, answer.day, today)
  match decline {
    :expired_card | :closed_card => false
    _ if is_last_chance => true
    _ if policy.retries_on_weekdays_only and is_saturday_or_sunday(today) => false
    _ if policy.saves_last_retry and declines_heard(renewal) == policy.retries => false
    :short_of_funds if policy.waits_for_payday and attempt.day < payday => today >= payday
    :short_of_funds => days_waited >= policy.funds_gap
    :bank_hold => days_waited >= policy.hold_gap
  }
}

// Returns why a charge should go out today, or none if it shouldn't.
pub fn charge_due(renewal: Renewal, policy: Policy, payday: Day, today: Day) -> Occasion? {
  spec is_held = renewal.outages.is_down(today) and renewal.outages.is_down(today - 1)
  claim result is none or renewal.may_charge()

  // No needless wait. A first charge, a resend and a new card wait only for an outage, whatever
  // retries are left and whatever the day of the week.
  claim (result is not none)
    == (not is_held and match renewal.standing() {
      :due => true
      :past_due(decline) => declines_heard(renewal) <= policy.retries
        and is_time_to_retry(renewal, policy, decline, payday, today)
      else => false
    })

  if renewal.outages.is_known_down(today) { return none }
  match renewal.standing() {
    :due => occasion_when_due(renewal)
    :past_due(decline) => retry_due(wait_after(decline, renewal, policy, payday, today), today)
    :unknown | :paid | :canceled => none
  }
}

fn occasion_when_due(renewal: Renewal) -> Occasion {
  attempt = renewal.attempts.last() else return :renewal
  if attempt.card == renewal.card { :resend } else { :new_card }
}

fn retry_due(wait: Wait, today: Day) -> Occasion? {
  match wait {
    :payday(day) if day <= today => :payday
    :end_of_gap(day) if day <= today => :scheduled
    :end_of_grace(day, _) if day <= today => :last_chance
    else => none
  }
}

// `sent` has the days of the reminders so far.
pub fn is_reminder_due(renewal: Renewal, policy: Policy, sent: [Day], today: Day) -> Bool {
  // Nobody is chased for money that they may have paid, or can't pay today.
  claim if result {
    renewal.standing() is :past_due(_) and not renewal.outages.is_down(today)
  }

  // On any other day one goes out, if the policy has any left and its gap has passed.
  claim if renewal.standing() is :past_due(reason) and renewal.first_declined_on is some(start) {
    gap = if sent.is_empty() and reason != :bank_hold { 0 } else { policy.reminder_gap }
    has_waited = days_up(renewal.outages, sent.last() else start, today) >= gap
    renewal.outages.is_down(today) or result == (sent.size < policy.reminders and has_waited)
  }

  :past_due(decline) = renewal.standing() else return false
  declined_on = renewal.first_declined_on else return false
  if renewal.outages.is_down(today) or sent.size >= policy.reminders { return false }

  // A bank's hold often lifts by itself, so that's the only decline which isn't reported at once.
  if sent.is_empty() and decline != :bank_hold { return true }
  renewal.outages.working_days_since(sent.last() else declined_on, today) >= policy.reminder_gap
}

// Counts the days of grace that will remain after today. The day of the first decline isn't one.
pub spec fn grace_after(renewal: Renewal, today: Day) -> Int {
  used_today = if renewal.first_declined_on == today { 0 } else { 1 }
  renewal.grace_allowed - renewal.grace_spent.size - used_today
}

pub spec fn is_time_for_notice(renewal: Renewal, policy: Policy, today: Day) -> Bool {
  policy.notice_days > 0
    and renewal.standing() is :past_due(_)
    and not renewal.outages.is_down(today)
    and grace_after(renewal, today) <= policy.notice_days
}

// Returns the final notice for someone who has yet to get one, or none if it shouldn't go today.
pub fn notice_due(renewal: Renewal, policy: Policy, today: Day) -> Notice? {
  claim (result is not none) == is_time_for_notice(renewal, policy, today)
  claim if result is some(notice) {
    notice.sent_on == today and notice.named_day == today + grace_after(renewal, today)
  }

  if policy.notice_days == 0 or renewal.outages.is_down(today) { return none }
  if renewal.standing() is not :past_due(_) { return none }
  named_day = renewal.grace_ends_on(today)
  if named_day - today <= policy.notice_days { Notice { sent_on: today, named_day } } else { none }
}
