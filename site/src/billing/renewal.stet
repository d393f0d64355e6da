// One subscriber's bill for one period. The rules on charging safely and on counting grace are
// claims on this type, so no retry policy can break them.
import ./calendar { Day }
import ./outages { Outages }
import ./policy { DaysOrOff, Grace }

pub table Decline | is_permanent: Bool {
  short_of_funds  | false
  bank_hold       | false
  expired_card    | true
  closed_card     | true
}

// A charge that's `not_received` was lost on its way to the processor, and took no money.
pub type Outcome = approved | declined(Decline) | not_received

pub fn Outcome.is_permanent_decline(self) -> Bool {
  self is :declined(reason) and reason.is_permanent
}

// A subscriber's cards are numbered in the order in which they were put on file.
pub type Card = Size

pub data Answer { day: Day, outcome: Outcome }

// The outcome is unknown for as long as there's no `answer`.
pub data Attempt { day: Day, card: Card, answer: Answer? = none }

pub type Standing = due | unknown | past_due(Decline) | paid | canceled

// `grace_allowed` starts as the policy's grace period, and grows by `stretch` if the first decline
// is for short funds.
pub type Renewal {
  pub readonly grace_allowed: Int,
  pub readonly stretch: DaysOrOff,
  pub readonly outages: Outages,
  pub readonly card: Card = 0,
  pub readonly attempts: List<Attempt> = [],
  pub readonly first_declined_on: Day? = none,
  pub readonly grace_spent: List<Day> = [],
  pub readonly canceled_on: Day? = none,
}
  // No blind retry, and No dead card. A charge is only ever followed by another once it's known to
  // have failed, and never by one on the same card if it was declined for good.
  claim every later in 0..@attempts.size {
    every earlier in 0..later { may_follow(@attempts[earlier], @attempts[later].card) }
  }
  claim every attempt in @attempts { attempt.card <= @card }
  // Paused grace. No day of an outage is counted against it, and no other day is counted twice.
  claim every day in @grace_spent { not @outages.is_down(day) }
  claim every i in 1..@grace_spent.size { @grace_spent[i - 1] < @grace_spent[i] }
  // Full grace. It only runs after the console has been told of a decline, and nobody is canceled
  // with any left.
  claim every day in @grace_spent { @first_declined_on is some(start) and start < day }
  claim if @first_declined_on is some(start) {
    any attempt in @attempts { was_declined_on(attempt, start) }
  }
  claim every attempt in @attempts {
    if attempt.answer is some(Answer { outcome: :declined(_), .. }) {
      @first_declined_on is not none
    }
  }
  claim if @canceled_on is some(end) {
    @grace_spent.size >= @grace_allowed and every day in @grace_spent { day <= end }
  }
  // No wrongful cancellation, while a charge may have taken their money.
  claim if @canceled_on is not none {
    every attempt in @attempts { has_failed(attempt) }
  }
  // Nobody gets more grace than they're given.
  claim @grace_allowed >= 1
  claim @grace_spent.size <= @grace_allowed
  claim @grace_spent.size < @grace_allowed or @canceled_on is not none

spec fn has_failed(attempt: Attempt) -> Bool {
  attempt.answer is some(answer) and answer.outcome != :approved
}

spec fn was_declined_on(attempt: Attempt, day: Day) -> Bool {
  attempt.answer is some(answer) and answer.outcome is :declined(_) and answer.day == day
}

spec fn may_follow(earlier: Attempt, card: Card) -> Bool {
  answer = earlier.answer else return false
  match answer.outcome {
    :approved => false
    :declined(:expired_card) | :declined(:closed_card) => card > earlier.card
    else => true
  }
}

pub fn Renewal.new(grace_days: Grace, outages: Outages, stretch: DaysOrOff = 0) -> Renewal {
  Renewal { grace_allowed: grace_days, stretch, outages }
}

// A renewal is `due` when its card has yet to be heard from: at the start, after a charge that
// never arrived, and when there's a new card on file.
pub fn Renewal.standing(self) -> Standing {
  if @canceled_on is not none { return :canceled }
  attempt = @attempts.last() else return :due
  answer = attempt.answer else return :unknown
  match answer.outcome {
    :approved => :paid
    :declined(reason) if attempt.card == @card => :past_due(reason)
    :declined(_) | :not_received => :due
  }
}

pub fn Renewal.is_settled(self) -> Bool { @standing() is :paid | :canceled }

// A payment dates from the day on which its charge was sent, however late the answer came.
pub fn Renewal.paid_on(self) -> Day? {
  if @standing() == :paid { @attempts.last()?.day } else { none }
}

pub fn Renewal.grace_left(self) -> Int { @grace_allowed - @grace_spent.size }

// This is the last day of grace, if no outage or unknown outcome holds it up from today on.
pub fn Renewal.grace_ends_on(self, today: Day) -> Day {
  today + @grace_left() - if @first_declined_on == today { 0 } else { 1 }
}

pub fn Renewal.is_last_day_of_grace(self, today: Day) -> Bool { @grace_ends_on(today) == today }

pub fn Renewal.may_charge(self) -> Bool {
  // A charge is refused only when a rule forbids it.
  claim result
    == (@canceled_on is none and every earlier in @attempts { may_follow(earlier, @card) })

  match @standing() {
    :due => true
    :past_due(reason) => not reason.is_permanent
    :unknown | :paid | :canceled => false
  }
}

// A charge is written down before it's sent, so its outcome is unknown until an answer is recorded.
pub fn Renewal.begin_charge(edit self, today: Day) {
  proved require @may_charge()

  @attempts.push(Attempt { day: today, card: @card })
}

pub fn Renewal.record_answer(edit self, today: Day, outcome: Outcome) {
  proved require @standing() is :unknown

  @attempts[@attempts.size - 1].answer = Answer { day: today, outcome }
  if outcome is :declined(reason) and @first_declined_on is none {
    @first_declined_on = today
    if reason == :short_of_funds { @grace_allowed += @stretch }
  }
}

pub fn Renewal.replace_card(edit self) { @card += 1 }

// Grace begins on the day after the first decline. It only runs while the subscriber is the one
// who's being waited for, so it stands still in an outage and while an outcome is unknown.
pub fn Renewal.close_day(edit self, today: Day) {
  claim @grace_spent
    == if uses_grace(old self, today) { old @grace_spent + [today] } else { old @grace_spent }

  if @outages.is_down(today) or @standing() is not :past_due(_) { return }
  start = @first_declined_on else return
  if today <= start or @grace_spent.any(day => day >= today) { return }

  @grace_spent.push(today)
  if @grace_spent.size >= @grace_allowed { @canceled_on = today }
}

spec fn uses_grace(renewal: Renewal, today: Day) -> Bool {
  has_begun = renewal.first_declined_on is some(start) and start < today
  is_new_day = every day in renewal.grace_spent { day < today }
  has_begun
    and is_new_day
    and renewal.standing() is :past_due(_)
    and not renewal.outages.is_down(today)
}
