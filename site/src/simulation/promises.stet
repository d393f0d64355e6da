// The words that the claims about a Recovery use. They read the processor's ledger, and never run.
import ../billing/calendar { Day }
import ../billing/outages { Outages }
import ../billing/policy { Policy }
import ../billing/renewal { Answer, Attempt, Decline, Renewal }
import ../billing/schedule { Notice, is_saturday_or_sunday }
import ../world/processor { Charge }
import ../world/subscriber { Subscriber }
import ./failure { Failure }
import ./journal { Entry }
import ./recovery { Recovery, follow }
import ./stage { Stage }

pub spec fn agrees(attempt: Attempt, charge: Charge) -> Bool {
  is_same_answer = match attempt.answer {
    some(answer) => charge.outcome == answer.outcome and charge.told_on == answer.day
    none => charge.told_on is none
  }

  attempt.day == charge.day and attempt.card == charge.card and is_same_answer
}

pub spec fn payments(charges: [Charge]) -> Int { charges.count(it => it.outcome == :approved) }

// No charge goes out until the outcome of each earlier one is known.
pub spec fn waits_for_each_outcome(charges: [Charge]) -> Bool {
  every later in 0..charges.size {
    every earlier in 0..later {
      charges[earlier].told_on is some(day) and day <= charges[later].day
    }
  }
}

// A card that was declined for good isn't tried again.
pub spec fn leaves_dead_cards_alone(charges: [Charge]) -> Bool {
  every later in 0..charges.size {
    every earlier in 0..later {
      if charges[earlier].outcome is :declined(:expired_card) | :declined(:closed_card) {
        charges[earlier].card != charges[later].card
      }
    }
  }
}

pub spec fn is_unknown_on(charge: Charge, day: Day) -> Bool {
  charge.day <= day and not (charge.told_on is some(told) and told <= day)
}

// Counts the times that the bank was asked about the first card.
pub spec fn tries_used(charges: [Charge]) -> Int {
  charges.count(it => it.card == 0 and it.outcome != :not_received)
}

// A card gets one try a day, for as long as it may yet work and the policy has a retry left.
pub spec fn could_be_retried(charges: [Charge], policy: Policy, day: Day) -> Bool {
  latest = charges.last() else return false
  may_yet_work = latest.outcome is :declined(:short_of_funds) | :declined(:bank_hold)
  may_yet_work and latest.day < day and tries_used(charges) <= policy.retries
}

// A retry is a charge on the card that was just declined, so neither a resend nor a new card is
// one.
pub spec fn is_weekend_retry(previous: Charge, charge: Charge) -> Bool {
  previous.outcome is :declined(_)
    and previous.card == charge.card
    and is_saturday_or_sunday(charge.day)
}

// The grace that someone is owed once they've been declined.
pub spec fn grace_owed(who: Subscriber, policy: Policy) -> Int {
  days = who.payday() - who.renews_on
  is_in_reach = policy.grace_days < days <= policy.grace_days + policy.stretch_days
  if who.luck.trouble is :short_of_funds(_) and is_in_reach { days } else { policy.grace_days }
}

// Says whether just one day of grace was left as this day began.
pub spec fn has_one_day_left(renewal: Renewal, day: Day) -> Bool {
  has_begun = renewal.first_declined_on is some(start) and start < day
  has_begun and renewal.grace_spent.count(it => it < day) == renewal.grace_allowed - 1
}

// Only claims call this. It's a plain function because one of them counts with it, and a spec
// function would then need `follow` to be proved never to panic.
pub fn is_kept_without_outage(who: Subscriber, policy: Policy) -> Bool {
  follow(who, policy, Outages {}).renewal.standing() == :paid
}

// Says whether the records show that the renewal stood at this stage when the day ended.
pub spec fn bears_out(recovery: Recovery, stage: Stage, day: Day) -> Bool {
  (charges, renewal, due) =
    (recovery.ledger.charges, recovery.renewal, recovery.subscriber.renews_on)
  is_unknown = any charge in charges { is_unknown_on(charge, day) }
  is_canceled = renewal.canceled_on is some(end) and end <= day
  is_owed = due <= day and not (is_paid_by(charges, day) or is_unknown or is_canceled)
  match stage {
    :upcoming => day < due
    :paid => is_paid_by(charges, day) and was_taken_on(charges, due)
    :recovered => is_paid_by(charges, day) and not was_taken_on(charges, due)
    :canceled => is_canceled
    :unknown => is_unknown
    :held => is_owed and renewal.outages.is_down(day) and renewal.outages.is_down(day - 1)
    :short_of_funds => is_owed and is_declined_by(charges, day, :short_of_funds)
    :bank_hold => is_owed and is_declined_by(charges, day, :bank_hold)
    :expired_card => is_owed and is_declined_by(charges, day, :expired_card)
    :closed_card => is_owed and is_declined_by(charges, day, :closed_card)
  }
}

// Says whether this is what a failed renewal should be blamed on, by the end of that day.
pub spec fn is_to_blame(recovery: Recovery, failure: Failure, day: Day) -> Bool {
  (charges, due) = (recovery.ledger.charges, recovery.subscriber.renews_on)
  is_declined = any reason: Decline { is_declined_by(charges, day, reason) }
  was_down = recovery.renewal.outages.is_down(due)
  match failure {
    :outage => not is_declined and was_down
    :timeout => not is_declined and not was_down and any it in charges { is_unknown_on(it, due) }
    :short_of_funds => is_declined_by(charges, day, :short_of_funds)
    :bank_hold => is_declined_by(charges, day, :bank_hold)
    :expired_card => is_declined_by(charges, day, :expired_card)
    :closed_card => is_declined_by(charges, day, :closed_card)
  }
}

// A payment dates from the day on which its charge was sent, whenever the console hears of it.
pub spec fn was_taken_on(charges: [Charge], day: Day) -> Bool {
  any it in charges { it.outcome == :approved and it.day == day }
}

// Says whether the console has heard of a payment by the end of this day.
pub spec fn is_paid_by(charges: [Charge], day: Day) -> Bool {
  any it in charges {
    it.outcome == :approved and it.told_on is some(told) and told <= day
  }
}

spec fn is_declined_by(charges: [Charge], day: Day, reason: Decline) -> Bool {
  any it in charges {
    it.outcome == :declined(reason) and it.told_on is some(told) and told <= day
  }
}

pub spec fn charge_noted(entry: Entry) -> [Day] {
  if entry.event is :charged(_, _) { [entry.day] } else { [] }
}

pub spec fn answer_noted(entry: Entry) -> [Answer] {
  match entry.event {
    :charged(_, reply) | :looked_up(reply) if reply.outcome is some(outcome) => [
      Answer { day: entry.day, outcome },
    ]
    else => []
  }
}

pub spec fn answer_given(charge: Charge) -> [Answer] {
  if charge.told_on is some(day) { [Answer { day, outcome: charge.outcome }] } else { [] }
}

pub spec fn reminder_noted(entry: Entry) -> [Day] {
  if entry.event is :reminded(_) { [entry.day] } else { [] }
}

pub spec fn notice_noted(entry: Entry) -> [Notice] {
  if entry.event is :gave_notice(named_day) {
    [Notice { sent_on: entry.day, named_day }]
  } else {
    []
  }
}

pub spec fn cancellation_noted(entry: Entry) -> [Day] {
  if entry.event is :canceled { [entry.day] } else { [] }
}
