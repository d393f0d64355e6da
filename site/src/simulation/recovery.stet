// Runs the console against the processor for one subscriber, a day at a time.
import ../billing/calendar { Day, days_in_month }
import ../billing/outages { Outages }
import ../billing/policy { Policy }
import ../billing/renewal { Attempt, Outcome, Renewal }
import ../billing/schedule { Occasion, Wait }
import ../world/processor { Charge, Ledger }
import ../world/subscriber { CardSource, Subscriber, max_lookup_days }
import ./stage { Stage, stage_for }

// An outcome of none is one that the processor didn't report.
pub type Event =
  | charged(Occasion, Outcome?)
  | looked_up(Outcome?)
  | began_waiting(Wait)
  | reminded(number: Size)
  | card_replaced(CardSource)
  | paused
  | canceled

pub data Entry { day: Day, event: Event }

// All that happens to one renewal. `stages` has an item for each day until it's settled.
pub type Recovery {
  pub readonly subscriber: Subscriber,
  pub readonly renewal: Renewal,
  pub readonly ledger: Ledger = Ledger {},
  pub readonly reminders: List<Day> = [],
  pub readonly journal: List<Entry> = [],
  pub readonly stages: List<Stage> = [],
}
  // The console's books agree with the processor's, so its rules hold for the real charges.
  claim @ledger.charges.size == @renewal.attempts.size
  claim every i in 0..@ledger.charges.size { agrees(@renewal.attempts[i], @ledger.charges[i]) }
  // A card that works is never declined.
  claim if @subscriber.luck.trouble == :no_trouble {
    every charge in @ledger.charges { charge.outcome is not :declined(_) }
  }

spec fn agrees(attempt: Attempt, charge: Charge) -> Bool {
  is_same_answer = match attempt.answer {
    some(answer) => charge.outcome == answer.outcome and charge.told_on == answer.day
    none => charge.told_on is none
  }

  attempt.day == charge.day and attempt.card == charge.card and is_same_answer
}

// No charge goes out until the outcome of each earlier one is known.
spec fn waits_for_each_outcome(charges: [Charge]) -> Bool {
  every later in 0..charges.size {
    every earlier in 0..later {
      charges[earlier].told_on is some(day) and day <= charges[later].day
    }
  }
}

// A card that was declined for good isn't tried again.
spec fn leaves_dead_cards_alone(charges: [Charge]) -> Bool {
  every later in 0..charges.size {
    every earlier in 0..later {
      if charges[earlier].outcome is :declined(:expired_card) | :declined(:closed_card) {
        charges[earlier].card != charges[later].card
      }
    }
  }
}

// The slowest renewal is held until July 1, times out, is declined, and then uses all of its grace.
pub fn last_day(policy: Policy) -> Day { days_in_month + 1 + max_lookup_days + policy.grace_days }

// These claims are about what the processor really did. Some follow from the types' claims alone,
// and are repeated here so that all the promises to a subscriber are in one place.
pub fn follow(subscriber: Subscriber, policy: Policy, outages: Outages) -> Recovery {
  // Nobody is charged twice.
  claim result.ledger.charges.count(it => it.outcome == :approved) <= 1

  claim waits_for_each_outcome(result.ledger.charges)
  claim leaves_dead_cards_alone(result.ledger.charges)

  // Nobody whose money was taken is canceled.
  claim if result.renewal.canceled_on is not none {
    every charge in result.ledger.charges { charge.outcome != :approved }
  }

  // No outage or timeout, however long, cancels someone whose card works.
  claim if subscriber.luck.trouble == :no_trouble { result.renewal.canceled_on is none }

  // The renewal's own claims about grace are about this policy and these outages.
  claim result.renewal.grace_days == policy.grace_days and result.renewal.outages == outages

  var recovery = Recovery { subscriber, renewal: Renewal(policy.grace_days, outages) }
  for today in subscriber.renews_on..=last_day(policy) {
    invariant every charge in recovery.ledger.charges { (charge.told_on else today) <= today }
    invariant waits_for_each_outcome(recovery.ledger.charges)

    recovery.run_day(policy, today)
    if recovery.renewal.is_settled() { break }
  }

  recovery
}

pub fn Recovery.stage_on(self, day: Day) -> Stage {
  if day < @subscriber.renews_on { return :upcoming }
  @stages[min(day - @subscriber.renews_on, @stages.size - 1)]
}

pub fn Recovery.days_late(self) -> Int { @stages.size - 1 }

pub fn Recovery.attempts_by(self, day: Day) -> Int { @renewal.attempts.count(it => it.day <= day) }

// Returns none until there's been a decline, since that's what starts the grace period.
pub fn Recovery.grace_left_on(self, day: Day) -> Int? {
  if day < (try @renewal.first_declined_on) { return none }
  @renewal.grace_days - @renewal.grace_spent.count(it => it <= day)
}

fn Recovery.run_day(edit self, policy: Policy, today: Day) {
  @receive_card(today)
  @check_unknown_outcome(policy, today)
  @charge_if_due(policy, today)
  @remind_if_due(policy, today)
  @close_day(today)
}

fn Recovery.receive_card(edit self, today: Day) {
  declined_on = @renewal.first_declined_on else return
  if @renewal.card > 0 { return }
  source = @subscriber.luck.new_card(declined_on, @reminders, today) else return
  @renewal.replace_card()
  @note(today, :card_replaced(source))
}

fn Recovery.check_unknown_outcome(edit self, policy: Policy, today: Day) {
  if @renewal.standing() != :unknown or @renewal.outages.is_down(today) { return }
  reply = @ledger.look_up(@subscriber, today, @renewal.outages)
  if reply is some(outcome) { @renewal.record_answer(today, outcome) }
  @note(today, :looked_up(reply))
  @note_wait(policy, today)
}

fn Recovery.charge_if_due(edit self, policy: Policy, today: Day) {
  occasion = schedule.charge_due(@renewal, policy, @subscriber.payday(), today) else return
  @renewal.begin_charge(today)
  reply = @ledger.charge(@subscriber, @renewal.card, today, @renewal.outages)
  if reply is some(outcome) { @renewal.record_answer(today, outcome) }
  @note(today, :charged(occasion, reply))
  @note_wait(policy, today)
}

fn Recovery.remind_if_due(edit self, policy: Policy, today: Day) {
  if not schedule.is_reminder_due(@renewal, policy, @reminders, today) { return }
  @reminders.push(today)
  @note(today, :reminded(@reminders.size))
}

fn Recovery.close_day(edit self, today: Day) {
  @renewal.close_day(today)
  if @renewal.outages.is_down(today) { @note(today, :paused) }
  if @renewal.standing() == :canceled { @note(today, :canceled) }
  @stages.push(stage_for(@renewal.standing(), today > @subscriber.renews_on))
}

// There's nothing to wait for if grace runs out tonight.
fn Recovery.note_wait(edit self, policy: Policy, today: Day) {
  :past_due(decline) = @renewal.standing() else return
  if @renewal.is_last_day_of_grace(today) { return }
  wait = schedule.wait_after(decline, @renewal, policy, @subscriber.payday())
  @note(today, :began_waiting(wait))
}

fn Recovery.note(edit self, day: Day, event: Event) { @journal.push(Entry { day, event }) }
