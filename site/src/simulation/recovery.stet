// Runs the console against the processor for one subscriber, a day at a time. This file says what
// always holds of that. Its parts have the day's steps, the page's queries, and the facts that only
// the proofs need.
import ../billing/calendar { Day, days_in_month }
import ../billing/outages { Outages }
import ../billing/policy { Policy }
import ../billing/renewal { Outcome, Renewal }
import ../billing/schedule { Notice }
import ../world/processor { Charge, Ledger }
import ../world/subscriber { Subscriber, max_lookup_days }
import ./journal { Entry, Reply, note }
import ./promises {
  agrees, bears_out, could_be_retried, grace_owed, has_one_day_left, is_paid_by, is_unknown_on,
  is_weekend_retry, leaves_dead_cards_alone, payments, tries_used, waits_for_each_outcome,
  was_taken_on,
}
import ./stage { Stage, stage_for }

part recovery/steps, recovery/queries, recovery/scaffolding

// All that happens to one renewal. `stages` has an item for each day until it's settled.
pub type Recovery {
  pub readonly subscriber: Subscriber,
  pub readonly policy: Policy,
  pub readonly renewal: Renewal,
  pub readonly ledger: Ledger = Ledger {},
  pub readonly reminders: List<Day> = [],
  pub readonly notice: Notice? = none,
  pub readonly journal: List<Entry> = [],
  pub readonly stages: List<Stage> = [],
}
  // The console's books agree with the processor's, so its rules hold for the real charges.
  claim @ledger.charges.size == @renewal.attempts.size
  claim every i in 0..@ledger.charges.size { agrees(@renewal.attempts[i], @ledger.charges[i]) }
  // Grace is the policy's until a decline is heard, and is then stretched for just those it's owed.
  claim @renewal.stretch == @policy.stretch_for(@subscriber.days_to_payday)
  claim @renewal.grace_allowed
    == if @renewal.first_declined_on is none {
      @policy.grace_days
    } else {
      grace_owed(@subscriber, @policy)
    }
  // Those whose trouble is short funds are just the ones who are declined for that.
  claim every charge in @ledger.charges {
    if charge.outcome is :declined(reason) {
      (reason == :short_of_funds) == (@subscriber.luck.trouble is :short_of_funds(_))
    }
  }
  // Whose renewal it is, and on what terms, never changes.
  claim every method {
    @subscriber == old @subscriber
      and @policy == old @policy
      and @renewal.outages == old @renewal.outages
  }
  // Nothing is dated in the future.
  claim every charge in @ledger.charges {
    @subscriber.renews_on <= charge.day <= (charge.told_on else charge.day) <= @today()
  }
  claim every day in @renewal.grace_spent { day < @today() }
  claim every day in @reminders { day <= @today() }
  // A cancellation is dated by the last day that was run.
  claim if @renewal.canceled_on is some(end) { end == @today() - 1 }
  // The brief's three rules about charges hold of what the processor really did.
  claim payments(@ledger.charges) <= 1
  claim waits_for_each_outcome(@ledger.charges)
  claim leaves_dead_cards_alone(@ledger.charges)
  // A new card only comes after a decline.
  claim @renewal.card == 0 or @renewal.first_declined_on is not none
  // A card that works is never declined, so no outage or timeout cancels its owner.
  claim every charge in @ledger.charges {
    if charge.outcome is :declined(_) {
      charge.card == 0 and @subscriber.luck.trouble != :no_trouble
    }
  }
  claim if @subscriber.luck.trouble == :no_trouble { @renewal.canceled_on is none }
  // Nobody is canceled who has paid, has put a new card on file, or could still be retried.
  claim if @renewal.canceled_on is some(end) {
    @renewal.card == 0
      and not could_be_retried(@ledger.charges, @policy, end)
      and every charge in @ledger.charges { charge.outcome != :approved }
  }
  // Grace stands still while an outcome is unknown.
  claim every day in @renewal.grace_spent {
    every charge in @ledger.charges { not is_unknown_on(charge, day) }
  }
  // Charges are held from an outage's second day, and reminders from its first.
  claim every charge in @ledger.charges {
    not (@renewal.outages.is_down(charge.day) and @renewal.outages.is_down(charge.day - 1))
  }
  claim every day in @reminders { not @renewal.outages.is_down(day) }
  // The policy's limits are kept, and a lost charge always leaves room for its resend.
  claim @reminders.size <= @policy.reminders
  claim tries_used(@ledger.charges) <= 1 + @policy.retries
  claim if @ledger.charges.last() is some(Charge { card: 0, outcome: :not_received, .. }) {
    tries_used(@ledger.charges) <= @policy.retries
  }
  // The schedule counts neither a lost charge nor a new card as a try.
  claim schedule.declines_heard(@renewal) <= tries_used(@ledger.charges)
  // With Final notice on, nobody is canceled without one, or before the day that it named, and they
  // first get all of its days as grace.
  claim if @policy.notice_days > 0 and @renewal.canceled_on is some(end) {
    @notice is some(notice)
      and notice.named_day <= end
      and @renewal.grace_spent.count(it => it > notice.sent_on) == @days_of_notice()
  }
  // A notice goes only if it's turned on, and to someone who's known to owe. No reminder follows.
  claim if @notice is some(notice) {
    @policy.notice_days > 0
      and notice.named_day == notice.sent_on + @days_of_notice()
      and (@renewal.first_declined_on is some(start) and start <= notice.sent_on)
      and not @renewal.outages.is_down(notice.sent_on)
      and not is_paid_by(@ledger.charges, notice.sent_on)
      and (every charge in @ledger.charges { not is_unknown_on(charge, notice.sent_on) })
      and every day in @reminders { day < notice.sent_on }
  }
  claim @is_notice_on_course()
  // With the last retry saved, a card that may yet work is tried with one day of grace left.
  claim if @is_saving_a_retry() and @renewal.canceled_on is not none {
    @ledger.charges.last() is some(latest)
      and latest.outcome is :declined(reason)
      and (reason.is_permanent or has_one_day_left(@renewal, latest.day))
  }
  // That's because the last retry, or its resend, never goes any sooner.
  claim if @is_saving_a_retry() and @ledger.charges.last() is some(latest) and latest.card == 0 {
    tries = tries_used(@ledger.charges) + if latest.outcome == :not_received { 1 } else { 0 }
    tries <= @policy.retries or has_one_day_left(@renewal, latest.day)
  }
  // On weekdays only, nobody is surprised by a retry at a weekend unless it's their last chance.
  claim every i in 1..@ledger.charges.size {
    if @policy.retries_on_weekdays_only
        and is_weekend_retry(@ledger.charges[i - 1], @ledger.charges[i]) {
      has_one_day_left(@renewal, @ledger.charges[i].day)
    }
  }
  claim @renewal.is_settled() or @is_on_course()
  // The dots and figures come from the stages, and each is true of its day.
  claim every i in 0..@stages.size { bears_out(self, @stages[i], @subscriber.renews_on + i) }
  // The timelines come from the journal, which leaves out and makes up none of these.
  claim @journal.flat_map(promises.charge_noted) == @ledger.charges.map(it => it.day)
  claim @journal.flat_map(promises.answer_noted) == @ledger.charges.flat_map(promises.answer_given)
  claim @journal.flat_map(promises.reminder_noted) == @reminders
  claim @journal.flat_map(promises.notice_noted)
    == if @notice is some(notice) { [notice] } else { [] }
  claim @journal.flat_map(promises.cancellation_noted)
    == if @renewal.canceled_on is some(end) { [end] } else { [] }

spec fn Recovery.is_saving_a_retry(self) -> Bool {
  @policy.saves_last_retry and @policy.retries > 0
}

spec fn Recovery.days_of_notice(self) -> Int { min(@policy.notice_days, @renewal.grace_allowed) }

pub spec fn Recovery.is_finished(self) -> Bool {
  @renewal.is_settled() and @stages.last() is some(:paid | :recovered | :canceled)
}

const last_timeout = days_in_month + 1
const last_lookup = last_timeout + max_lookup_days

// The slowest renewal is held until July 1, times out, is declined, and then uses all of the
// longest grace.
pub fn last_day(policy: Policy) -> Day { last_lookup + policy.grace_days + policy.stretch_days }

pub fn follow(subscriber: Subscriber, policy: Policy, outages: Outages) -> Recovery {
  // Every renewal ends up paid or canceled, by the last day that the page can show.
  claim result.is_finished() and result.today() - 1 <= last_day(policy)

  // The types' own claims are about this subscriber, this policy and these outages.
  claim result.subscriber == subscriber and result.policy == policy
  claim result.renewal.outages == outages
  claim result.renewal.grace_allowed
    == if result.renewal.first_declined_on is none {
      policy.grace_days
    } else {
      grace_owed(subscriber, policy)
    }

  stretch = policy.stretch_for(subscriber.days_to_payday)
  renewal = Renewal(policy.grace_days, outages, stretch: stretch)
  var recovery = Recovery { subscriber, policy, renewal }
  for today in subscriber.renews_on..=last_day(policy) {
    recovery.run_day(today)
    if recovery.renewal.is_settled() { break }
  }

  recovery
}
