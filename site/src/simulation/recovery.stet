// Runs the console against the processor for one subscriber, a day at a time. This file says what
// always holds of that. Its parts have the day's steps, the page's queries, and the facts that only
// the proofs need.
import ../billing/calendar { Day, days_in_month }
import ../billing/outages { Outages }
import ../billing/policy { Policy }
import ../billing/renewal { Outcome, Renewal }
import ../billing/schedule { Notice }
import ../world/processor { Charge, Ledger }
import ../world/subscriber { Subscriber, max_lookup_days }
import ./journal { Entry, Reply, note }
import ./promises {
  agrees, bears_out, could_be_retried, grace_owed, has_one_day_left, is_paid_by, is_unknown_on,
  is_weekend_retry, leaves_dead_cards_alone, payments, tries_used, waits_for_each_outcome,
  was_taken_on,
}
import ./stage { Stage, stage_for }

part recovery/steps, recovery/queries, recovery/scaffolding

// All that happens to one renewal. `stages` has an item for each day until it's settled.
pub type Recovery {
  pub readonly subscriber: Subscriber,
  pub readonly policy: Policy,
  pub readonly renewal: Renewal,
  pub readonly ledger: Ledger = Ledger {},
  pub readonly reminders: List<Day> = [],
  pub readonly notice: Notice? = none,
  pub readonly journal: List<Entry> = [],
  pub readonly stages: List<Stage> = [],
}
  // These are README.md's rules, under the names that it gives them. Those about charges read the
  // processor's ledger, so they hold of what it really did.
  //
  // One payment.
  claim payments(@ledger.charges) <= 1
  // No blind retry.
  claim waits_for_each_outcome(@ledger.charges)
  // No dead card.
  claim leaves_dead_cards_alone(@ledger.charges)
  // Retry limit. The schedule counts neither a lost charge nor a new card as a try, and a lost
  // charge always leaves room for its resend.
  claim tries_used(@ledger.charges) <= 1 + @policy.retries
  claim schedule.declines_heard(@renewal) <= tries_used(@ledger.charges)
  claim if @ledger.charges.last() is some(Charge { card: 0, outcome: :not_received, .. }) {
    tries_used(@ledger.charges) <= @policy.retries
  }
  // No wasted retry.
  claim if @renewal.canceled_on is some(end) { not could_be_retried(@ledger.charges, @policy, end) }
  // Saved retry. A card that may yet work is tried with one day of grace left.
  claim if @is_saving_a_retry() and @renewal.canceled_on is not none {
    @ledger.charges.last() is some(latest)
      and latest.outcome is :declined(reason)
      and (reason.is_permanent or has_one_day_left(@renewal, latest.day))
  }
  // Weekdays only. Nobody is surprised by a retry at a weekend unless it's their last chance.
  claim every i in 1..@ledger.charges.size {
    if @policy.retries_on_weekdays_only
        and is_weekend_retry(@ledger.charges[i - 1], @ledger.charges[i]) {
      has_one_day_left(@renewal, @ledger.charges[i].day)
    }
  }
  // Grace owed. It's the policy's until a decline is heard, and only then can be stretched.
  claim @renewal.grace_allowed
    == if @renewal.first_declined_on is none {
      @policy.grace_days
    } else {
      grace_owed(@subscriber, @policy)
    }
  // Paused grace, while an outcome is unknown. Renewal claims it of an outage.
  claim every day in @renewal.grace_spent {
    every charge in @ledger.charges { not is_unknown_on(charge, day) }
  }
  // No wrongful cancellation, of someone who has paid, has a new card, or had a good one all along.
  // Renewal claims it of an unknown outcome.
  claim if @renewal.canceled_on is not none {
    @renewal.card == 0 and every charge in @ledger.charges { charge.outcome != :approved }
  }
  claim if @subscriber.luck.trouble == :no_trouble { @renewal.canceled_on is none }
  // Quiet outage. Charges are held from its second day, and letters from its first.
  claim every charge in @ledger.charges {
    not (@renewal.outages.is_down(charge.day) and @renewal.outages.is_down(charge.day - 1))
  }
  claim every day in @reminders { not @renewal.outages.is_down(day) }
  claim if @notice is some(notice) { not @renewal.outages.is_down(notice.sent_on) }
  // Reminder limit.
  claim @reminders.size <= @policy.reminders
  // Fair warning. Nobody is canceled without a notice, or before the day that it named, and they
  // first get all of its days as grace.
  claim if @policy.notice_days > 0 and @renewal.canceled_on is some(end) {
    @notice is some(notice)
      and notice.named_day <= end
      and @renewal.grace_spent.count(it => it > notice.sent_on) == @days_of_notice()
  }
  // Last letter. A notice goes only if it's turned on, and to someone who's known to owe. No
  // reminder follows.
  claim if @notice is some(notice) {
    @policy.notice_days > 0
      and notice.named_day == notice.sent_on + @days_of_notice()
      and (@renewal.first_declined_on is some(start) and start <= notice.sent_on)
      and not is_paid_by(@ledger.charges, notice.sent_on)
      and (every charge in @ledger.charges { not is_unknown_on(charge, notice.sent_on) })
      and every day in @reminders { day < notice.sent_on }
  }
  // True status. The dots and figures come from the stages, and each is true of its day.
  claim every i in 0..@stages.size { bears_out(self, @stages[i], @subscriber.renews_on + i) }
  // True journal. The timelines come from it, and it leaves out and makes up none of these.
  claim @journal.flat_map(promises.charge_noted) == @ledger.charges.map(it => it.day)
  claim @journal.flat_map(promises.answer_noted) == @ledger.charges.flat_map(promises.answer_given)
  claim @journal.flat_map(promises.reminder_noted) == @reminders
  claim @journal.flat_map(promises.notice_noted)
    == if @notice is some(notice) { [notice] } else { [] }
  claim @journal.flat_map(promises.cancellation_noted)
    == if @renewal.canceled_on is some(end) { [end] } else { [] }
  //
  // The rest aren't rules, and only help to prove those. See recovery/scaffolding.stet.
  claim @books_agree()
  claim @dates_are_sound()
  claim @declines_fit_trouble()
  claim @is_stretch_as_set()
  claim @is_saved_retry_on_course()
  claim @is_notice_on_course()
  claim @renewal.is_settled() or @is_on_course()
  claim every method {
    @subscriber == old @subscriber
      and @policy == old @policy
      and @renewal.outages == old @renewal.outages
  }

spec fn Recovery.is_saving_a_retry(self) -> Bool {
  @policy.saves_last_retry and @policy.retries > 0
}

spec fn Recovery.days_of_notice(self) -> Int { min(@policy.notice_days, @renewal.grace_allowed) }

pub spec fn Recovery.is_finished(self) -> Bool {
  @renewal.is_settled() and @stages.last() is some(:paid | :recovered | :canceled)
}

const last_timeout = days_in_month + 1
const last_lookup = last_timeout + max_lookup_days

// The slowest renewal is held until July 1, times out, is declined, and then uses all of the
// longest grace.
pub fn last_day(policy: Policy) -> Day { last_lookup + policy.grace_days + policy.stretch_days }

pub fn follow(subscriber: Subscriber, policy: Policy, outages: Outages) -> Recovery {
  // Always settled. Every renewal ends up paid or canceled, by the last day that the page can show.
  claim result.is_finished() and result.today() - 1 <= last_day(policy)

  // The types' own claims are about this subscriber, this policy and these outages.
  claim result.subscriber == subscriber and result.policy == policy
  claim result.renewal.outages == outages

  stretch = policy.stretch_for(subscriber.days_to_payday)
  renewal = Renewal(policy.grace_days, outages, stretch: stretch)
  var recovery = Recovery { subscriber, policy, renewal }
  for today in subscriber.renews_on..=last_day(policy) {
    recovery.run_day(today)
    if recovery.renewal.is_settled() { break }
  }

  recovery
}
