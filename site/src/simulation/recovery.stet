// Runs the console against the processor for one subscriber, a day at a time.
import ../billing/calendar { Day, days_in_month }
import ../billing/outages { Outages }
import ../billing/policy { Policy }
import ../billing/renewal { Outcome, Renewal }
import ../billing/schedule { Notice }
import ../world/processor { Charge, Ledger }
import ../world/subscriber { Subscriber, max_lookup_days }
import ./journal { Entry, Reply, note }
import ./promises {
  agrees, bears_out, could_be_retried, grace_owed, has_one_day_left, is_paid_by, is_unknown_on,
  is_weekend_retry, leaves_dead_cards_alone, payments, tries_used, waits_for_each_outcome,
  was_taken_on,
}
import ./stage { Stage, stage_for }

// All that happens to one renewal. `stages` has an item for each day until it's settled.
pub type Recovery {
  pub readonly subscriber: Subscriber,
  pub readonly policy: Policy,
  pub readonly renewal: Renewal,
  pub readonly ledger: Ledger = Ledger {},
  pub readonly reminders: List<Day> = [],
  pub readonly notice: Notice? = none,
  pub readonly journal: List<Entry> = [],
  pub readonly stages: List<Stage> = [],
}
  // The console's books agree with the processor's, so its rules hold for the real charges.
  claim @ledger.charges.size == @renewal.attempts.size
  claim every i in 0..@ledger.charges.size { agrees(@renewal.attempts[i], @ledger.charges[i]) }
  // Grace is the policy's until a decline is heard, and is then stretched for just those it's owed.
  claim @renewal.stretch == @policy.stretch_for(@subscriber.days_to_payday)
  claim @renewal.grace_allowed
    == if @renewal.first_declined_on is none {
      @policy.grace_days
    } else {
      grace_owed(@subscriber, @policy)
    }
  // Those whose trouble is short funds are just the ones who are declined for that.
  claim every charge in @ledger.charges {
    if charge.outcome is :declined(reason) {
      (reason == :short_of_funds) == (@subscriber.luck.trouble is :short_of_funds(_))
    }
  }
  // Whose renewal it is, and on what terms, never changes.
  claim every method {
    @subscriber == old @subscriber
      and @policy == old @policy
      and @renewal.outages == old @renewal.outages
  }
  // Nothing is dated in the future.
  claim every charge in @ledger.charges {
    @subscriber.renews_on <= charge.day <= (charge.told_on else charge.day) <= @today()
  }
  claim every day in @renewal.grace_spent { day < @today() }
  claim every day in @reminders { day <= @today() }
  // A cancellation is dated by the last day that was run.
  claim if @renewal.canceled_on is some(end) { end == @today() - 1 }
  // The brief's three rules about charges hold of what the processor really did.
  claim payments(@ledger.charges) <= 1
  claim waits_for_each_outcome(@ledger.charges)
  claim leaves_dead_cards_alone(@ledger.charges)
  // A new card only comes after a decline.
  claim @renewal.card == 0 or @renewal.first_declined_on is not none
  // A card that works is never declined, so no outage or timeout cancels its owner.
  claim every charge in @ledger.charges {
    if charge.outcome is :declined(_) {
      charge.card == 0 and @subscriber.luck.trouble != :no_trouble
    }
  }
  claim if @subscriber.luck.trouble == :no_trouble { @renewal.canceled_on is none }
  // Nobody is canceled who has paid, has put a new card on file, or could still be retried.
  claim if @renewal.canceled_on is some(end) {
    @renewal.card == 0
      and not could_be_retried(@ledger.charges, @policy, end)
      and every charge in @ledger.charges { charge.outcome != :approved }
  }
  // Grace stands still while an outcome is unknown.
  claim every day in @renewal.grace_spent {
    every charge in @ledger.charges { not is_unknown_on(charge, day) }
  }
  // Charges are held from an outage's second day, and reminders from its first.
  claim every charge in @ledger.charges {
    not (@renewal.outages.is_down(charge.day) and @renewal.outages.is_down(charge.day - 1))
  }
  claim every day in @reminders { not @renewal.outages.is_down(day) }
  // The policy's limits are kept, and a lost charge always leaves room for its resend.
  claim @reminders.size <= @policy.reminders
  claim tries_used(@ledger.charges) <= 1 + @policy.retries
  claim if @ledger.charges.last() is some(Charge { card: 0, outcome: :not_received, .. }) {
    tries_used(@ledger.charges) <= @policy.retries
  }
  // The schedule counts neither a lost charge nor a new card as a try.
  claim schedule.declines_heard(@renewal) <= tries_used(@ledger.charges)
  // With Final notice on, nobody is canceled without one, or before the day that it named, and they
  // first get all of its days as grace.
  claim if @policy.notice_days > 0 and @renewal.canceled_on is some(end) {
    @notice is some(notice)
      and notice.named_day <= end
      and @renewal.grace_spent.count(it => it > notice.sent_on) == @days_of_notice()
  }
  // A notice goes only if it's turned on, and to someone who's known to owe. No reminder follows.
  claim if @notice is some(notice) {
    @policy.notice_days > 0
      and notice.named_day == notice.sent_on + @days_of_notice()
      and (@renewal.first_declined_on is some(start) and start <= notice.sent_on)
      and not @renewal.outages.is_down(notice.sent_on)
      and not is_paid_by(@ledger.charges, notice.sent_on)
      and (every charge in @ledger.charges { not is_unknown_on(charge, notice.sent_on) })
      and every day in @reminders { day < notice.sent_on }
  }
  claim @is_notice_on_course()
  // With the last retry saved, a card that may yet work is tried with one day of grace left.
  claim if @is_saving_a_retry() and @renewal.canceled_on is not none {
    @ledger.charges.last() is some(latest)
      and latest.outcome is :declined(reason)
      and (reason.is_permanent or has_one_day_left(@renewal, latest.day))
  }
  // That's because the last retry, or its resend, never goes any sooner.
  claim if @is_saving_a_retry() and @ledger.charges.last() is some(latest) and latest.card == 0 {
    tries = tries_used(@ledger.charges) + if latest.outcome == :not_received { 1 } else { 0 }
    tries <= @policy.retries or has_one_day_left(@renewal, latest.day)
  }
  // On weekdays only, nobody is surprised by a retry at a weekend unless it's their last chance.
  claim every i in 1..@ledger.charges.size {
    if @policy.retries_on_weekdays_only
        and is_weekend_retry(@ledger.charges[i - 1], @ledger.charges[i]) {
      has_one_day_left(@renewal, @ledger.charges[i].day)
    }
  }
  claim @renewal.is_settled() or @is_on_course()
  // The dots and figures come from the stages, and each is true of its day.
  claim every i in 0..@stages.size { bears_out(self, @stages[i], @subscriber.renews_on + i) }
  // The timelines come from the journal, which leaves out and makes up none of these.
  claim @journal.flat_map(promises.charge_noted) == @ledger.charges.map(it => it.day)
  claim @journal.flat_map(promises.answer_noted) == @ledger.charges.flat_map(promises.answer_given)
  claim @journal.flat_map(promises.reminder_noted) == @reminders
  claim @journal.flat_map(promises.notice_noted)
    == if @notice is some(notice) { [notice] } else { [] }
  claim @journal.flat_map(promises.cancellation_noted)
    == if @renewal.canceled_on is some(end) { [end] } else { [] }

// This is the day that's being run, or the day after the last.
spec fn Recovery.today(self) -> Day { @subscriber.renews_on + @stages.size }

// No day is run after the one on which the renewal settles.
spec fn Recovery.is_running(self, today: Day) -> Bool {
  today == @today() and @renewal.canceled_on is none and not is_paid_by(@ledger.charges, today - 1)
}

pub spec fn Recovery.is_finished(self) -> Bool {
  @renewal.is_settled() and @stages.last() is some(:paid | :recovered | :canceled)
}

// This is why a renewal has to settle. No charge is held or times out after July 1, the first
// decline is heard by July 3, and each day after that uses up grace.
spec fn Recovery.is_on_course(self) -> Bool {
  is_sent = not @ledger.charges.is_empty() or @today() <= last_timeout
  is_answered = every charge in @ledger.charges {
    charge.told_on is not none or charge.day <= last_timeout
  }

  is_declined =
    @today() <= last_lookup or (@renewal.first_declined_on is some(day) and day <= last_lookup)
  is_sent
    and is_answered
    and is_declined
    and @today() <= last_lookup + 1 + @renewal.grace_spent.size
}

spec fn Recovery.is_saving_a_retry(self) -> Bool {
  @policy.saves_last_retry and @policy.retries > 0
}

spec fn Recovery.days_of_notice(self) -> Int { min(@policy.notice_days, @renewal.grace_allowed) }

// This is why a notice gives just its days. None is overdue, and the grace that's left after one is
// what it promised, less what's been used since.
spec fn Recovery.is_notice_on_course(self) -> Bool {
  start = @renewal.first_declined_on else return @notice is none
  left = @renewal.grace_allowed - @renewal.grace_spent.size
  match @notice {
    none => @policy.notice_days == 0
      or left > @policy.notice_days
      or start == @today()
      or @renewal.standing() == :paid
    some(notice) if notice.sent_on == @today() => @renewal.standing() is :past_due(_)
      and schedule.grace_after(@renewal, @today()) == @days_of_notice()
    some(notice) => {
      used = @renewal.grace_spent.count(it => it > notice.sent_on)
      start <= notice.sent_on < @today() - used and left + used == @days_of_notice()
    }
  }
}

// No reminder or notice has gone out yet today.
spec fn Recovery.is_before_the_mail(self) -> Bool {
  (every day in @reminders { day < @today() })
    and not (@notice is some(notice) and notice.sent_on >= @today())
}

// A notice can always go on the day of the first decline. That's heard with the processor up, so a
// retry on the same day can't time out.
spec fn Recovery.can_tell_of_decline(self) -> Bool {
  if @renewal.first_declined_on != @today() { return true }
  not @renewal.outages.is_down(@today()) and @renewal.standing() is :past_due(_) | :paid
}

// A day may end only when there's nothing more that the console should do in it.
spec fn Recovery.is_done_for_today(self) -> Bool {
  (today, outages) = (@today(), @renewal.outages)
  match @renewal.standing() {
    :due => outages.is_down(today) and outages.is_down(today - 1)
    :unknown => today < last_lookup
    :past_due(_) if @renewal.is_last_day_of_grace(today) and not outages.is_down(today) =>
      not could_be_retried(@ledger.charges, @policy, today)
    else => true
  }
}

const last_timeout = days_in_month + 1
const last_lookup = last_timeout + max_lookup_days

// The slowest renewal is held until July 1, times out, is declined, and then uses all of the
// longest grace.
pub fn last_day(policy: Policy) -> Day { last_lookup + policy.grace_days + policy.stretch_days }

pub fn follow(subscriber: Subscriber, policy: Policy, outages: Outages) -> Recovery {
  // Every renewal ends up paid or canceled, by the last day that the page can show.
  claim result.is_finished() and result.today() - 1 <= last_day(policy)

  // The types' own claims are about this subscriber, this policy and these outages.
  claim result.subscriber == subscriber and result.policy == policy
  claim result.renewal.outages == outages
  claim result.renewal.grace_allowed
    == if result.renewal.first_declined_on is none {
      policy.grace_days
    } else {
      grace_owed(subscriber, policy)
    }

  stretch = policy.stretch_for(subscriber.days_to_payday)
  renewal = Renewal(policy.grace_days, outages, stretch: stretch)
  var recovery = Recovery { subscriber, policy, renewal }
  for today in subscriber.renews_on..=last_day(policy) {
    recovery.run_day(today)
    if recovery.renewal.is_settled() { break }
  }

  recovery
}

pub fn Recovery.stage_on(self, day: Day) -> Stage {
  claim if @is_finished() { bears_out(self, result, day) }

  if day < @subscriber.renews_on { return :upcoming }
  @stages[min(day - @subscriber.renews_on, @stages.size - 1)]
}

// This is the day on which the ending is known, which can be after the money was taken.
pub fn Recovery.settled_on(self) -> Day { @subscriber.renews_on + @stages.size - 1 }

// Counts the days past due, which end when the money is taken or the subscription is canceled.
pub fn Recovery.days_late(self) -> Int {
  spec end = @subscriber.renews_on + result
  claim if @is_finished() {
    was_taken_on(@ledger.charges, end) or @renewal.canceled_on == end
  }

  (@renewal.paid_on() else @settled_on()) - @subscriber.renews_on
}

pub fn Recovery.attempts_by(self, day: Day) -> Int { @renewal.attempts.count(it => it.day <= day) }

// This is their whole grace as it's known on that day, since it's only stretched by a decline.
pub fn Recovery.grace_days_on(self, day: Day) -> Int {
  if @grace_left_on(day) is none { @policy.grace_days } else { @renewal.grace_allowed }
}

// Returns none until there's been a decline, since that's what starts the grace period.
pub fn Recovery.grace_left_on(self, day: Day) -> Int? {
  if day < (try @renewal.first_declined_on) { return none }
  @renewal.grace_allowed - @renewal.grace_spent.count(it => it <= day)
}

fn Recovery.run_day(edit self, today: Day) {
  proved require @is_running(today) and not @renewal.is_settled()
  proved require @is_before_the_mail() and @renewal.first_declined_on != today
  claim @is_before_the_mail() and @renewal.first_declined_on != today + 1
  claim @today() == today + 1
  claim if @renewal.is_settled() { @is_finished() } else { @is_running(today + 1) }

  @receive_card(today)
  @check_unknown_outcome(today)
  @charge_if_due(today)
  @give_notice_if_due(today)
  @remind_if_due(today)
  @close_day(today)
}

fn Recovery.receive_card(edit self, today: Day) {
  proved require not @renewal.is_settled() and @is_before_the_mail()

  declined_on = @renewal.first_declined_on else return
  if @renewal.card > 0 { return }
  source = @subscriber.luck.new_card(declined_on, @reminders, @notice?.sent_on, today) else return
  @renewal.replace_card()
  note(edit @journal, today, :card_replaced(source))
}

fn Recovery.check_unknown_outcome(edit self, today: Day) {
  proved require @is_running(today) and @is_before_the_mail() and @can_tell_of_decline()
  claim @renewal.standing() != :unknown or today < last_lookup
  claim @can_tell_of_decline()

  if @renewal.standing() != :unknown or @renewal.outages.is_down(today) { return }
  outcome = @ledger.look_up(@subscriber, today, @renewal.outages)
  reply = hear(edit @renewal, outcome, @policy, @subscriber.payday(), today)
  note(edit @journal, today, :looked_up(reply))
}

fn Recovery.charge_if_due(edit self, today: Day) {
  proved require @is_running(today) and @is_before_the_mail() and @can_tell_of_decline()
  proved require @renewal.standing() != :unknown or today < last_lookup
  claim @is_done_for_today() and @can_tell_of_decline()

  occasion = schedule.charge_due(@renewal, @policy, @subscriber.payday(), today) else return

  // Every earlier try was declined, so the schedule has counted them all.
  prove schedule.declines_heard(@renewal) == tries_used(@ledger.charges)
  prove @renewal.card > 0 or tries_used(@ledger.charges) <= @policy.retries

  // So no money has been taken yet.
  prove payments(@ledger.charges) == 0

  // All the grace that's been used was used before today, which tells how much a retry finds left.
  prove @renewal.grace_spent.count(it => it < today) == @renewal.grace_spent.size

  @renewal.begin_charge(today)
  outcome = @ledger.charge(@subscriber, @renewal.card, today, @renewal.outages)
  reply = hear(edit @renewal, outcome, @policy, @subscriber.payday(), today)
  note(edit @journal, today, :charged(occasion, reply))
}

// Books the outcome of the latest charge, and works out what follows from it. This can't take the
// whole Recovery, whose claims don't hold again until the reply has been noted.
fn hear(
  edit renewal: Renewal,
  outcome: Outcome?,
  policy: Policy,
  payday: Day,
  today: Day,
) -> Reply {
  proved require renewal.standing() == :unknown

  grace_before = renewal.grace_allowed
  if outcome is some(known) { renewal.record_answer(today, known) }
  :past_due(decline) = renewal.standing() else return Reply { outcome }

  // There's nothing to wait for if grace runs out tonight.
  wait = if renewal.is_last_day_of_grace(today) {
    none
  } else {
    schedule.wait_after(decline, renewal, policy, payday, today)
  }

  Reply { outcome, wait, has_stretched_grace: renewal.grace_allowed > grace_before }
}

fn Recovery.give_notice_if_due(edit self, today: Day) {
  proved require @is_running(today) and @is_before_the_mail()
  claim @notice is not none or not schedule.is_time_for_notice(@renewal, @policy, today)

  if @notice is not none { return }
  notice = schedule.notice_due(@renewal, @policy, today) else return
  @notice = notice
  note(edit @journal, today, :gave_notice(notice.named_day))
}

fn Recovery.remind_if_due(edit self, today: Day) {
  proved require @is_running(today)

  if @notice is not none { return }
  if not schedule.is_reminder_due(@renewal, @policy, @reminders, today) { return }
  @reminders.push(today)
  note(edit @journal, today, :reminded(@reminders.size))
}

fn Recovery.close_day(edit self, today: Day) {
  proved require @is_running(today)
  proved require @is_done_for_today() and @can_tell_of_decline()
  proved require @notice is not none or not schedule.is_time_for_notice(@renewal, @policy, today)
  claim if @renewal.is_settled() { @is_finished() } else { @is_running(today + 1) }

  @renewal.close_day(today)
  @stages.push(stage_for(@renewal.standing(), @renewal.paid_on() != @subscriber.renews_on))
  if @renewal.outages.is_down(today) { note(edit @journal, today, :paused) }
  if @renewal.standing() == :canceled { note(edit @journal, today, :canceled) }
}
