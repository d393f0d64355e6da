// Facts that carry the proofs from one step to the next. None is a rule, and none of this runs.
part of recovery

// This is the day that's being run, or the day after the last.
spec fn Recovery.today(self) -> Day { @subscriber.renews_on + @stages.size }

// No day is run after the one on which the renewal settles.
spec fn Recovery.is_running(self, today: Day) -> Bool {
  today == @today() and @renewal.canceled_on is none and not is_paid_by(@ledger.charges, today - 1)
}

// The console's books agree with the processor's, so Renewal's rules hold for the real charges.
spec fn Recovery.books_agree(self) -> Bool {
  @ledger.charges.size == @renewal.attempts.size
    and every i in 0..@ledger.charges.size { agrees(@renewal.attempts[i], @ledger.charges[i]) }
}

// Nothing is dated in the future, and a cancellation is dated by the last day that was run.
spec fn Recovery.dates_are_sound(self) -> Bool {
  are_charges_past = every charge in @ledger.charges {
    @subscriber.renews_on <= charge.day <= (charge.told_on else charge.day) <= @today()
  }

  are_charges_past
    and (every day in @renewal.grace_spent { day < @today() })
    and (every day in @reminders { day <= @today() })
    and (@renewal.canceled_on is none or @renewal.canceled_on == @today() - 1)
}

// A card that works is never declined, and just those who are short of funds are declined for that.
// A new card only comes after a decline.
spec fn Recovery.declines_fit_trouble(self) -> Bool {
  trouble = @subscriber.luck.trouble
  is_each_earned = every charge in @ledger.charges {
    if charge.outcome is :declined(reason) {
      charge.card == 0
        and trouble != :no_trouble
        and (reason == :short_of_funds) == (trouble is :short_of_funds(_))
    }
  }

  is_each_earned and (@renewal.card == 0 or @renewal.first_declined_on is not none)
}

spec fn Recovery.is_stretch_as_set(self) -> Bool {
  @renewal.stretch == @policy.stretch_for(@subscriber.days_to_payday)
}

// This is why a saved retry is there for the last day. Neither it nor its resend goes any sooner.
spec fn Recovery.is_saved_retry_on_course(self) -> Bool {
  latest = @ledger.charges.last() else return true
  if not @is_saving_a_retry() or latest.card > 0 { return true }
  tries = tries_used(@ledger.charges) + if latest.outcome == :not_received { 1 } else { 0 }
  tries <= @policy.retries or has_one_day_left(@renewal, latest.day)
}

// This is why a renewal has to settle. No charge is held or times out after July 1, the first
// decline is heard by July 3, and each day after that uses up grace.
spec fn Recovery.is_on_course(self) -> Bool {
  is_sent = not @ledger.charges.is_empty() or @today() <= last_timeout
  is_answered = every charge in @ledger.charges {
    charge.told_on is not none or charge.day <= last_timeout
  }

  is_declined =
    @today() <= last_lookup or (@renewal.first_declined_on is some(day) and day <= last_lookup)
  is_sent
    and is_answered
    and is_declined
    and @today() <= last_lookup + 1 + @renewal.grace_spent.size
}

// This is why a notice gives just its days. None is overdue, and the grace that's left after one is
// what it promised, less what's been used since.
spec fn Recovery.is_notice_on_course(self) -> Bool {
  start = @renewal.first_declined_on else return @notice is none
  left = @renewal.grace_allowed - @renewal.grace_spent.size
  match @notice {
    none => @policy.notice_days == 0
      or left > @policy.notice_days
      or start == @today()
      or @renewal.standing() == :paid
    some(notice) if notice.sent_on == @today() => @renewal.standing() is :past_due(_)
      and schedule.grace_after(@renewal, @today()) == @days_of_notice()
    some(notice) => {
      used = @renewal.grace_spent.count(it => it > notice.sent_on)
      start <= notice.sent_on < @today() - used and left + used == @days_of_notice()
    }
  }
}

// No reminder or notice has gone out yet today.
spec fn Recovery.is_before_the_mail(self) -> Bool {
  (every day in @reminders { day < @today() })
    and not (@notice is some(notice) and notice.sent_on >= @today())
}

// A notice can always go on the day of the first decline. That's heard with the processor up, so a
// retry on the same day can't time out.
spec fn Recovery.can_tell_of_decline(self) -> Bool {
  if @renewal.first_declined_on != @today() { return true }
  not @renewal.outages.is_down(@today()) and @renewal.standing() is :past_due(_) | :paid
}

// A day may end only when there's nothing more that the console should do in it.
spec fn Recovery.is_done_for_today(self) -> Bool {
  (today, outages) = (@today(), @renewal.outages)
  match @renewal.standing() {
    :due => outages.is_down(today) and outages.is_down(today - 1)
    :unknown => today < last_lookup
    :past_due(_) if @renewal.is_last_day_of_grace(today) and not outages.is_down(today) =>
      not could_be_retried(@ledger.charges, @policy, today)
    else => true
  }
}
