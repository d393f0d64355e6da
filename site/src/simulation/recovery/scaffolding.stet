// Facts that carry the proofs from one step to the next. None is a rule, and none of this runs.
part of recovery

// This is the day that's being run, or the day after the last.
spec fn Recovery.today(self) -> Day { @subscriber.renews_on + @stages.size }

// No day is run after the one on which the renewal settles.
spec fn Recovery.is_running(self, today: Day) -> Bool {
  today == @today() and @renewal.canceled_on is none and not is_paid_by(@ledger.charges, today - 1)
}

// This is why a renewal has to settle. No charge is held or times out after July 1, the first
// decline is heard by July 3, and each day after that uses up grace.
spec fn Recovery.is_on_course(self) -> Bool {
  is_sent = not @ledger.charges.is_empty() or @today() <= last_timeout
  is_answered = every charge in @ledger.charges {
    charge.told_on is not none or charge.day <= last_timeout
  }

  is_declined =
    @today() <= last_lookup or (@renewal.first_declined_on is some(day) and day <= last_lookup)
  is_sent
    and is_answered
    and is_declined
    and @today() <= last_lookup + 1 + @renewal.grace_spent.size
}

// This is why a notice gives just its days. None is overdue, and the grace that's left after one is
// what it promised, less what's been used since.
spec fn Recovery.is_notice_on_course(self) -> Bool {
  start = @renewal.first_declined_on else return @notice is none
  left = @renewal.grace_allowed - @renewal.grace_spent.size
  match @notice {
    none => @policy.notice_days == 0
      or left > @policy.notice_days
      or start == @today()
      or @renewal.standing() == :paid
    some(notice) if notice.sent_on == @today() => @renewal.standing() is :past_due(_)
      and schedule.grace_after(@renewal, @today()) == @days_of_notice()
    some(notice) => {
      used = @renewal.grace_spent.count(it => it > notice.sent_on)
      start <= notice.sent_on < @today() - used and left + used == @days_of_notice()
    }
  }
}

// No reminder or notice has gone out yet today.
spec fn Recovery.is_before_the_mail(self) -> Bool {
  (every day in @reminders { day < @today() })
    and not (@notice is some(notice) and notice.sent_on >= @today())
}

// A notice can always go on the day of the first decline. That's heard with the processor up, so a
// retry on the same day can't time out.
spec fn Recovery.can_tell_of_decline(self) -> Bool {
  if @renewal.first_declined_on != @today() { return true }
  not @renewal.outages.is_down(@today()) and @renewal.standing() is :past_due(_) | :paid
}

// A day may end only when there's nothing more that the console should do in it.
spec fn Recovery.is_done_for_today(self) -> Bool {
  (today, outages) = (@today(), @renewal.outages)
  match @renewal.standing() {
    :due => outages.is_down(today) and outages.is_down(today - 1)
    :unknown => today < last_lookup
    :past_due(_) if @renewal.is_last_day_of_grace(today) and not outages.is_down(today) =>
      not could_be_retried(@ledger.charges, @policy, today)
    else => true
  }
}
