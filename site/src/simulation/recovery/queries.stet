// What the page asks about a renewal that's been followed to its end.
part of recovery

pub fn Recovery.stage_on(self, day: Day) -> Stage {
  claim if @is_finished() { bears_out(self, result, day) }

  if day < @subscriber.renews_on { return :upcoming }
  @stages[min(day - @subscriber.renews_on, @stages.size - 1)]
}

// This is the day on which the ending is known, which can be after the money was taken.
pub fn Recovery.settled_on(self) -> Day { @subscriber.renews_on + @stages.size - 1 }

// Counts the days past due, which end when the money is taken or the subscription is canceled.
pub fn Recovery.days_late(self) -> Int {
  spec end = @subscriber.renews_on + result
  claim if @is_finished() {
    was_taken_on(@ledger.charges, end) or @renewal.canceled_on == end
  }

  (@renewal.paid_on() else @settled_on()) - @subscriber.renews_on
}

pub fn Recovery.attempts_by(self, day: Day) -> Int { @renewal.attempts.count(it => it.day <= day) }

// This is their whole grace as it's known on that day, since it's only stretched by a decline.
pub fn Recovery.grace_days_on(self, day: Day) -> Int {
  if @grace_left_on(day) is none { @policy.grace_days } else { @renewal.grace_allowed }
}

// Returns none until there's been a decline, since that's what starts the grace period.
pub fn Recovery.grace_left_on(self, day: Day) -> Int? {
  if day < (try @renewal.first_declined_on) { return none }
  @renewal.grace_allowed - @renewal.grace_spent.count(it => it <= day)
}
