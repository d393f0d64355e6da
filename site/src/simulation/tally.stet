// Adds up a group of renewals as they stand at the end of a day.
import ../billing/calendar { Day }
import ../world/subscriber { Usd }
import ./recovery { Recovery }
import ./stage { Stage }

pub type Tally {
  counts: List<Int> = List.filled(Stage.all.size, 0),
  amounts: List<Usd> = List.filled(Stage.all.size, Usd.units(0)),
}
  claim @counts.size == Stage.all.size and @amounts.size == Stage.all.size

pub fn Tally.new() -> Tally { Tally {} }

pub fn Tally.of(recoveries: [Recovery], day: Day) -> Tally {
  claim every kind: Stage {
    result.count(kind) == recoveries.count(it => it.stage_on(day) == kind)
  }

  claim every kind: Stage {
    result.amount(kind).units == recoveries.sum(it => cents_at(it, kind, day))
  }

  var tally = Tally()
  for recovery in recoveries { tally.add(recovery, day) }
  tally
}

pub fn Tally.add(edit self, recovery: Recovery, day: Day) {
  claim every kind: Stage {
    @count(kind) == (old self).count(kind) + if recovery.stage_on(day) == kind { 1 } else { 0 }
  }

  claim every kind: Stage {
    @amount(kind).units == (old self).amount(kind).units + cents_at(recovery, kind, day)
  }

  index = Int(recovery.stage_on(day))
  @counts[index] += 1
  @amounts[index] += recovery.subscriber.plan.price
}

spec fn cents_at(recovery: Recovery, kind: Stage, day: Day) -> Int {
  if recovery.stage_on(day) == kind { recovery.subscriber.plan.price.units } else { 0 }
}

pub fn Tally.count(self, stage: Stage) -> Int { @counts[Int(stage)] }

pub fn Tally.amount(self, stage: Stage) -> Usd { @amounts[Int(stage)] }

pub fn Tally.due_count(self) -> Int { @counts.sum() - @count(:upcoming) }

// These are the renewals that aren't known to have been paid on their day, however they've ended.
pub fn Tally.failed_count(self) -> Int { @due_count() - @count(:paid) }

pub fn Tally.open_count(self) -> Int { stage.open_stages.sum(it => @count(it)) }

pub fn Tally.open_amount(self) -> Usd { stage.open_stages.sum(it => @amount(it)) }
