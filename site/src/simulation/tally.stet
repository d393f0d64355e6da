// Adds up a group of renewals as they stand at the end of a day.
import ../billing/calendar { Day }
import ../world/subscriber { Usd }
import ./recovery { Recovery }
import ./stage { Stage }

pub type Tally {
  counts: List<Int> = List.filled(Stage.all.size, 0),
  amounts: List<Usd> = List.filled(Stage.all.size, Usd.units(0)),
}

pub fn Tally.new() -> Tally { Tally {} }

pub fn Tally.of(recoveries: [Recovery], day: Day) -> Tally {
  var tally = Tally()
  for recovery in recoveries { tally.add(recovery, day) }
  tally
}

pub fn Tally.add(edit self, recovery: Recovery, day: Day) {
  index = Int(recovery.stage_on(day))
  @counts[index] += 1
  @amounts[index] += recovery.subscriber.plan.price
}

pub fn Tally.count(self, stage: Stage) -> Int { @counts[Int(stage)] }

pub fn Tally.amount(self, stage: Stage) -> Usd { @amounts[Int(stage)] }

pub fn Tally.due_count(self) -> Int { @counts.sum() - @count(:upcoming) }

// These are the renewals that weren't paid on their day, whatever has become of them since.
pub fn Tally.failed_count(self) -> Int { @due_count() - @count(:paid) }

pub fn Tally.open_count(self) -> Int { stage.open_stages.sum(it => @count(it)) }

pub fn Tally.open_amount(self) -> Usd { stage.open_stages.sum(it => @amount(it)) }
