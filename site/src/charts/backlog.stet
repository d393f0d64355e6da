// A stacked bar for each day, of the renewals that are still open at its end. A day is ten units
// wide, and a renewal is one unit high. The bars rise from zero, so their heights are negative.
import ../billing/calendar { Day }
import ../simulation/month { Month }
import ../simulation/recovery { last_day }
import ../simulation/stage { Stage, open_stages }
import ../simulation/tally { Tally }

pub const day_width = 10

pub type Backlog { days: List<Tally> }

pub fn Backlog.new(month: Month) -> Backlog {
  Backlog { days: List.filled_by(last_day(month.policy), i => Tally.of(month.recoveries, i + 1)) }
}

pub fn left_of(day: Day) -> Int { (day - 1) * day_width }

pub fn Backlog.width(self) -> Int { @days.size * day_width }

pub fn Backlog.peak(self) -> Int { @days.map(it => it.open_count()).max() else 0 }

pub fn Backlog.path(self, stage: Stage) -> Text {
  below = open_stages.filter(it => Int(it) < Int(stage))
  var text = ""
  for i, tally in @days {
    if tally.count(stage) == 0 { continue }
    base = below.sum(it => tally.count(it))
    text.add("M{left_of(i + 1) + day_width / 2} {-base}v{-tally.count(stage)}")
  }

  text
}
