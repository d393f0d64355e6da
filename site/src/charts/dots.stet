// Lays out a dot for each subscriber, in a column for the day on which they renew.
import ../billing/calendar { Day, days_in_month }
import ../simulation/month { Month }
import ../simulation/stage { Stage }
import ../world/population { max_renewals_per_day }

const dots_per_row = 4
const pitch = 10
const margin = 4

pub const column_width = dots_per_row * pitch + 2 * margin
pub const width = days_in_month * column_width
pub const height = max_renewals_per_day.ceil_div(dots_per_row) * pitch + 2 * margin

pub data Dot { id: Size, stage: Stage, x: Int, y: Int }

pub fn column_left(day: Day) -> Int { (day - 1) * column_width }

// Each column is sorted by stage, so that it also reads as a stacked bar.
pub fn lay_out(month: Month, today: Day) -> List<Dot> {
  // Each dot has the color of its own subscriber's stage.
  claim every dot in result {
    any it in month.recoveries {
      it.subscriber.id == dot.id and it.stage_on(today) == dot.stage
    }
  }

  var dots = List<Dot>()
  for day in 1..=days_in_month {
    column = month.renewing_on(day).map(it => (it.subscriber.id, it.stage_on(today)))
    for place, (id, stage) in column.sorted_by(it => Int(it.1)) {
      x = column_left(day) + margin + place % dots_per_row * pitch + pitch / 2
      y = height - margin - place / dots_per_row * pitch - pitch / 2
      dots.push(Dot { id, stage, x, y })
    }
  }

  dots
}

// One SVG path draws all of a stage's dots, as lines of no length with round ends.
pub fn path(dots: [Dot], stage: Stage) -> Text {
  var text = ""
  for dot in dots {
    if dot.stage == stage { text.add("M{dot.x} {dot.y}h0") }
  }

  text
}

pub fn nearest(dots: [Dot], x: F64, y: F64) -> Dot? {
  dot = try dots.min_by(it => it.distance_to(x, y))
  if dot.distance_to(x, y) <= F64(pitch) { dot } else { none }
}

fn Dot.distance_to(self, x: F64, y: F64) -> F64 { (F64(@x) - x).hypot(F64(@y) - y) }
