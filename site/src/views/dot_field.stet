// The month at a glance, with a dot for every subscriber.
import ../billing/calendar { Day, date, days_in_month }
import ../charts/dots
import ../simulation/month { Month }
import ../simulation/stage { Stage }
import ../simulation/tally { Tally }
import ./stage_label { StageLabel }

pub view DotField(month: Month, today: Day) {
  live placed = dots.lay_out(month, today)

  <svg
    class="dots"
    viewBox="0 0 {dots.width} {dots.height}"
    role="img"
    aria-label="Each day's renewals, as they stand on {date(today)}"
  >
    for outage in month.outages.list() {
      <rect
        class="outage"
        x={dots.column_left(outage.first)}
        width={outage.days() * dots.column_width}
        height="100%"
        rx="6"
      />
    }
    if today <= days_in_month {
      <rect
        class="today"
        x={dots.column_left(today)}
        width={dots.column_width}
        height="100%"
        rx="6"
      />
    }
    for stage in Stage.all {
      <path class="stage-{stage.name}" d={dots.path(@placed, stage)}/>
    }
  </svg>
}

pub view Legend(tally: Tally) {
  <ul class="legend">
    for stage in Stage.all {
      <li><StageLabel stage={stage}/>" "<b>{tally.count(stage).with_commas()}</b></li>
    }
  </ul>
}
