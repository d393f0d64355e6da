// The month at a glance, with a dot for every subscriber.
import ../billing/calendar { Day, date, days_in_month }
import ../charts/dots { Dot }
import ../simulation/month { Month }
import ../simulation/stage { Stage }
import ../simulation/tally { Tally }
import ./stage_label { StageLabel }

// `on.pick` is given the id of a subscriber whose dot was clicked.
pub view DotField(month: Month, today: Day, on.pick: Size) {
  var pointer: (F64, F64)? = none
  live placed = dots.lay_out(month, today)
  live hovered = if @pointer is some((x, y)) { dots.nearest(@placed, x, y) } else { none }

  fn pick(event: PointerEvent) {
    (x, y) = position_of(event)
    @pointer = none
    if dots.nearest(@placed, x, y) is some(dot) { on.pick(dot.id) }
  }

  // The dots are a shortcut for the pointer. The keyboard reaches the same timelines by the table.
  <div
    class="field"
    class.pointing={@hovered is not none}
    role="presentation"
    on.pointermove={@pointer = position_of(event)}
    on.pointerleave={@pointer = none}
    on.click={pick(event)}
  >
    <svg
      class="dots"
      viewBox="0 0 {dots.width} {dots.height}"
      role="img"
      aria-label="Each day's renewals, as they stand on {date(today)}"
    >
      for outage in month.outages.list() {
        <Band class="outage" first={outage.first} days={outage.days()}/>
      }
      if today <= days_in_month { <Band class="today" first={today} days={1}/> }
      for stage in Stage.all {
        <path class="stage-{stage.name}" d={dots.path(@placed, stage)}/>
      }
      if @hovered is some(dot) { <circle cx={dot.x} cy={dot.y} r="8"/> }
    </svg>
    if @hovered is some(dot) {
      <NameTag dot={dot} name={month.recoveries[dot.id].subscriber.name}/>
    }
  </div>
}

fn position_of(event: PointerEvent) -> (F64, F64) {
  scale = F64(dots.width) / event.width
  (event.x * scale, event.y * scale)
}

view Band(first: Day, days: Int, ...rect) {
  <rect x={dots.column_left(first)} width={days * dots.column_width} height="100%" rx="6" .../>
}

// The tag goes on whichever side of the dot has more room.
view NameTag(dot: Dot, name: Str) {
  <p
    class="name-tag"
    class.leftward={dot.x > dots.width / 2}
    class.upward={dot.y > dots.height / 2}
    style.left="{F64(dot.x * 100) / F64(dots.width)}%"
    style.top="{F64(dot.y * 100) / F64(dots.height)}%"
  >
    <b>{name}</b>
    <StageLabel stage={dot.stage}/>
  </p>
}

pub view Legend(tally: Tally) {
  <ul class="legend">
    for stage in Stage.all {
      <li><StageLabel stage={stage}/>" "<b>{tally.count(stage).with_commas()}</b></li>
    }
  </ul>
}
