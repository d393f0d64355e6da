// The date, the buttons that move it, and a chart of open renewals that doubles as its slider.
import icons { Icon }
import ../billing/calendar { date }
import ../charts/backlog { Backlog, day_width, left_of }
import ../simulation/stage { open_stages }
import ../state/playback
import ../state/settings

pub view Transport() {
  live today = playback.today

  <header class="panel transport">
    <div class="controls">
      <h2 class="date">{date(@today)}</h2>
      <div class="buttons">
        <button
          class="icon"
          aria-label="Previous day"
          disabled={@today == 1}
          on.click={playback.go_to(@today - 1)}
        >
          <Icon name={icons.chevron_left}/>
        </button>
        <PlayButton/>
        <button
          class="icon"
          aria-label="Next day"
          disabled={@today == playback.last_day}
          on.click={playback.go_to(@today + 1)}
        >
          <Icon name={icons.chevron_right}/>
        </button>
      </div>
    </div>
    <Scrubber/>
  </header>
}

view PlayButton() {
  <button class="play" on.click={playback.play_or_pause()}>
    if playback.is_playing {
      <Icon name={icons.pause}/>"Pause"
    } else if playback.today == playback.last_day {
      <Icon name={icons.rotate_ccw}/>"Replay"
    } else {
      <Icon name={icons.play}/>"Play"
    }
  </button>
}

view Scrubber() {
  live chart = Backlog(settings.june)

  <div>
    <div class="scrubber" style.--days="{playback.last_day}">
      <BacklogChart chart={@chart}/>
      <input
        type="range"
        aria-label="Day shown"
        aria-valuetext={date(playback.today)}
        min="1"
        max={playback.last_day}
        value={playback.today}
        on.input={playback.go_to(value)}
      />
    </div>
    <p class="axis">
      <span>{date(1)}</span>
      <span>"In recovery each day, {@chart.peak().with_commas()} at most"</span>
      <span>{date(playback.last_day)}</span>
    </p>
  </div>
}

view BacklogChart(chart: Backlog) {
  live height = chart.peak() * 11 / 10 + 1

  <svg
    class="backlog"
    viewBox="0 {-@height} {chart.width()} {@height}"
    preserveAspectRatio="none"
    aria-hidden="true"
  >
    for outage in settings.june.outages.list() {
      <rect
        class="outage"
        x={left_of(outage.first)}
        y={-@height}
        width={outage.days() * day_width}
        height="100%"
      />
    }
    for stage in open_stages {
      <path class="stage-{stage.name}" d={chart.path(stage)}/>
    }
    <rect class="future" x={left_of(playback.today + 1)} y={-@height} width="100%" height="100%"/>
    <rect class="now" x={left_of(playback.today)} y={-@height} width={day_width} height="100%"/>
  </svg>
}
