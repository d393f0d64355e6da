// Which day the page shows. The whole month is worked out in advance, so time can run either way.
import ../billing/calendar { Day }
import ../simulation/recovery
import ./settings

const opening_day = 18
const time_per_day = 600ms

var chosen_day: Day = opening_day
pub var is_playing = false

pub live last_day = recovery.last_day(settings.june.policy)

// A shorter grace period or stretch can end the run before the day that was chosen.
pub live today = min(@chosen_day, @last_day)

pub fn go_to(day: Day) {
  @is_playing = false
  @chosen_day = day.clamp(1, @last_day)
}

pub fn play_from(day: Day) {
  go_to(day)
  @is_playing = true
}

pub fn play_or_pause() {
  if @is_playing {
    @is_playing = false
  } else {
    play_from(if @today == @last_day { 1 } else { @today })
  }
}

task advance {
  run while @is_playing
  restart on @chosen_day

  if @today < @last_day {
    await sleep(time_per_day)
    @chosen_day += 1
  } else {
    @is_playing = false
  }
}
