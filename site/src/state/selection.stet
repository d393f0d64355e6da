// Whose timeline is open.
import ./playback

pub var subscriber_id: Size? = none

// Time stops, so that the timeline holds still while it's read.
pub fn open(id: Size) {
  playback.go_to(playback.today)
  @subscriber_id = id
}

pub fn close() { @subscriber_id = none }
