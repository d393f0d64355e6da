// What each kind of failure is called.
import ../simulation/stage { Stage }

pub fn failure_name(failure: Stage) -> Text {
  match failure {
    :unknown => "Timeout"
    :held => "Outage"
    else => failure.title
  }
}
