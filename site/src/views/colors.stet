// style.css has a color for each stage, and other things borrow those. These name the classes.
import ../simulation/failure { Failure }

pub table failure_color(failure: Failure) -> Literal {
  :short_of_funds => "stage-short_of_funds"
  :bank_hold      => "stage-bank_hold"
  :expired_card   => "stage-expired_card"
  :closed_card    => "stage-closed_card"
  :timeout        => "stage-unknown"
  :outage         => "stage-held"
}
