// What a failed renewal is blamed on.
import ../billing/renewal { Decline }

// The tables list and sort these in this order.
pub table Failure | title: Str {
  short_of_funds  | "Short of funds"
  bank_hold       | "Bank hold"
  expired_card    | "Expired card"
  closed_card     | "Closed card"
  timeout         | "Timeout"
  outage          | "Outage"
}

pub table failure_for(decline: Decline) -> Failure {
  :short_of_funds => :short_of_funds
  :bank_hold      => :bank_hold
  :expired_card   => :expired_card
  :closed_card    => :closed_card
}
