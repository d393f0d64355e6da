// Where a renewal stands at the end of a day, in the billing team's words.
import ../billing/renewal { Standing }

// The charts stack these from the bottom up, in this order.
pub table Stage  | title: Str        | is_open: Bool {
  paid           | "Paid on time"    | false
  recovered      | "Recovered"       | false
  short_of_funds | "Short of funds"  | true
  bank_hold      | "Bank hold"       | true
  expired_card   | "Expired card"    | true
  closed_card    | "Closed card"     | true
  unknown        | "Outcome unknown" | true
  held           | "Held by outage"  | true
  canceled       | "Canceled"        | false
  upcoming       | "Not due yet"     | false
}

pub const open_stages = Stage.all.filter(it => it.is_open)

// A renewal that's still due when the day ends can only be waiting for the processor.
pub table stage_for(standing: Standing, is_late: Bool) -> Stage {
  :paid                      | false => :paid
  :paid                      | true  => :recovered
  :past_due(:short_of_funds) | _     => :short_of_funds
  :past_due(:bank_hold)      | _     => :bank_hold
  :past_due(:expired_card)   | _     => :expired_card
  :past_due(:closed_card)    | _     => :closed_card
  :unknown                   | _     => :unknown
  :due                       | _     => :held
  :canceled                  | _     => :canceled
}
