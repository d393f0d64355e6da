// Six subscribers whose months are easy to work out by hand. Under the usual policy, with no
// outage:
//
//   Ada   $12, June 1   pays on time.
//   Ben   $29, June 1   is short of funds, and is recovered on payday, June 5.
//   Cleo  $79, June 1   has a closed card, and is canceled on June 8.
//   Dev   $29, June 2   times out, and is found on June 3 to have paid.
//   Eve   $12, June 2   times out, is found on June 3 to have an expired card, and pays on June 5.
//   Finn  $79, June 4   pays on time.
import ../billing/outages { Outages }
import ../billing/policy { Policy }
import ../world/subscriber { Luck, Subscriber }
import ./month { Month }

const short = Luck { trouble: :short_of_funds(4) }
const closed = Luck { trouble: :closed_card }
const unheard = Luck { first_charge_times_out: true, timeouts_arrive: true }
const expired = Luck { ..unheard, trouble: :expired_card(true) }

pub const six_subscribers: List<Subscriber> = [
  Subscriber { id: 0, name: "Ada", plan: :solo, renews_on: 1 },
  Subscriber { id: 1, name: "Ben", plan: :plus, renews_on: 1, days_to_payday: 4, luck: short },
  Subscriber { id: 2, name: "Cleo", plan: :team, renews_on: 1, luck: closed },
  Subscriber { id: 3, name: "Dev", plan: :plus, renews_on: 2, luck: unheard },
  Subscriber { id: 4, name: "Eve", plan: :solo, renews_on: 2, luck: expired },
  Subscriber { id: 5, name: "Finn", plan: :team, renews_on: 4 },
]

pub fn sample_month(outages: Outages = Outages {}) -> Month {
  Month(six_subscribers, Policy {}, outages)
}
