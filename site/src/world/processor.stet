// The simulated payment processor. It has no safeguards of its own, and will take a subscriber's
// money as often as it's asked to.
import ../billing/calendar { Day }
import ../billing/outages { Outages }
import ../billing/renewal { Card, Outcome }
import ./subscriber { Subscriber }

// What really came of a charge. `told_on` is the day on which its sender found that out.
pub data Charge { day: Day, card: Card, outcome: Outcome, told_on: Day? }

// The processor's record of one subscriber's charges, oldest first.
pub data Ledger { charges: List<Charge> = [] }

// Returns none if the charge times out, whether or not it took the money.
pub fn Ledger.charge(
  edit self,
  subscriber: Subscriber,
  card: Card,
  today: Day,
  outages: Outages,
) -> Outcome? {
  luck = subscriber.luck
  times_out = outages.is_down(today) or (luck.first_charge_times_out and @charges.is_empty())

  // Only the charges that were on their way as an outage began can get through it.
  arrives = not times_out or (luck.timeouts_arrive and not outages.is_known_down(today))
  outcome = if arrives { ask_bank(subscriber, card, today) } else { :not_received }
  @charges.push(Charge { day: today, card, outcome, told_on: if times_out { none } else { today } })
  if times_out { none } else { outcome }
}

// Says what came of the latest charge, or returns none if the processor can't say yet.
pub fn Ledger.look_up(edit self, subscriber: Subscriber, today: Day, outages: Outages) -> Outcome? {
  if outages.is_down(today) or @charges.is_empty() { return none }
  edit charge = @charges[@charges.size - 1]
  if today < charge.day + subscriber.luck.lookup_days { return none }
  if charge.told_on is none { charge.told_on = today }
  charge.outcome
}

// Only the first card has any trouble. One that replaces it always works.
fn ask_bank(subscriber: Subscriber, card: Card, today: Day) -> Outcome {
  if card > 0 { return :approved }
  days_late = today - subscriber.renews_on
  match subscriber.luck.trouble {
    :short_of_funds(days) if days_late < days => :declined(:short_of_funds)
    :bank_hold(days) if days_late < days => :declined(:bank_hold)
    :expired_card(_) => :declined(:expired_card)
    :closed_card => :declined(:closed_card)
    :no_trouble | :short_of_funds(_) | :bank_hold(_) => :approved
  }
}
