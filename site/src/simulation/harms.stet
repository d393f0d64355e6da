// Looks through the records of one renewal for harm to the subscriber. It reads the charges from
// the processor's ledger, and not from what the biller believes about them.
import ../billing/calendar { Day }
import ../billing/outages { Outages }
import ../world/processor { Charge }

pub table Harm       | title: Str             | needs_outage: Bool {
  charged_twice      | "Charged twice"        | false
  retried_blind      | "Retried unchecked"    | false
  dead_card_retried  | "Dead card retried"    | false
  grace_lost         | "Grace lost to outage" | true
  canceled_by_outage | "Canceled by outage"   | true
}

pub data Records {
  charges: [Charge],
  grace_spent: [Day],
  canceled_on: Day? = none,
  is_kept_without_outage: Bool = false,
}

// Returns the first day on which this harm was done.
pub fn Records.find(self, harm: Harm, outages: Outages) -> Day? {
  match harm {
    :charged_twice => @find_pair(both_took_money)
    :retried_blind => @find_pair(is_blind_retry)
    :dead_card_retried => @find_pair(retries_dead_card)
    :grace_lost => @grace_spent.first_where(day => outages.is_down(day))
    :canceled_by_outage => if @is_kept_without_outage { @canceled_on } else { none }
  }
}

fn Records.find_pair(self, is_harmful: fn(Charge, Charge) -> Bool) -> Day? {
  for i, later in @charges {
    if @charges[..i].any(earlier => is_harmful(earlier, later)) { return later.day }
  }

  none
}

fn both_took_money(earlier: Charge, later: Charge) -> Bool {
  earlier.outcome == :approved and later.outcome == :approved
}

fn is_blind_retry(earlier: Charge, later: Charge) -> Bool {
  not (earlier.told_on is some(day) and day <= later.day)
}

fn retries_dead_card(earlier: Charge, later: Charge) -> Bool {
  earlier.outcome.is_permanent_decline() and earlier.card == later.card
}
