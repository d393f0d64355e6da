// Looks through the records of one renewal for a broken rule. It trusts nothing that the biller
// believes, and reads the charges from the processor's ledger.
import ../billing/calendar { Day }
import ../billing/outages { Outages }
import ../world/processor { Charge }

pub type Harm = charged_twice | retried_blind | dead_card_retried | grace_lost

pub data Records { charges: [Charge], grace_spent: [Day] }

// Returns the first day on which this harm was done.
pub fn Records.find(self, harm: Harm, outages: Outages) -> Day? {
  if harm == :grace_lost { return @grace_spent.first_where(day => outages.is_down(day)) }
  for i, later in @charges {
    if @charges[..i].any(earlier => does_harm(earlier, later, harm)) { return later.day }
  }

  none
}

fn does_harm(earlier: Charge, later: Charge, harm: Harm) -> Bool {
  match harm {
    :charged_twice => earlier.outcome == :approved and later.outcome == :approved
    :retried_blind => not (earlier.told_on is some(day) and day <= later.day)
    :dead_card_retried => earlier.outcome.is_permanent_decline() and earlier.card == later.card
    :grace_lost => false
  }
}
