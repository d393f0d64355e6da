import ../billing/policy { Policy }
import ../world/population
import ./samples { sample_month }

test "an outage is blamed only for cancellations that wouldn't have happened anyway" {
  compared = Comparison(sample_month(Outages.between(4, 9)))
  blamed = found_by(compared.careless, :canceled_by_outage, 40)

  // All but Ada are canceled, but Cleo would have been in any month.
  expect blamed.map(it => (Int(it.subscriber_id), it.day)) == [(1, 8), (3, 9), (4, 9), (5, 11)]
  expect found_by(compared.careless, :canceled_by_outage, 8).size == 1
  expect compared.console.is_empty()
}

test "the console harms none of the page's subscribers, however awkward the outages" {
  extreme = Policy {
    retries: each(1, 6),
    waits_for_payday: each(true, false),
    reminders: 4,
    grace_days: each(1, 5, 21),
  }

  alternate_days = Outages { bits: 0x5555_5554 }
  outages = each(Outages.between(11, 17), Outages.between(2, 30), alternate_days)
  subscribers = population.generate(population.usual_seed)
  expect Comparison(Month(subscribers, extreme, outages)).console == []
}
