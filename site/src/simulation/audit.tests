import ../billing/policy { Policy }
import ../world/population
import ./samples { sample_month, six_subscribers }

test "an outage is blamed only for cancellations that wouldn't have happened anyway" {
  audited = Audit(sample_month(Outages.between(4, 9)))
  blamed = audited.found_by(:careless, :canceled_by_outage, 40)

  // All but Ada are canceled, but Cleo would have been in any month.
  expect blamed.map(it => (Int(it.subscriber_id), it.day)) == [(1, 8), (3, 9), (4, 9), (5, 11)]
  expect audited.found_by(:careless, :canceled_by_outage, 8).size == 1
  expect audited.console.is_empty()
}

test "the console harms none of the page's subscribers, however awkward the outages" {
  extreme = Policy {
    retries: each(1, 6),
    waits_for_payday: each(true, false),
    reminders: 4,
    grace_days: each(1, 5, 21),
  }

  alternate_days = Outages { bits: 0x5555_5554 }
  outages = each(Outages.between(11, 17), Outages.between(2, 30), alternate_days)
  subscribers = population.generate(population.usual_seed)
  expect Audit(Month(subscribers, extreme, outages)).console == []
}

test "the console harms none of them under any last call, with or without weekend retries" {
  mix = Policy {
    notice_days: each(0, 3),
    saves_last_retry: each(true, false),
    stretch_days: each(0, 7),
    retries_on_weekdays_only: each(true, false),
  }

  outages = each(Outages.between(11, 17), Outages { bits: 0x5555_5554 })
  subscribers = population.generate(population.usual_seed)
  expect Audit(Month(subscribers, mix, outages)).console == []
}

test "the console's audit would notice someone who was lost in an outage" {
  month = sample_month(Outages.between(2, 2))

  // A day of grace in place of seven stands in for a fault. Ben would have paid, but Cleo wouldn't.
  cut_short = six_subscribers.map(it => follow(it, Policy { grace_days: 1 }, month.outages))
  expect audit_console(cut_short[1], month)
    == [Finding { subscriber_id: 1, harm: :canceled_by_outage, day: 3 }]
  expect cut_short[2].renewal.canceled_on == 3 and audit_console(cut_short[2], month) == []
}

test "the console's audit would notice grace that ran through an outage" {
  cleo_in_a_calm_month = sample_month().recoveries[2]
  expect audit_console(cleo_in_a_calm_month, sample_month(Outages.between(4, 9)))
    == [Finding { subscriber_id: 2, harm: :grace_lost, day: 4 }]
}

test "a finding counts against its own biller, from its own day" {
  ours = Finding { subscriber_id: 1, harm: :canceled_by_outage, day: 5 }
  theirs = Finding { ..ours, subscriber_id: 2 }
  audited = Audit { console: [ours], careless: [theirs] }
  expect audited.found_by(:console, :canceled_by_outage, 5) == [ours]
  expect audited.found_by(:careless, :canceled_by_outage, 5) == [theirs]
  expect audited.found_by(:console, :canceled_by_outage, 4) == []
  expect audited.found_by(:console, :grace_lost, 5) == []
}
