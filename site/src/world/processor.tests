import ./subscriber { Luck }

const no_outages = Outages {}

fn with_luck(luck: Luck) -> Subscriber { Subscriber { id: 0, name: "Ada", renews_on: 10, luck } }

test "an account is short of funds until the money comes in" {
  ada = with_luck(Luck { trouble: :short_of_funds(3) })
  var ledger = Ledger {}
  expect ledger.charge(ada, 0, 12, no_outages) == :declined(:short_of_funds)
  expect ledger.charge(ada, 0, 13, no_outages) == :approved
}

test "a timeout can hide a charge that went through, and a blind retry takes the money again" {
  ada = with_luck(Luck { first_charge_times_out: true, timeouts_arrive: true })
  var ledger = Ledger {}
  expect ledger.charge(ada, 0, 10, no_outages) == none
  expect ledger.charge(ada, 0, 11, no_outages) == :approved
  expect ledger.charges.count(it => it.outcome == :approved) == 2
}

test "a lookup has no answer until the processor is up and has found the charge" {
  ada = with_luck(Luck { first_charge_times_out: true, lookup_days: 2 })
  outages = Outages.between(12, 13)
  var ledger = Ledger {}
  expect ledger.charge(ada, 0, 10, outages) == none
  for day in 11..=13 { expect ledger.look_up(ada, day, outages) == none }
  expect ledger.look_up(ada, 14, outages) == :not_received
  expect ledger.charges[0].told_on == 14
}

test "a charge can only get through an outage on its first day" {
  ada = with_luck(Luck { timeouts_arrive: true })
  var ledger = Ledger {}
  for day in 10..=11 {
    expect ledger.charge(ada, 0, day, Outages.between(10, 11)) == none
  }

  expect ledger.charges.map(it => it.outcome) == [Outcome.approved, Outcome.not_received]
}
