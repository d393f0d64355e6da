fn answered(outcome: Outcome, outages: Outages = Outages {}) -> Renewal {
  var renewal = Renewal(3, outages)
  renewal.begin_charge(10)
  renewal.record_answer(10, outcome)
  renewal
}

test "only a charge that failed for now may be repeated" {
  expect answered(:not_received).may_charge()
  expect answered(:declined(:short_of_funds)).may_charge()
  expect answered(:declined(:bank_hold)).may_charge()
  expect not answered(:approved).may_charge()
}

test "a permanent decline rules out that card, but not the next" {
  var renewal = answered(:declined(each(Decline.expired_card, Decline.closed_card)))
  expect not renewal.may_charge()
  renewal.replace_card()
  expect renewal.may_charge()
}

test "an unknown outcome blocks even a new card, and uses no grace" {
  var renewal = answered(:declined(:bank_hold))
  renewal.begin_charge(11)
  renewal.replace_card()
  for day in 11..=60 { renewal.close_day(day) }
  expect renewal.standing() == :unknown and not renewal.may_charge()
  expect renewal.grace_left() == 3
}

test "grace starts the day after the decline, and skips an outage" {
  var renewal = answered(:declined(:closed_card), outages: Outages.between(12, 20))
  for day in 10..=30 { renewal.close_day(day) }
  expect renewal.grace_spent == [11, 21, 22]
  expect renewal.canceled_on == 22
}

test "a day that's closed twice, or out of order, counts once" {
  var renewal = answered(:declined(:closed_card))
  for day in [12, 12, 11, 9] { renewal.close_day(day) }
  expect renewal.grace_spent == [12]
}
