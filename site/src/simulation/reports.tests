import ./samples { sample_month }

test "a row gives away nothing that the console has yet to learn" {
  month = sample_month()
  eve = [1, 2, 3, 4, 5].map(day => subscriber_rows(month, day)[4])
  expect eve.map(it => it.failure?.name else "")
    == ["", "unknown", "expired_card", "expired_card", "expired_card"]
  expect eve.map(it => it.attempts) == [0, 1, 1, 1, 2]
  expect eve.map(it => it.grace_left else -1) == [-1, -1, 7, 6, -1]
}

test "a timeout that hid a decline moves to that decline's row" {
  expect failure_rows(sample_month(), 2).map(it => it.outcomes.failed) == [1, 0, 0, 1, 2, 0]
  expect failure_rows(sample_month(), 3).map(it => it.outcomes.failed) == [1, 0, 1, 1, 1, 0]
}
