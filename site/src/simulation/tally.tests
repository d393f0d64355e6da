import ./samples { sample_month }

test "a tally counts each renewal where it stands on that day" {
  tally = Tally.of(sample_month().recoveries, 3)
  expect Stage.all.map(it => tally.count(it)) == [2, 0, 1, 0, 1, 1, 0, 0, 0, 1]
  expect (tally.due_count(), tally.failed_count(), tally.open_count()) == (5, 3, 3)
  expect tally.open_amount() == 120.00
}

test "by the end, all the money is either collected or lost" {
  tally = Tally.of(sample_month().recoveries, 40)
  expect tally.amount(:paid) == 120.00 and tally.amount(:recovered) == 41.00
  expect tally.amount(:canceled) == 79.00 and tally.open_count() == 0
}

test "each day has its own renewals, or none" {
  month = sample_month()
  expect [1, 2, 3, 4].map(day => Tally.of(month.renewing_on(day), 40).due_count()) == [3, 2, 0, 1]
}
