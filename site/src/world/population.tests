test "a seed always gives the same people" {
  expect generate(1) == generate(1)
  expect generate(1) != generate(2)
}

test "there are thousands of subscribers, each with a name of their own" {
  subscribers = generate(1)
  expect subscribers.size > 3000
  expect Set.of(subscribers.map(it => it.name)).size == subscribers.size
  for position, subscriber in subscribers { expect subscriber.id == position }
}

test "every day of June has renewals" {
  subscribers = generate(1)
  for day in 1..=30 {
    expect 90 <= subscribers.count(it => it.renews_on == day) <= max_renewals_per_day
  }
}
