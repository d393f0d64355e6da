test "outages that touch become one, and a restored day splits them" {
  var outages = Outages.between(3, 5)
  outages.set_all(Outage { first: 6, last: 8 }, true)
  expect outages.list().map(it => it.dates()) == ["June 3–8"]
  outages.set(7, false)
  expect outages.list().map(it => it.dates()) == ["June 3–6", "June 8"]
}

test "an outage can fill June, and ends with it" {
  outages = Outages.between(1, 30)
  expect outages.list() == [Outage { first: 1, last: 30 }]
  expect not outages.is_down(0) and not outages.is_down(31)
}

test "any day of June is an outage, and a stray bit isn't" {
  day = each(1..=30)
  expect not Outages.between(day, day).is_empty()
  expect Outages {}.is_empty() and Outages { bits: 0x8000_0001 }.is_empty()
}

test "the console learns of an outage on its second day" {
  outages = Outages.between(3, 5)
  expect [2, 3, 4, 5, 6].filter(day => outages.is_known_down(day)) == [4, 5]
}

test "working days leave out the outage and today" {
  expect Outages.between(3, 5).working_days_since(2, 8) == 3
  expect Outages {}.working_days_since(8, 8) == 0
}

test "the outages that are listed are just the unbroken runs of days down" (outages: Outages) {
  runs = outages.list()
  expect outages.is_empty() == runs.is_empty()
  for day in 0..=40 {
    expect runs.count(it => it.first <= day <= it.last) == if outages.is_down(day) { 1 } else { 0 }
  }

  expect not runs.any(it => outages.is_down(it.first - 1) or outages.is_down(it.last + 1))
}
