import ../model { fate_of }
import ./samples { hard_cases, sample_month }

test "the forecast takes fees, reminders and late days off what's collected" {
  forecast = Forecast.of(sample_month().recoveries)
  expect forecast.collected == 161.00 and forecast.canceled_count == 1

  // There are 8 charges, and 5 reminders, since Eve pays on the day that her second is due.
  // Ben is 4 days late, Cleo 7 and Eve 3. Dev paid on his day, though it was heard of later.
  expect forecast.costs.units == 8 * 30 + 5 * 20 + 4 * 58 + 7 * 158 + 3 * 24
  expect forecast.net() == 143.50
}

test "each renewal costs what the model says, in hard cases" (seed: u16) {
  for case in hard_cases(seed) {
    expect Forecast.of([case.follow()]).costs.units
      == fate_of(case.who, case.policy, case.down).cost_in_cents()
  }
}
