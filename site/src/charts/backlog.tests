import ../simulation/samples { sample_month }

test "each stage's bars stand on those of the stages before it" {
  chart = Backlog(sample_month())
  expect chart.peak() == 4 and chart.width() == 400
  expect chart.path(:short_of_funds) == "M5 0v-1M15 0v-1M25 0v-1M35 0v-1"
  expect chart.path(:expired_card) == "M25 -1v-1M35 -1v-1"
  expect chart.path(:unknown) == "M15 -2v-2"
}
