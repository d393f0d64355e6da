import ../simulation/samples { sample_month }

test "each dot is in its day's column, sorted by where it stands today" {
  dots = lay_out(sample_month(), 3)
  expect path(dots, :paid) == "M9 329h0M57 329h0"
  expect path(dots, :closed_card) == "M29 329h0"
  expect path(dots, :recovered) == ""
  expect path(lay_out(sample_month(), 5), :recovered) == "M19 329h0M67 329h0"
  expect path(dots, :upcoming) == "M153 329h0"
  expect path(dots, :canceled) == ""
}

test "the pointer finds the dot that it's on, and none in empty space" {
  dots = lay_out(sample_month(), 3)
  expect nearest(dots, 21.0, 326.0)?.id == 1
  expect nearest(dots, 21.0, 100.0) is none
}
