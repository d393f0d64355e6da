// How figures are written on the page.
import ../world/subscriber { Usd }

// Rounds to the nearest dollar.
pub fn dollars(amount: Usd) -> Text {
  whole = (amount.units.abs() + 50) / 100
  sign = if amount.units < 0 and whole > 0 { "−" } else { "" }
  "{sign}${whole.with_commas()}"
}

// A change of under a dollar is given in cents, so that it doesn't look like none at all.
pub fn gain(amount: Usd) -> Text {
  if amount == 0.00 { return "$0" }
  (sign, size) = if amount > 0.00 { ("+", amount) } else { ("−", -amount) }
  if size < 1.00 { "{sign}${size}" } else { "{sign}{dollars(size)}" }
}

pub fn fewer_or_more(change: Int) -> Text {
  if change == 0 { return "No change" }
  "{change.abs().with_commas()} {if change < 0 { "fewer" } else { "more" }}"
}

pub fn percent(part: Int, whole: Int) -> Text {
  if whole == 0 { "0%" } else { "{(part * 200 + whole) / (whole * 2)}%" }
}

expect dollars(1234.50) == "$1,235" and dollars(-7.20) == "−$7" and dollars(-0.20) == "$0"
expect [gain(7.20), gain(-1.00), gain(0.30), gain(-0.99)] == ["+$7", "−$1", "+$0.30", "−$0.99"]
expect gain(0.00) == "$0"
expect [-1200, 0, 1].map(fewer_or_more) == ["1,200 fewer", "No change", "1 more"]
expect percent(2, 3) == "67%" and percent(0, 0) == "0%"
