// A payment dates from the day on which its charge was sent, whenever the console hears of it. The
// figures here are the owner's, for the starting policy.
import test_tabs { BrowserTab, css, open_tab }
import ./simulation/forecast { Forecast }
import ./simulation/samples { recovery_of, week_down }
import ./views/driver { inject, search, standing_on }
import ./world/subscriber { Usd }

with test_tabs

fn cost_of(name: Str, down: [Int] = []) -> Usd {
  Forecast.of([recovery_of(name, down: down)]).costs
}

// Reads how many of a day's renewals there are, and how many are failed, recovered and open.
fn day_row(tab: BrowserTab, due: Str) -> List<Text> {
  cells = tab.texts(css("tbody td"))
  at = cells.find(due) else panic("there's no such row")
  cells[at + 1..at + 5]
}

test "a charge that took the money on its due day is paid on time, once that's known" {
  tab = open_tab("/")
  search(tab, "Tariq Weber")
  for day in [1, 2] {
    expect standing_on(tab, day) == ["Timeout", "Outcome unknown"]
  }

  for day in [3, 40] { expect standing_on(tab, day) == ["–", "Paid on time"] }
}

test "a charge that took the money on its due day costs only its fee" {
  expect cost_of("Tariq Weber") == 0.30
}

test "a timeline keeps the days of doubt, and says when the money was taken" {
  tab = open_tab("/")
  search(tab, "Tariq Weber")
  tab.click("Tariq Weber")
  expect tab.texts(css(".days b")) == ["1", "2", "3"]
  expect tab.texts(css(".past strong")) == [
    "The renewal timed out",
    "Checked the charge: still unknown",
    "Checked the charge: it went through",
  ]

  expect tab.texts(css(".days .stage-paid b")) == ["3"]
  expect tab.texts(css(".past .stage-paid:last-child p"))
    == ["The money was taken on June 1, so the charge isn't sent again."]
}

test "a charge that never arrived and was resent is recovered" {
  tab = open_tab("/")
  search(tab, "Freya Quiroga")
  expect standing_on(tab, 2) == ["Timeout", "Recovered"]
  expect cost_of("Freya Quiroga") == 1.18
}

test "with no outage, the policy is credited only with those who were late" {
  tab = open_tab("/")
  tab.type("Day shown", "40")
  expect tab.texts(css(".figures .count")) == ["2,503", "0", "390", "313"]
  expect tab.is_visible("$10,904, 55% of failures")
  expect tab.texts(css("tr:has(.stage-unknown) td"))[1..3] == ["37", "37"]
  expect tab.texts(css(".earnings p"))[1..] == ["$79,842", "313 canceled, $3,237 in costs"]
  tab.click("Timeout")
  expect tab.is_visible("1–10 of 37")
}

test "those who paid as an outage began stop being failures when it ends" {
  tab = open_tab("/")
  inject(tab, 11, 17)
  tab.click("Day by day")
  tab.type("Day shown", "17")
  expect day_row(tab, "June 11") == ["126", "126", "0", "126"]
  tab.type("Day shown", "18")
  expect day_row(tab, "June 11") == ["126", "63", "47", "16"]
  search(tab, "Lars Dang")
  expect standing_on(tab, 17) == ["Outage", "Outcome unknown"]
  expect standing_on(tab, 18) == ["–", "Paid on time"]
}

test "a retry that took the money as an outage began ends the days past due" {
  tab = open_tab("/")
  inject(tab, 11, 17)
  search(tab, "Rosa Zhang")
  for day in [11, 17] { expect standing_on(tab, day)[1] == "Outcome unknown" }
  expect standing_on(tab, 18)[1] == "Recovered"
  expect recovery_of("Rosa Zhang", down: week_down).days_late() == 3
  expect cost_of("Rosa Zhang", week_down) == 2.74
  tab.click("Rosa Zhang")
  expect tab.texts(css(".past .stage-recovered:last-child p"))
    == ["The money was taken on June 11, so the charge isn't sent again."]
}

test "a renewal that an outage held is recovered, and is past due until it's sent" {
  hugo = recovery_of("Hugo Ibrahim", down: week_down)
  expect [12, 18, 19, 20].map(day => hugo.stage_on(day).title)
    == ["Held by outage", "Outcome unknown", "Outcome unknown", "Recovered"]
  expect hugo.days_late() == 6 and cost_of("Hugo Ibrahim", week_down) == 9.78
}

test "after an outage, the policy is credited only with those who were late" {
  tab = open_tab("/")
  inject(tab, 11, 17)
  tab.type("Day shown", "40")
  expect tab.texts(css(".figures .count")) == ["1,971", "0", "976", "259"]
  expect tab.is_visible("$27,745, 79% of failures")
  expect tab.texts(css(".earnings p"))[1..] == ["$79,805", "259 canceled, $4,982 in costs"]
}
