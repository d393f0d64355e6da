import test_tabs { BrowserTab, css, open_tab }
import ../model { Fate, fates }
import ./driver { inject }

with test_tabs

fn cells(tab: BrowserTab, row: Int, width: Int) -> List<Text> {
  tab.texts(css("tbody tr:has(button) td"))[row * width..(row + 1) * width]
}

fn outcome_cells(group: [Fate], day: Int) -> List<Text> {
  failed = group.count(it => not it.is_on_time_by(day))
  recovered = group.count(it => it.is_recovered_by(day))
  open = group.count(it => it.is_open_on(day))
  canceled = group.count(it => it.is_canceled_by(day))
  share = (100.0 * F64(recovered) / F64(failed)).round().to_fixed(0)
  ["{failed}", "{recovered}", "{open}", "{canceled}", "{share}%"]
}

fn first_names(group: [Fate]) -> List<Text> { group[..10].map(it => it.subscriber.name) }

test "a failure's row matches the model, and leads to its subscribers" {
  tab = open_tab("/")
  tab.type("Day shown", "40")
  closed = fates().filter(it => it.subscriber.luck.trouble == :closed_card)
  expected = outcome_cells(closed, 40)
  expect cells(tab, 3, 6)[1..] == expected
  expect cells(tab, 5, 6)[1..] == ["0", "0", "0", "0", "–"]
  bar = tab.attribute(css("tr:has(.stage-closed_card) .bar .stage-canceled"), "style") else ""
  expect bar.bytes.filter(it => it.is_digit()).utf8_lossy() == expected[3]

  tab.click("Closed card")
  expect tab.texts(css("tbody button")) == first_names(closed)
}

test "every failure's row matches the model after an outage" {
  tab = open_tab("/")
  inject(tab, 12, 14)
  tab.type("Day shown", "20")
  everyone = fates(down: [12, 13, 14])
  for row, failure in Failure.all {
    expect cells(tab, row, 6)[1..]
      == outcome_cells(everyone.filter(it => it.failure_by(20) == failure), 20)
  }
}

test "By failure describes a timeout, and sorts from Short of funds to Outage, or back" {
  tab = open_tab("/")
  expect tab.texts(css(".failure.stage-unknown small"))
    == ["Checked first, and resent only if it never arrived."]

  in_order: List<Text> = [
    "Short of funds", "Bank hold", "Expired card", "Closed card", "Timeout", "Outage",
  ]
  tab.click("Failure")
  expect tab.texts(css("tbody button")) == in_order
  tab.click("Failure")
  expect tab.texts(css("tbody button")) == in_order.reversed()
}

test "each failure has the color of the status that it begins with" {
  tab = open_tab("/")
  colors = ["short_of_funds", "bank_hold", "expired_card", "closed_card", "unknown", "held"]
  expect colors.flat_map(it => tab.texts(css(".failure.stage-{it} button")))
    == Failure.all.map(it => Text(it.title))
}

// Reads how many have failed under Outage, and how many under Timeout.
fn outages_and_timeouts_on(tab: BrowserTab, day: Int) -> (Text, Text) {
  tab.type("Day shown", "{day}")
  (cells(tab, 5, 6)[1], cells(tab, 4, 6)[1])
}

test "the failures of a one-day outage are under Outage, which leads to them" {
  tab = open_tab("/")
  tab.click("Outage on June 15")
  expect outages_and_timeouts_on(tab, 15) == ("105", "14")
  expect outages_and_timeouts_on(tab, 16) == ("59", "15")
  expect outages_and_timeouts_on(tab, 40) == ("40", "36")
  expect tab.texts(css(".failure.stage-held small"))
    == ["Held until the processor is back, or checked then if already sent. No grace is used."]
  tab.click("Outage")
  expect tab.is_visible("1–10 of 40")
}

test "the failures of a long outage's first day are under Outage with the rest" {
  tab = open_tab("/")
  expect outages_and_timeouts_on(tab, 40) == ("0", "37")
  inject(tab, 11, 17)
  expect outages_and_timeouts_on(tab, 40) == ("565", "32")
}

test "each day so far has a row, newest first, which leads to its subscribers" {
  tab = open_tab("/")
  tab.type("Day shown", "10")
  tab.click("Day by day")
  expect tab.count(css("tbody button")) == 10
  everyone = fates()
  for day in 1..=10 {
    due = everyone.filter(it => it.subscriber.renews_on == day)
    expect cells(tab, 10 - day, 7) == ["June {day}", "{due.size}"] + outcome_cells(due, 10)
  }

  tab.click("June 3")
  expect tab.texts(css("tbody button"))
    == first_names(everyone.filter(it => it.subscriber.renews_on == 3))
}
