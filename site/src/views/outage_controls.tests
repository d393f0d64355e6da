import test_tabs { BrowserTab, css, open_tab, wait }
import ../model { fates }
import ./driver { date_shown, dot_count, expect_board_on, inject }

with test_tabs

test "the panel says that no outage is on until one is injected, and again once it's removed" {
  tab = open_tab("/")
  expect tab.is_visible("No outage is on") and tab.count(css(".outages li")) == 0
  tab.click("Inject outage")
  expect tab.texts(css(".outages li")) == ["Down June 11–17"]
  expect not tab.is_visible("No outage is on")
  tab.click("Remove the outage of June 11–17")
  expect tab.is_visible("No outage is on")
  tab.click("Outage on June 30")
  expect not tab.is_visible("No outage is on")
}

test "the slider's days are only what the button would inject" {
  tab = open_tab("/")
  expect tab.texts(css(".outage-form output")) == ["Would inject June 11–17, 7 days"]
  tab.type("Last day down", "11")
  expect tab.texts(css(".outage-form output")) == ["Would inject June 11, 1 day"]
  expect tab.is_visible("No outage is on")
}

test "an injected outage plays from the day before, holds renewals and cancels nobody" {
  tab = open_tab("/")
  everyone = fates()
  inject(tab, 12, 16)
  expect date_shown(tab) == "June 11" and tab.is_visible("Processor up")
  expect_board_on(tab, 11)
  wait(3300ms)
  expect date_shown(tab) == "June 16" and tab.is_visible("Processor down, grace paused")
  expect dot_count(tab, "canceled") == everyone.count(it => it.is_canceled_by(11))
  expect dot_count(tab, "recovered") == everyone.count(it => it.is_recovered_by(11))
  expect dot_count(tab, "unknown") >= everyone.count(it => it.subscriber.renews_on == 12)
  expect dot_count(tab, "held") >= everyone.count(it => 13 <= it.subscriber.renews_on <= 16)
  wait(600ms)
  expect dot_count(tab, "held") == 0
}

test "the figures and dots match the model during and after outages" {
  tab = open_tab("/")
  inject(tab, 12, 16)
  tab.click("Outage on June 18")
  for day in [12, 16, 17, 19, 40] {
    tab.type("Day shown", "{day}")
    expect_board_on(tab, day, down: [12, 13, 14, 15, 16, 18])
  }
}

test "an outage is shaded over its own days in both charts" {
  tab = open_tab("/")
  inject(tab, 3, 4)
  expect tab.attribute(css(".dots .outage"), "x") == "96"
  expect tab.attribute(css(".dots .outage"), "width") == "96"
  expect tab.attribute(css(".backlog .outage"), "x") == "20"
  expect tab.attribute(css(".backlog .outage"), "width") == "20"
}

test "outages can overlap, be split and be removed, which restores the month" {
  tab = open_tab("/")
  inject(tab, 1, 4)
  inject(tab, 1, 4)
  inject(tab, 3, 6)
  tab.click("Outage on June 5")
  expect tab.texts(css(".outages li")) == ["Down June 1–4", "Down June 6"]
  tab.click("Remove the outage of June 6")
  tab.click("Remove the outage of June 1–4")
  tab.type("Day shown", "9")
  expect_board_on(tab, 9)
}

const longer_to_pay = "The outage gave people longer to pay."

fn changes(tab: BrowserTab) -> List<Text> { tab.texts(css(".outage-effect dd")) }

test "an outage that raises the net revenue says why, whatever day is shown" {
  tab = open_tab("/")
  tab.click("Outage on June 5")
  tab.click("Outage on June 7")
  expect tab.is_visible("$80,048")
  expect tab.texts(css(".outage-effect dt")) == ["Net revenue", "Costs", "Canceled"]
  for day in [1, 6, 40] {
    tab.type("Day shown", "{day}")
    expect changes(tab) == ["+$206", "+$157", "12 fewer"] and tab.is_visible(longer_to_pay)
  }
}

test "the comparison follows the policy, and shows only while an outage is on" {
  tab = open_tab("/")
  expect tab.count(css(".outage-effect")) == 0
  inject(tab, 11, 17)
  expect changes(tab) == ["−$36", "+$1,744", "54 fewer"]
  tab.type("Final notice", "3")
  tab.click("Save the last retry")
  tab.type("Stretch to payday", "7")
  expect changes(tab) == ["−$1,447", "+$1,688", "13 fewer"] and tab.is_visible(longer_to_pay)
  tab.click("Remove the outage of June 11–17")
  expect tab.count(css(".outage-effect")) == 0
}

test "an outage that spares nobody isn't said to give longer to pay, and no slider moves" {
  tab = open_tab("/")
  tab.click("Outage on June 1")
  expect tab.is_visible(longer_to_pay)
  top = tab.bounding_box("Grace period").y
  tab.type("Grace period", "21")
  expect changes(tab) == ["−$46", "+$46", "No change"] and not tab.is_visible(longer_to_pay)
  expect tab.bounding_box("Grace period").y == top
}
