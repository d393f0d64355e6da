import test_tabs { css, open_blank_tab, open_tab, wait }
import ./billing/policy { Knob }
import ./views/driver { expect_board_on, inject }

with test_tabs

test "the policy and the outages outlast a reload" {
  tab = open_tab("/")
  tab.type("Grace period", "12")
  inject(tab, 3, 4)
  tab.reload()
  expect tab.value("Grace period") == "12"
  expect tab.texts(css(".outages li")) == ["Down June 3–4"]
}

test "two tabs keep each other's changes" {
  (first, second) = (open_tab("/"), open_tab("/"))
  first.click("Outage on June 3")
  second.click("Outage on June 9")
  first.type("Retries", "5")
  second.type("Reminders", "4")
  wait(100ms)
  for tab in [first, second] {
    expect tab.texts(css(".outages li")) == ["Down June 3", "Down June 9"]
    expect tab.value("Retries") == "5" and tab.value("Reminders") == "4"
  }
}

test "a saved policy that's out of range gives way to the starting one" {
  tab = open_blank_tab()
  tab.store(:local, "policy", `{"grace_days": 0}`)
  tab.visit("/")
  expect_board_on(tab, 18)
}

test "a reset can be undone" {
  tab = open_tab("/")
  tab.type("Grace period", "12")
  tab.click("Reset policy")
  tab.click("Undo")
  expect tab.value("Grace period") == "12"
}

test "undoing a reset keeps what another tab has changed since" {
  (first, second) = (open_tab("/"), open_tab("/"))
  first.type("Grace period", "12")
  first.click("Reset policy")
  second.type("Retries", "5")
  first.click("Undo")
  wait(100ms)
  expect second.value("Grace period") == "12" and second.value("Retries") == "5"
}

test "Undo brings back every setting but one that's been changed since, in either tab" {
  set_time_limit(120s)
  (first, second) = (open_tab("/"), open_tab("/"))
  editor = if each(true, false) { first } else { second }
  payday = "Wait for payday if funds are short"
  first.click(payday)
  for knob in Knob.all { first.type(knob.title, "4") }
  for changed in Knob.all {
    first.click("Reset policy")
    editor.type(changed.title, "5")
    first.click("Undo")
    wait(100ms)
    for tab in [first, second] {
      expect Knob.all.map(it => tab.value(it.title))
        == Knob.all.map(it => "{if it == changed { 5 } else { 4 }}")
      expect not tab.is_checked(payday)
    }

    first.type(changed.title, "4")
  }
}

test "Undo leaves the payday switch off if it's been turned off since" {
  tab = open_tab("/")
  tab.type("Grace period", "12")
  tab.click("Reset policy")
  tab.click("Wait for payday if funds are short")
  tab.click("Undo")
  expect not tab.is_checked("Wait for payday if funds are short")
  expect tab.value("Grace period") == "12"
}

test "the page fits a phone, and keeps today's column in view" {
  tab = open_tab("/")
  tab.resize(390, 800)
  tab.type("Day shown", "28")
  wait(100ms)
  expect not tab.overflows_horizontally(css("html"))
  column = tab.bounding_box(css(".dots .today"))
  expect 0.0 < column.x and column.x + column.width < 390.0
}

test "the page stands up to random use" {
  set_time_limit(120s)
  open_tab("/").run_random_steps(60)
}
