// Saving, resetting and Undo, which work alike for every knob and switch.
import test_tabs { BrowserTab, css, open_blank_tab, open_tab, wait }
import ../views/driver { expect_board_on, inject }

with test_tabs

// Every setting here differs from the starting policy's.
const tuned = Policy {
  retries: 1,
  waits_for_payday: false,
  funds_gap: 6,
  hold_gap: 4,
  reminders: 5,
  reminder_gap: 3,
  grace_days: 12,
  notice_days: 3,
  saves_last_retry: true,
  stretch_days: 7,
  retries_on_weekdays_only: true,
}

fn choose(tab: BrowserTab, chosen: Policy) {
  for knob in Knob.all { tab.type(knob.title, "{chosen.get(knob)}") }
  for switch in Switch.all {
    if tab.is_checked(switch.title) != chosen.is_on(switch) { tab.click(switch.title) }
  }
}

fn expect_controls_at(tab: BrowserTab, chosen: Policy) {
  for knob in Knob.all {
    expect tab.value(knob.title) == "{chosen.get(knob)}"
    expect tab.texts(css(".knob-{knob.name} b")) == [knob.describe(chosen.get(knob))]
  }

  for switch in Switch.all { expect tab.is_checked(switch.title) == chosen.is_on(switch) }
}

fn open_with_saved(text: Str?) -> BrowserTab {
  tab = open_blank_tab()
  tab.store(:local, "policy", text)
  tab.visit("/")
  tab
}

// Older versions of the page saved these, which have fewer settings.
const saved_without_last_call = `{"retries":2,"waits_for_payday":true,"funds_gap":2,"hold_gap":1,"reminders":2,"reminder_gap":2,"grace_days":14}`
const saved_without_weekdays = `{"retries":2,"waits_for_payday":true,"funds_gap":2,"hold_gap":1,"reminders":2,"reminder_gap":2,"grace_days":7,"notice_days":3,"saves_last_retry":false,"stretch_days":0}`

test "a setting that a saved policy lacks is off" {
  tab = open_with_saved(saved_without_last_call)
  expect_controls_at(tab, Policy { grace_days: 14 })
  expect tab.texts(css(".last-call b")) == ["Off", "Off"]
  expect not tab.is_checked("Save the last retry") and not tab.is_checked("Retry on weekdays only")
  expect_controls_at(open_with_saved(saved_without_weekdays), Policy { notice_days: 3 })
}

test "a saved policy that's out of range gives way to the starting one" {
  expect_board_on(open_with_saved(`{"grace_days": 0}`), 18)
}

test "every setting outlasts a reload, and is reset and undone, whatever was saved before" {
  set_time_limit(120s)
  saved: Str? = each(none, saved_without_last_call, saved_without_weekdays)
  tab = open_with_saved(saved)
  choose(tab, tuned)
  inject(tab, 3, 4)
  tab.reload()
  expect_controls_at(tab, tuned)
  expect tab.texts(css(".last-call b")) == ["3 days", "7 days"]
  expect tab.texts(css(".outages li")) == ["Down June 3–4"]
  tab.click("Reset policy")
  expect_controls_at(tab, Policy {})
  tab.click("Undo")
  expect_controls_at(tab, tuned)
}

test "two tabs keep each other's changes" {
  (first, second) = (open_tab("/"), open_tab("/"))
  first.click("Outage on June 3")
  second.click("Outage on June 9")
  first.type("Retries", "5")
  second.type("Reminders", "4")
  wait(100ms)
  for tab in [first, second] {
    expect tab.texts(css(".outages li")) == ["Down June 3", "Down June 9"]
    expect tab.value("Retries") == "5" and tab.value("Reminders") == "4"
  }
}

test "undoing a reset keeps what another tab has changed since" {
  (first, second) = (open_tab("/"), open_tab("/"))
  first.type("Grace period", "12")
  first.click("Reset policy")
  second.type("Retries", "5")
  first.click("Undo")
  wait(100ms)
  expect second.value("Grace period") == "12" and second.value("Retries") == "5"
}

test "Undo brings back every setting but one that's been changed since, in either tab" {
  set_time_limit(120s)
  (first, second) = (open_tab("/"), open_tab("/"))
  editor = if each(true, false) { first } else { second }
  payday = "Wait for payday if funds are short"
  first.click(payday)
  for knob in Knob.all { first.type(knob.title, "4") }
  for changed in Knob.all {
    first.click("Reset policy")
    editor.type(changed.title, "5")
    first.click("Undo")
    wait(100ms)
    for tab in [first, second] {
      expect Knob.all.map(it => tab.value(it.title))
        == Knob.all.map(it => "{if it == changed { 5 } else { 4 }}")
      expect not tab.is_checked(payday)
    }

    first.type(changed.title, "4")
  }
}

test "Undo leaves a switch as it is if it's been flipped since" {
  switch = each(Switch.all)
  earlier = Policy { grace_days: 12, notice_days: 3 }
  tab = open_tab("/")
  choose(tab, earlier)
  tab.click("Reset policy")
  tab.click(switch.title)
  tab.click("Undo")
  expect_controls_at(tab, earlier.switched(switch, not earlier.is_on(switch)))
}
