import random
import test_tabs { BrowserTab, css, open_blank_tab, open_tab, wait }
import ../billing/calendar { date }
import ../model { fates }
import ./driver { date_shown, expect_board_on }

with test_tabs

test "the slider and the arrows move through the month, and stop at its ends" {
  tab = open_tab("/")
  tab.type("Day shown", "2")
  tab.click("Previous day")
  expect date_shown(tab) == "June 1" and tab.is_disabled("Previous day")
  expect_board_on(tab, 1)
  tab.type("Day shown", "39")
  tab.click("Next day")
  expect date_shown(tab) == "July 10" and tab.is_disabled("Next day")
  expect_board_on(tab, 40)
}

test "the month plays, pauses, stops at its end and replays" {
  tab = open_tab("/")
  tab.click("Play")
  wait(1500ms)
  tab.click("Pause")
  wait(5s)
  expect date_shown(tab) == "June 20"
  tab.click("Play")
  wait(1m)
  expect date_shown(tab) == "July 10"
  tab.click("Replay")
  wait(900ms)
  expect date_shown(tab) == "June 2"
}

test "choosing a day stops the playback" {
  tab = open_tab("/")
  tab.click("Play")
  tab.type("Day shown", "5")
  wait(5s)
  expect date_shown(tab) == "June 5" and tab.is_visible("Play")
}

test "the chart of open renewals has the model's peak and total" {
  tab = open_tab("/")
  everyone = fates()
  open = List.filled_by(40, i => everyone.count(it => it.is_open_on(i + 1)))
  expect tab.is_visible("In recovery each day, {open.max() else 0} at most")

  var drawn = 0
  for layer in 1..=6 {
    path = tab.attribute(css(".backlog path:nth-of-type({layer})"), "d") else ""
    for bar in path.split('M') { drawn -= bar.cut('v').1?.to_int() else 0 }
  }

  expect drawn == open.sum()
  expect tab.attribute(css(".backlog .now"), "x") == "170"
}

test "a shorter grace period pulls the day back inside the run" {
  tab = open_tab("/")
  tab.type("Day shown", "40")
  tab.type("Grace period", "1")
  expect date_shown(tab) == "July 4" and tab.is_visible("Replay")
  tab.type("Grace period", "21")
  expect date_shown(tab) == "July 10" and tab.value("Day shown") == "40"
}

const chart = css(".scrubber")

fn open_phone(width: Int) -> BrowserTab {
  tab = open_blank_tab()
  tab.add_touch_screen()
  tab.resize(width, 800)
  tab.visit("/")
  tab
}

// Finds the middle of a day's bar, in pixels from the chart's left edge.
fn middle_of(tab: BrowserTab, day: Int) -> F64 {
  marker = tab.bounding_box(css(".backlog .now"))
  shown = tab.value("Day shown").to_int() else panic("there's no day")
  marker.x - tab.bounding_box(chart).x + marker.width * (F64(day - shown) + 0.5)
}

fn tap_bar(tab: BrowserTab, day: Int, y: F64 = 15.0) {
  tab.finger_down(chart, middle_of(tab, day), y)
  tab.finger_up()
}

fn click_bar(tab: BrowserTab, day: Int, y: F64 = 15.0) {
  tab.point_at(chart, middle_of(tab, day), y)
  tab.pointer_down()
  tab.pointer_up()
}

test "on the narrowest phone, a tap near either end of the chart shows that day" {
  tab = open_phone(320)
  tap_bar(tab, 3)
  expect date_shown(tab) == "June 3"
  tap_bar(tab, 38)
  expect date_shown(tab) == "July 8"
}

test "a click on the bar beside the day that's shown moves to it" {
  tab = open_tab("/")
  tab.resize(390, 800)
  tab.type("Day shown", "11")
  click_bar(tab, 12)
  expect date_shown(tab) == "June 12"
}

test "with the longest calendar, a tap near either end of the chart shows that day" {
  tab = open_phone(390)
  tab.type("Grace period", "21")
  tab.type("Stretch to payday", "7")
  tap_bar(tab, 3)
  expect date_shown(tab) == "June 3"
  tap_bar(tab, 59)
  expect date_shown(tab) == "July 29"
}

// Each has a width, a grace period and a stretch. The first has the thinnest bars and the second
// the widest, the page's layout changes at the next two, and the rest are drawn.
fn layouts() -> List<(Int, Int, Int)> {
  var rng = random.new(4)
  var all: List<(Int, Int, Int)> = [(320, 21, 7), (1920, 1, 0), (601, 21, 7), (1041, 21, 7)]
  for _ in 0..4 {
    all.push((rng.between(320, 1000), rng.between(1, 21), rng.between(0, 7)))
  }

  all
}

test "a press on a bar shows its day, at any width, for any calendar, and from any day" {
  set_time_limit(120s)
  is_touch = each(true, false)
  (width, grace, stretch) = each(layouts())
  tab = if is_touch { open_phone(width) } else { open_tab("/") }
  tab.resize(width, 800)
  tab.type("Grace period", "{grace}")
  tab.type("Stretch to payday", "{stretch}")

  // This lets the advice finish, which would otherwise slow every step.
  wait(1s)
  last = 33 + grace + stretch
  var rng = random.new(width), days: List<Int> = [1, 2, 1, last, last - 1, last]
  for _ in 0..3 {
    day = rng.between(3, last - 2)
    days.extend([day, day, day + 1, day - 1, day - 2])
  }

  // A short bar's middle is at the chart's foot, so the presses reach all four of its corners.
  height = tab.bounding_box(chart).height
  for i, day in days {
    y = [height - 1.5, height / 2.0, 1.5][i % 3]
    if is_touch { tap_bar(tab, day, y: y) } else { click_bar(tab, day, y: y) }
    expect date_shown(tab) == date(day)
  }
}

test "the chart can be dragged by a finger or the mouse, and then moved by the keys" {
  tab = open_phone(320)
  tab.finger_down(chart, middle_of(tab, 18), 15.0)
  tab.finger_move(chart, middle_of(tab, 30), 15.0)
  expect date_shown(tab) == "June 30"
  tab.finger_up()

  tab.point_at(chart, middle_of(tab, 30), 15.0)
  tab.pointer_down()
  tab.point_at(chart, middle_of(tab, 3), 15.0)
  expect date_shown(tab) == "June 3"
  tab.pointer_up()

  for (pressed, shown) in [("right", 4), ("left", 3), ("end", 40), ("home", 1)] {
    tab.press(pressed)
    expect date_shown(tab) == date(shown)
  }
}
