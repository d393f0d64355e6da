import test_tabs { css, open_tab, wait }
import ./views/driver { date_shown, search }

with test_tabs

test "README.md's example runs as shown" {
  set_time_limit(120s)
  tab = open_tab("/")
  expect tab.is_visible("$79,842") and tab.is_visible("313 canceled, $3,237 in costs")
  tab.type("Final notice", "3")
  expect tab.is_visible("$81,857") and tab.is_visible("244 canceled, $3,262 in costs")

  tab.click("Inject outage")
  wait(1m)
  expect tab.texts(css(".outages li")) == ["Down June 11–17"] and date_shown(tab) == "July 10"
  expect tab.is_visible("$81,197") and tab.is_visible("208 canceled, $4,994 in costs")
  expect tab.texts(css(".harm-canceled_by_outage dd")) == ["0", "335"]

  search(tab, "Lucia Kim")
  tab.click("Lucia Kim")
  expect tab.texts(css(".past .when"))[3..] == ["June 9", "June 11", "June 19"]
  expect tab.texts(css(".past strong"))[3..]
    == ["Final notice sent", "Processor down through June 17", "Subscription canceled"]
  expect tab.is_visible("It names June 12 as the day of cancellation.")
  expect tab.is_visible("Grace is paused, with 2 days left.")
}

test "the page fits a phone, and keeps today's column in view" {
  tab = open_tab("/")
  tab.resize(390, 800)
  tab.type("Day shown", "28")
  wait(100ms)
  expect not tab.overflows_horizontally(css("html"))
  column = tab.bounding_box(css(".dots .today"))
  expect 0.0 < column.x and column.x + column.width < 390.0
}

test "in a short window, the sidebar sticks with its foot in view" {
  tab = open_tab("/")
  tab.resize(1400, 700)
  tab.click("Outage on June 15")
  tab.type("Final notice", "7")
  tab.click("Subscribers")
  tab.type("Rows per page", "100")
  tab.scroll_by(css("html"), 0.0, 3000.0)
  wait(1s)
  (sidebar, main) = (tab.bounding_box(css("aside")), tab.bounding_box(css("main")))
  expect main.y < sidebar.y < 0.0
  expect 600.0 < sidebar.y + sidebar.height <= 700.0
}

test "the page stands up to random use" {
  set_time_limit(120s)
  open_tab("/").run_random_steps(60)
}
