import test_tabs { css, open_tab, wait }

with test_tabs

test "the page fits a phone, and keeps today's column in view" {
  tab = open_tab("/")
  tab.resize(390, 800)
  tab.type("Day shown", "28")
  wait(100ms)
  expect not tab.overflows_horizontally(css("html"))
  column = tab.bounding_box(css(".dots .today"))
  expect 0.0 < column.x and column.x + column.width < 390.0
}

test "in a short window, the sidebar sticks with its foot in view" {
  tab = open_tab("/")
  tab.resize(1400, 700)
  tab.click("Outage on June 15")
  tab.type("Final notice", "7")
  tab.click("Subscribers")
  tab.type("Rows per page", "100")
  tab.scroll_by(css("html"), 0.0, 3000.0)
  wait(1s)
  (sidebar, main) = (tab.bounding_box(css("aside")), tab.bounding_box(css("main")))
  expect main.y < sidebar.y < 0.0
  expect 600.0 < sidebar.y + sidebar.height <= 700.0
}

test "the page stands up to random use" {
  set_time_limit(120s)
  open_tab("/").run_random_steps(60)
}
