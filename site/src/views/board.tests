import test_tabs { css, open_tab }
import ../model { fates }
import ./driver { expect_board_on }

with test_tabs

test "the page opens in the middle of the month, with figures and dots that match the model" {
  expect_board_on(open_tab("/"), 18)
}

test "pointing at a dot names its subscriber, and a click opens their timeline" {
  tab = open_tab("/")
  first_paid = fates().first_where(it => it.subscriber.renews_on == 2 and it.is_on_time_by(18))
  name = first_paid?.subscriber.name else panic("nobody paid on June 2")

  // This is the bottom left dot of the second column.
  tab.point_at(css(".dots"), 57.0, 329.0)
  expect tab.texts(css(".name-tag > *")) == [name, "Paid on time"]
  tab.pointer_down()
  tab.pointer_up()
  expect tab.texts(css(".timeline h2")) == [name]
  expect tab.texts(css(".past strong")) == ["The renewal went through"]
  tab.press("escape")
  expect tab.count(css(".timeline")) == 0
}
