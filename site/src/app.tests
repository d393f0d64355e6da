import test_tabs { BrowserTab, css, open_tab }
import ./model { fates, worth }

with test_tabs

fn dot_count(tab: BrowserTab, stage: Str) -> Int {
  path = tab.attribute(css(".dots .stage-{stage}"), "d") else panic("there's no such path")
  path.bytes.count(it => it == 'M')
}

fn expect_board_on(tab: BrowserTab, day: Int) {
  everyone = fates()
  due = everyone.filter(it => it.subscriber.renews_on <= day)
  on_time = due.count(it => not it.is_late())
  open = due.filter(it => it.is_open_on(day))
  recovered = due.filter(it => it.is_recovered_by(day))
  canceled = due.filter(it => it.is_canceled_by(day))
  share = (100.0 * F64(recovered.size) / F64(due.size - on_time)).to_fixed(0)

  expect tab.texts(css(".figures dd")) == [
    on_time.with_commas(),
    "of {due.size.with_commas()} due so far",
    "{open.size}",
    "{worth(open)} at risk",
    "{recovered.size}",
    "{worth(recovered)}, {share}% of failures",
    "{canceled.size}",
    "{worth(canceled)} lost",
  ]
  expect dot_count(tab, "paid") == on_time
  expect dot_count(tab, "recovered") == recovered.size
  expect dot_count(tab, "canceled") == canceled.size
  expect dot_count(tab, "upcoming") == everyone.size - due.size
  expect tab.texts(css(".legend li")).has("Bank hold {dot_count(tab, "bank_hold")}")
}

test "the page opens in the middle of the month, with figures and dots that match the model" {
  expect_board_on(open_tab("/"), 18)
}
