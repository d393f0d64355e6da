// Steps and checks that the page tests share.
import test_tabs { BrowserTab, css, wait }
import ../billing/policy { Policy }
import ../model { fates, worth }
import ../simulation/stage { Stage }

pub fn dot_count(tab: BrowserTab, stage: Str) -> Int {
  path = tab.attribute(css(".dots .stage-{stage}"), "d") else panic("there's no such path")
  path.bytes.count(it => it == 'M')
}

pub fn expect_board_on(tab: BrowserTab, day: Int, chosen: Policy = Policy {}, down: [Int] = []) {
  everyone = fates(chosen, down)
  due = everyone.filter(it => it.subscriber.renews_on <= day)
  on_time = due.count(it => it.is_on_time_by(day))
  open = due.filter(it => it.is_open_on(day))
  recovered = due.filter(it => it.is_recovered_by(day))
  canceled = due.filter(it => it.is_canceled_by(day))
  share = (100.0 * F64(recovered.size) / F64(due.size - on_time)).to_fixed(0)

  expect tab.texts(css(".figures dd")) == [
    on_time.with_commas(),
    "of {due.size.with_commas()} due so far",
    open.size.with_commas(),
    "{worth(open)} at risk",
    recovered.size.with_commas(),
    "{worth(recovered)}, {share}% of failures",
    canceled.size.with_commas(),
    "{worth(canceled)} lost",
  ]

  counts = Stage.all.map(kind => everyone.count(it => it.stage_on(day) == kind))
  expect Stage.all.map(it => dot_count(tab, it.name)) == counts
  expect tab.texts(css(".legend b")) == counts.map(it => it.with_commas())
}

// Safeguards has five harms, and the console's count comes first in each.
pub fn expect_no_harm(tab: BrowserTab) {
  expect tab.texts(css(".harms dl div:first-child dd")) == ["0", "0", "0", "0", "0"]
}

pub fn date_shown(tab: BrowserTab) -> Text { tab.texts(css(".transport .date")).join("") }

pub fn inject(tab: BrowserTab, first: Int, last: Int) {
  tab.type("First day down", "1")
  tab.type("Last day down", "{last}")
  tab.type("First day down", "{first}")
  tab.click("Inject outage")
}

pub fn search(tab: BrowserTab, name: Str) {
  tab.click("Subscribers")
  tab.type("Search", name)
  wait(1s)
}

// Reads the failure and the status of the subscriber who was searched for.
pub fn standing_on(tab: BrowserTab, day: Int) -> List<Text> {
  tab.type("Day shown", "{day}")
  tab.texts(css("tbody td"))[3..5]
}
