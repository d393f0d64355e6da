import test_tabs { BrowserTab, css, open_tab }
import ../billing/policy { Policy }
import ../model { Fate, fates }
import ./driver { inject }

with test_tabs

fn counts(tab: BrowserTab) -> List<Text> { tab.texts(css(".notice-counts dd")) }

fn cells_for(fate: Fate, today: Int) -> List<Text> {
  notice = fate.notice else panic("there's no notice")
  price = "${fate.subscriber.plan.price.units / 100}"
  [fate.subscriber.name, price, date(notice.day), date(notice.names), fate.stage_on(today).title]
}

test "the list is the model's, newest first, with ties in the subscribers' order" {
  tab = open_tab("/")
  tab.type("Final notice", "2")
  inject(tab, 12, 14)
  tab.click("Final notices")
  everyone = fates(Policy { notice_days: 2 }, [12, 13, 14])
  for today in [7, 13, 20, 40] {
    tab.type("Day shown", "{today}")
    sent = everyone.filter(it => it.notice is some(notice) and notice.day <= today)
    listed = sent.sorted_by(it => (-(it.notice?.day else 0), it.subscriber.id))
    expect tab.texts(css("tbody td")) == listed[..10].flat_map(it => cells_for(it, today))
    expect counts(tab) == [
      "{sent.size}",
      "{sent.count(it => it.is_recovered_by(today))}",
      "{sent.count(it => it.is_open_on(today))}",
      "{sent.count(it => it.is_canceled_by(today))}",
    ]
  }
}

test "a name opens that subscriber's timeline" {
  tab = open_tab("/")
  tab.type("Final notice", "3")
  tab.click("Final notices")
  name = tab.texts(css("tbody button"))[2]
  tab.click(name)
  expect tab.texts(css(".timeline h2")) == [name]
  expect tab.texts(css(".past strong")).last() == "Final notice sent"
}

test "the tab says how to turn notices on, and then that none has gone yet" {
  tab = open_tab("/")
  tab.type("Day shown", "1")
  tab.click("Final notices")
  expect tab.texts(css(".report p")) == [
    "Final notices are off. To turn them on, move the Final notice slider, under Last call in the policy.",
  ]

  tab.type("Final notice", "3")
  expect counts(tab) == ["0", "0", "0", "0"]
  expect tab.is_visible("No final notice has been sent by June 1.")
}
