import test_tabs { css, open_tab, wait }
import ../model { fates }
import ./driver { inject, search, standing_on }

with test_tabs

test "anyone can be found by name, and their timeline shows an outage pausing their grace" {
  // This person is declined by June 9, and never adds another card.
  found = fates().map(it => it.subscriber).first_where(it => {
    is_silent = it.luck.habit is none and not it.luck.first_charge_times_out
    it.renews_on <= 9 and it.luck.trouble == :closed_card and is_silent
  })

  who = found else panic("there's no such subscriber")
  due = who.renews_on
  tab = open_tab("/")
  tab.click("Subscribers")
  inject(tab, due + 3, due + 6)
  tab.type("Day shown", "{due + 7}")
  tab.type("Search", who.name)
  wait(1s)
  price = "${who.plan.price.units / 100}"
  expect tab.texts(css("tbody td"))
    == [who.name, "June {due}", price, "Closed card", "Closed card", "1", "4 days"]

  tab.click(who.name)
  expect tab.texts(css(".standing dd")) == ["Closed card", "1", "4 of 7"]
  counted = "grace grace outage outage outage outage grace grace grace grace grace"
  expect tab.texts(css(".days small")).join(" ") == counted
  expect tab.texts(css(".days .down small")) == ["outage", "outage", "outage", "outage"]
  expect tab.texts(css(".past p")).last() == "Grace is paused, with 5 days left."
  expect tab.texts(css(".later .when, .later strong"))
    == ["June {due + 11}", "Subscription canceled"]
  tab.click("Close")
  expect tab.count(css(".timeline")) == 0
}

test "opening a timeline stops the playback" {
  tab = open_tab("/")
  tab.click("Subscribers")
  tab.click("Play")
  tab.click(fates()[0].subscriber.name)
  wait(5s)
  expect tab.is_visible("On June 18")
}

test "what happens on the day that's shown is in the past, and not still to come" {
  tab = open_tab("/")
  tab.click("Subscribers")
  tab.type("Day shown", "1")
  tab.click(fates().filter(it => it.is_on_time_by(1))[0].subscriber.name)
  expect tab.texts(css(".past strong")) == ["The renewal went through"]
  expect tab.count(css(".later")) == 0
}

test "a timeline doesn't wait for a payday that comes after the end of grace" {
  tab = open_tab("/")
  tab.click("Subscribers")
  tab.click("Beatriz Horvat")
  expect tab.texts(css(".past p"))[0]
    == "The account is short of funds. Payday, expected on June 9, would be too late. "
      + "The next retry is brought forward to June 8, when grace ends."
}

test "a renewal that's due as an outage begins is blamed on it, until more is known" {
  tab = open_tab("/")
  tab.click("Outage on June 15")
  for (name, failure, status) in [
    ("Bruno Gupta", "Outage", "Recovered"),
    ("Ivan Cho", "Short of funds", "Short of funds"),
    ("Rafael Gupta", "–", "Paid on time"),
  ] {
    search(tab, name)
    expect standing_on(tab, 15) == ["Outage", "Outcome unknown"]
    expect standing_on(tab, 16) == [failure, status]
  }
}

test "the Failure filter and the sort by Failure go from Short of funds to Outage" {
  tab = open_tab("/")
  tab.click("Outage on June 15")
  tab.type("Day shown", "40")
  tab.click("Subscribers")
  tab.click("Filter by Failure")
  expect tab.texts(css(".records label:has([type=checkbox])")) == [
    "Short of funds 283",
    "Bank hold 143",
    "Expired card 163",
    "Closed card 76",
    "Timeout 36",
    "Outage 40",
  ]

  tab.press("escape")
  for first in [("Beatriz Horvat", "Short of funds"), ("Bruno Gupta", "Outage")] {
    tab.click("Failure")
    cells = tab.texts(css("tbody td"))
    expect cells[0] == first.0 and cells[3] == first.1
  }
}

test "a timeline colors a timeout, an outage and a stretch like the statuses that they go with" {
  tab = open_tab("/")
  tab.type("Grace period", "1")
  tab.type("Stretch to payday", "1")
  tab.click("Outage on June 4")
  search(tab, "Keiko Castillo")
  tab.click("Keiko Castillo")
  expect tab.texts(css(".past .stage-unknown strong")) == ["The renewal timed out"]
  expect tab.texts(css(".past .stage-held strong")) == ["Processor down through June 4"]
  expect tab.texts(css(".past .stage-short_of_funds strong")) == [
    "Checked the charge: it was declined",
    "Grace stretched to 2 days",
    "The payday retry was declined",
  ]
}

test "a timeline colors letters as Not due yet, and a new card as Paid on time" {
  tab = open_tab("/")
  tab.type("Final notice", "3")
  search(tab, "Quinn Farah")
  tab.click("Quinn Farah")
  expect tab.texts(css(".past .stage-upcoming strong"))
    == ["Reminder 1 sent", "Reminder 2 sent", "Final notice sent"]
  expect tab.texts(css(".past .stage-paid strong")) == ["New card on file"]
  expect tab.texts(css(".past .stage-recovered strong")) == ["The new card went through"]
}
