import test_tabs { BrowserTab, css, open_tab, wait }
import ./billing/policy { Policy }
import ./model { fates, worth }

with test_tabs

fn dot_count(tab: BrowserTab, stage: Str) -> Int {
  path = tab.attribute(css(".dots .stage-{stage}"), "d") else panic("there's no such path")
  path.bytes.count(it => it == 'M')
}

fn expect_board_on(tab: BrowserTab, day: Int, chosen: Policy = Policy {}) {
  everyone = fates(chosen)
  due = everyone.filter(it => it.subscriber.renews_on <= day)
  on_time = due.count(it => not it.is_late())
  open = due.filter(it => it.is_open_on(day))
  recovered = due.filter(it => it.is_recovered_by(day))
  canceled = due.filter(it => it.is_canceled_by(day))
  share = (100.0 * F64(recovered.size) / F64(due.size - on_time)).to_fixed(0)

  expect tab.texts(css(".figures dd")) == [
    on_time.with_commas(),
    "of {due.size.with_commas()} due so far",
    "{open.size}",
    "{worth(open)} at risk",
    "{recovered.size}",
    "{worth(recovered)}, {share}% of failures",
    "{canceled.size}",
    "{worth(canceled)} lost",
  ]
  expect dot_count(tab, "paid") == on_time
  expect dot_count(tab, "recovered") == recovered.size
  expect dot_count(tab, "canceled") == canceled.size
  expect dot_count(tab, "upcoming") == everyone.size - due.size
  expect tab.texts(css(".legend li")).has("Bank hold {dot_count(tab, "bank_hold")}")
}

test "the page opens in the middle of the month, with figures and dots that match the model" {
  expect_board_on(open_tab("/"), 18)
}

fn date_shown(tab: BrowserTab) -> Text { tab.texts(css(".transport .date")).join("") }

test "the slider and the arrows move through the month, and stop at its ends" {
  tab = open_tab("/")
  tab.type("Day shown", "2")
  tab.click("Previous day")
  expect date_shown(tab) == "June 1" and tab.is_disabled("Previous day")
  expect_board_on(tab, 1)
  tab.type("Day shown", "39")
  tab.click("Next day")
  expect date_shown(tab) == "July 10" and tab.is_disabled("Next day")
  expect_board_on(tab, 40)
}

test "the month plays, pauses, stops at its end and replays" {
  tab = open_tab("/")
  tab.click("Play")
  wait(1500ms)
  tab.click("Pause")
  wait(5s)
  expect date_shown(tab) == "June 20"
  tab.click("Play")
  wait(1m)
  expect date_shown(tab) == "July 10"
  tab.click("Replay")
  wait(900ms)
  expect date_shown(tab) == "June 2"
}

test "choosing a day stops the playback" {
  tab = open_tab("/")
  tab.click("Play")
  tab.type("Day shown", "5")
  wait(5s)
  expect date_shown(tab) == "June 5" and tab.is_visible("Play")
}

test "the chart of open renewals has the model's peak and total" {
  tab = open_tab("/")
  everyone = fates()
  open = List.filled_by(40, i => everyone.count(it => it.is_open_on(i + 1)))
  expect tab.is_visible("In recovery each day, {open.max() else 0} at most")

  var drawn = 0
  for layer in 1..=6 {
    path = tab.attribute(css(".backlog path:nth-of-type({layer})"), "d") else ""
    for bar in path.split('M') { drawn -= bar.cut('v').1?.to_int() else 0 }
  }

  expect drawn == open.sum()
  expect tab.attribute(css(".backlog .now"), "x") == "170"
}

fn inject(tab: BrowserTab, first: Int, last: Int) {
  tab.type("First day down", "1")
  tab.type("Last day down", "{last}")
  tab.type("First day down", "{first}")
  tab.click("Inject outage")
}

test "an injected outage plays from the day before, holds renewals and cancels nobody" {
  tab = open_tab("/")
  everyone = fates()
  inject(tab, 12, 16)
  expect date_shown(tab) == "June 11" and tab.is_visible("Processor up")
  expect_board_on(tab, 11)
  wait(3300ms)
  expect date_shown(tab) == "June 16" and tab.is_visible("Processor down, grace paused")
  expect dot_count(tab, "canceled") == everyone.count(it => it.is_canceled_by(11))
  expect dot_count(tab, "recovered") == everyone.count(it => it.is_recovered_by(11))
  expect dot_count(tab, "unknown") >= everyone.count(it => it.subscriber.renews_on == 12)
  expect dot_count(tab, "held") >= everyone.count(it => 13 <= it.subscriber.renews_on <= 16)
  wait(600ms)
  expect dot_count(tab, "held") == 0
}

test "an outage is shaded over its own days in both charts" {
  tab = open_tab("/")
  inject(tab, 3, 4)
  expect tab.attribute(css(".dots .outage"), "x") == "96"
  expect tab.attribute(css(".dots .outage"), "width") == "96"
  expect tab.attribute(css(".backlog .outage"), "x") == "20"
  expect tab.attribute(css(".backlog .outage"), "width") == "20"
}

test "outages can overlap, be split and be removed, which restores the month" {
  tab = open_tab("/")
  inject(tab, 1, 4)
  inject(tab, 1, 4)
  inject(tab, 3, 6)
  tab.click("Outage on June 5")
  expect tab.texts(css(".outages li")) == ["Down June 1–4", "Down June 6"]
  tab.click("Remove the outage of June 6")
  tab.click("Remove the outage of June 1–4")
  tab.type("Day shown", "9")
  expect_board_on(tab, 9)
}

fn number_in(text: Str) -> Int {
  text.bytes.filter(it => it.is_digit()).utf8_lossy().to_int() else panic("there's no number")
}

fn net_revenue(tab: BrowserTab) -> Int { number_in(tab.texts(css(".earnings strong"))[0]) }

test "each control changes its own part of the policy, and Reset puts them all back" {
  tab = open_tab("/")
  tab.type("Grace period", "12")
  tab.type("Retries", "1")
  tab.type("Retry funds every", "6")
  tab.type("Retry holds every", "4")
  tab.type("Reminders", "5")
  tab.type("Remind every", "3")
  tab.click("Wait for payday if funds are short")
  expect tab.texts(css(".knob b")) == ["12 days", "1", "6 days", "4 days", "5", "3 days"]
  timing = Policy { retries: 1, funds_gap: 6, hold_gap: 4, waits_for_payday: false }
  expect_board_on(tab, 18, Policy { ..timing, grace_days: 12, reminders: 5, reminder_gap: 3 })
  tab.click("Reset policy")
  expect tab.value("Grace period") == "7" and tab.is_disabled("Reset policy")
  expect_board_on(tab, 18)
}

test "the forecast matches the model, and is compared with the starting policy" {
  tab = open_tab("/")
  at_start = net_revenue(tab)
  tab.type("Retries", "0")
  tab.type("Reminders", "0")
  tab.type("Grace period", "1")

  // Under this policy, the only second charge is for one that never arrived.
  everyone = fates(Policy { retries: 0, reminders: 0, grace_days: 1 })
  var collected = 0, costs = 0
  for fate in everyone {
    (luck, price) = (fate.subscriber.luck, fate.subscriber.plan.price.units)
    if fate.is_paid { collected += price }
    costs += if luck.first_charge_times_out and not luck.timeouts_arrive { 60 } else { 30 }
    costs += price / 50 * (fate.ends_on - fate.subscriber.renews_on)
  }

  canceled = everyone.count(it => not it.is_paid)
  expect net_revenue(tab) == (collected - costs + 50) / 100
  expect tab.is_visible("{canceled} canceled, ${((costs + 50) / 100).with_commas()} in costs")

  // Each of the three figures is rounded by itself, so they can be a dollar apart.
  loss = number_in(tab.texts(css(".earnings .badge.danger"))[0])
  expect (at_start - net_revenue(tab) - loss).abs() <= 1
}

test "a shorter grace period pulls the day back inside the run" {
  tab = open_tab("/")
  tab.type("Day shown", "40")
  tab.type("Grace period", "1")
  expect date_shown(tab) == "July 4" and tab.is_visible("Replay")
  tab.type("Grace period", "21")
  expect date_shown(tab) == "July 10" and tab.value("Day shown") == "40"
}

test "a suggestion earns what it promised, and can't be taken while it's out of date" {
  tab = open_tab("/")
  wait(1s)
  at_start = net_revenue(tab)
  offer = css(".knob-grace_days .suggestion")
  words = tab.texts(offer)[0]
  (setting, some(promise)) = words.cut(':') else panic("there's no promise")
  bar = css(".knob-grace_days .gains span:nth-child({number_in(setting)}):has(.up)")
  expect tab.attribute(bar, "data-tip") == "{number_in(setting)} days:{promise}"

  tab.click(offer)
  expect tab.value("Grace period") == "{number_in(setting)}"
  expect (net_revenue(tab) - at_start - number_in(promise)).abs() <= 1
  expect tab.is_disabled(css(".knob-reminders .suggestion"))
  wait(1s)
  expect tab.count(offer) == 0 and tab.count(css(".knob-grace_days .up")) == 0
  expect tab.is_enabled(css(".knob-reminders .suggestion"))
}

test "pointing at a dot names its subscriber, and a click opens their timeline" {
  tab = open_tab("/")
  first_paid = fates().first_where(it => it.subscriber.renews_on == 2 and not it.is_late())
  name = first_paid?.subscriber.name else panic("nobody paid on June 2")

  // This is the bottom left dot of the second column.
  tab.point_at(css(".dots"), 57.0, 329.0)
  expect tab.texts(css(".name-tag > *")) == [name, "Paid on time"]
  tab.pointer_down()
  tab.pointer_up()
  expect tab.texts(css(".timeline h2")) == [name]
  expect tab.texts(css(".past strong")) == ["The renewal went through"]
  tab.press("escape")
  expect tab.count(css(".timeline")) == 0
}

fn harmed(tab: BrowserTab, harm: Str) -> List<Text> { tab.texts(css(".harm-{harm} dd")) }

test "the safeguards count the harm that a careless biller has done so far" {
  tab = open_tab("/")
  expect tab.is_visible("Inject an outage to see.")
  tab.type("Retries", "1")
  tab.type("Reminders", "0")

  // These are the people whose one careless retry has come by June 18.
  retried = fates().filter(it => it.subscriber.renews_on <= 16).map(it => it.subscriber.luck)
  blind = retried.filter(it => it.first_charge_times_out)
  twice = blind.count(it => it.timeouts_arrive and it.trouble == :no_trouble)
  arrived = retried.filter(it => it.timeouts_arrive or not it.first_charge_times_out)
  dead = arrived.count(it => it.trouble is :closed_card | :expired_card(false))
  expect harmed(tab, "charged_twice") == ["0", "{twice}"]
  expect harmed(tab, "retried_blind") == ["0", "{blind.size}"]
  expect harmed(tab, "dead_card_retried") == ["0", "{dead}"]
  expect harmed(tab, "grace_lost") == ["0", "0"]
}

test "a month-long outage cancels nobody here, and every good card under a careless biller" {
  tab = open_tab("/")
  tab.type("Retries", "0")
  tab.type("Reminders", "0")
  tab.type("Grace period", "1")
  inject(tab, 1, 30)
  tab.type("Day shown", "30")

  lapsed = fates().filter(it => it.subscriber.renews_on <= 29).map(it => it.subscriber.luck)
  blameless = lapsed.count(it => it.trouble == :no_trouble and not it.first_charge_times_out)
  expect harmed(tab, "grace_lost") == ["0", lapsed.size.with_commas()]
  expect harmed(tab, "canceled_by_outage") == ["0", blameless.with_commas()]

  tab.click(css(".harm-canceled_by_outage button"))
  expect tab.texts(css(".past strong"))
    == ["The renewal timed out", "Processor down through June 30"]
  expect tab.texts(css(".spared li"))
    == ["June 2: Grace lost to outage", "June 2: Canceled by outage"]
}
