import test_tabs { BrowserTab, css, open_tab, wait }
import ../model { fates }
import ./driver { expect_board_on, inject }

with test_tabs

fn number_in(text: Str) -> Int {
  text.bytes.filter(it => it.is_digit()).utf8_lossy().to_int() else panic("there's no number")
}

fn net_revenue(tab: BrowserTab) -> Int { number_in(tab.texts(css(".earnings strong"))[0]) }

test "the controls come in order, with those that aim at the end of grace under Last call" {
  tab = open_tab("/")
  last_call: List<Text> = ["Final notice", "Save the last retry", "Stretch to payday"]
  others: List<Text> = [
    "Grace period",
    "Retries",
    "Wait for payday if funds are short",
    "Retry funds every",
    "Retry holds every",
    "Retry on weekdays only",
    "Reminders",
    "Remind every",
  ]

  expect tab.texts(css(".policy label")) == others + last_call
  expect tab.count(css(".policy label")) == Knob.all.size + Switch.all.size
  expect tab.texts(css(".last-call h3")) == ["Last call"]
  expect tab.texts(css(".last-call label")) == last_call
}

test "each control changes its own part of the policy, and Reset puts them all back" {
  tab = open_tab("/")
  tab.type("Grace period", "12")
  tab.type("Retries", "1")
  tab.type("Retry funds every", "6")
  tab.type("Retry holds every", "4")
  tab.type("Reminders", "5")
  tab.type("Remind every", "3")
  tab.click("Wait for payday if funds are short")
  expect tab.texts(css(".knob b"))
    == ["12 days", "1", "6 days", "4 days", "5", "3 days", "Off", "Off"]
  timing = Policy { retries: 1, funds_gap: 6, hold_gap: 4, waits_for_payday: false }
  expect_board_on(tab, 18, Policy { ..timing, grace_days: 12, reminders: 5, reminder_gap: 3 })
  tab.click("Reset policy")
  expect tab.value("Grace period") == "7" and tab.is_disabled("Reset policy")
  expect_board_on(tab, 18)
}

test "the starting policy earns $79,842 and cancels 313, whatever the advice tries" {
  tab = open_tab("/")
  expect tab.is_visible("$79,842") and tab.is_visible("313 canceled, $3,237 in costs")
  wait(1s)
  expect tab.is_visible("$79,842") and tab.is_visible("313 canceled, $3,237 in costs")
}

test "the forecast matches the model, and is compared with the starting policy" {
  tab = open_tab("/")
  at_start = net_revenue(tab)
  tab.type("Retries", "0")
  tab.type("Reminders", "0")
  tab.type("Grace period", "1")

  // Under this policy, the only second charge is for one that never arrived.
  everyone = fates(Policy { retries: 0, reminders: 0, grace_days: 1 })
  var collected = 0, costs = 0
  for fate in everyone {
    (luck, price) = (fate.subscriber.luck, fate.subscriber.plan.price.units)
    if fate.is_paid { collected += price }
    costs += if luck.first_charge_times_out and not luck.timeouts_arrive { 60 } else { 30 }
    costs += price / 50 * fate.days_late()
  }

  canceled = everyone.count(it => not it.is_paid)
  expect net_revenue(tab) == (collected - costs + 50) / 100
  expect tab.is_visible("{canceled} canceled, ${((costs + 50) / 100).with_commas()} in costs")

  // Each of the three figures is rounded by itself, so they can be a dollar apart.
  loss = number_in(tab.texts(css(".earnings .badge.danger"))[0])
  expect (at_start - net_revenue(tab) - loss).abs() <= 1
}

test "an outage is in both the forecast and the one that it's compared with" {
  tab = open_tab("/")
  inject(tab, 12, 14)
  tab.type("Retries", "0")
  at_start = fates(down: [12, 13, 14]).sum(it => it.net_cents())
  now = fates(Policy { retries: 0 }, [12, 13, 14]).sum(it => it.net_cents())
  expect net_revenue(tab) == (now + 50) / 100
  expect number_in(tab.texts(css(".earnings .badge.danger"))[0]) == (at_start - now + 50) / 100
}

test "a suggestion earns what it promised, and can't be taken while it's out of date" {
  tab = open_tab("/")
  wait(1s)
  at_start = net_revenue(tab)
  offer = css(".knob-grace_days .suggestion")
  words = tab.texts(offer)[0]
  (setting, some(promise)) = words.cut(':') else panic("there's no promise")
  bar = css(".knob-grace_days .gains span:nth-child({number_in(setting)}):has(.up)")
  expect tab.attribute(bar, "data-tip") == "{number_in(setting)} days:{promise}"

  tab.click(offer)
  expect tab.value("Grace period") == "{number_in(setting)}"
  expect (net_revenue(tab) - at_start - number_in(promise)).abs() <= 1
  expect tab.is_disabled(css(".knob-reminders .suggestion"))
  wait(1s)
  expect tab.count(offer) == 0 and tab.count(css(".knob-grace_days .up")) == 0
  expect tab.texts(css(".knob-grace_days small")) == ["At its best"]
  expect tab.is_enabled(css(".knob-reminders .suggestion"))
}

test "an outage puts the suggestions out of date too" {
  tab = open_tab("/")
  wait(1s)
  offer = css(".knob-grace_days .suggestion")
  calm = tab.texts(offer)
  inject(tab, 5, 20)
  expect tab.is_disabled(offer)
  wait(1s)
  expect tab.texts(offer) != calm
}

test "a slider that has a green bar isn't said to be at its best" {
  tab = open_tab("/")
  tab.type("Grace period", "4")
  tab.type("Retry funds every", "7")
  tab.type("Retry holds every", "6")
  tab.type("Reminders", "0")
  wait(1s)
  expect tab.count(css(".knob-funds_gap .up")) == 1
  expect tab.texts(css(".knob-funds_gap .suggestion, .knob-funds_gap .at-best"))
    == ["Try 3: +$0.58"]
}

test "a switch shows what flipping it would gain, and nothing once that's been taken" {
  tab = open_tab("/")
  tab.click("Wait for payday if funds are short")
  wait(1s)
  hasty = Policy { waits_for_payday: false }
  cents = fates().sum(it => it.net_cents()) - fates(hasty).sum(it => it.net_cents())
  offer = css(".toggle-waits_for_payday .flip-gain")
  expect tab.texts(offer) == ["+${((cents + 50) / 100).with_commas()}"]

  tab.click("Wait for payday if funds are short")
  expect tab.count(css(".toggle-waits_for_payday .stale")) == 1
  wait(1s)
  expect tab.count(offer) == 0
}

test "a slider that earns most when it's off offers that" {
  tab = open_tab("/")
  tab.type("Retries", "0")
  tab.type("Reminders", "0")
  tab.type("Stretch to payday", "5")
  wait(1s)
  offer = css(".knob-stretch_days .suggestion")
  expect tab.texts(offer)[0].starts_with("Try Off: +$")
  tab.click(offer)
  expect tab.value("Stretch to payday") == "0"
}

const reminder_note = css(".final-notice p")

test "a final notice that stops some reminders says how many go, under the same outages" {
  tab = open_tab("/")
  why = "with no notice. No reminder goes on or after a notice's day."
  tab.type("Final notice", "7")
  expect tab.texts(reminder_note) == ["0 reminders go out, against 1,082 {why}"]
  tab.type("Final notice", "3")
  expect tab.texts(reminder_note) == ["997 reminders go out, against 1,082 {why}"]
  inject(tab, 11, 17)
  expect tab.texts(reminder_note) == ["936 reminders go out, against 1,000 {why}"]
}

test "a final notice that leaves just one reminder says so in the singular" {
  tab = open_tab("/")
  tab.type("Grace period", "4")
  tab.type("Final notice", "4")
  tab.type("Stretch to payday", "1")
  inject(tab, 1, 30)
  expect tab.texts(reminder_note)[0].starts_with("1 reminder goes out, against 556 with no notice.")
}

test "a final notice that stops no reminders says nothing of them" {
  tab = open_tab("/")
  expect tab.count(reminder_note) == 0
  (control, setting) =
    each(("Final notice", 0), ("Final notice", 2), ("Grace period", 14), ("Reminders", 0))
  tab.type("Final notice", "7")
  expect tab.count(reminder_note) == 1
  tab.type(control, "{setting}")
  expect tab.count(reminder_note) == 0
}
