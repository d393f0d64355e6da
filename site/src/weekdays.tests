// Retrying on weekdays only. Gus and the count of last chances aside, the names and figures here
// are the owner's.
import test_tabs { css, open_tab, wait }
import ./billing/outages { Outages }
import ./billing/policy { Policy }
import ./model { weekends }
import ./simulation/careless
import ./simulation/forecast { Forecast }
import ./simulation/month { Month }
import ./simulation/recovery { Recovery, follow }
import ./simulation/samples { june_down, recovery_of, tries }
import ./simulation/story
import ./views/driver { date_shown, expect_board_on, expect_no_harm, inject, search }
import ./world/population
import ./world/subscriber { Luck, Subscriber }

with test_tabs

const switch_title = "Retry on weekdays only"
const weekdays_only = Policy { retries_on_weekdays_only: true }

fn said_of_declines(followed: Recovery) -> List<Text> {
  story.tell(followed).filter(it => it.title.ends_with("declined")).map(it => it.detail)
}

fn retry_days(chosen: Policy) -> List<Int> {
  month = Month(population.generate(population.usual_seed), chosen, Outages {})
  month.recoveries
    .flat_map(it => it.journal)
    .filter(it => it.event is :charged(:payday | :scheduled | :last_chance, _))
    .map(it => it.day)
}

test "158 of the 488 retries go on a weekend, and the switch leaves 40 last chances there" {
  (before, after) = (retry_days(Policy {}), retry_days(weekdays_only))
  expect before.size == 488 and before.count(day => weekends.has(day)) == 158
  expect after.size == 458 and after.count(day => weekends.has(day)) == 40
}

test "a Saturday's retry waits for Monday, but its reminder doesn't" {
  before = recovery_of("Hana Osei", Policy {})
  expect tries(before) == [10, 11, 12] and before.renewal.canceled_on == 17
  hana = recovery_of("Hana Osei", weekdays_only)
  expect tries(hana) == [10, 11, 14] and hana.stage_on(14) == :recovered
  expect hana.reminders == [12] and Forecast.of([hana]).costs == 3.42
}

test "the gap after a retry that waited counts from its decline on Monday" {
  yusuf = recovery_of("Yusuf Osei", weekdays_only)
  expect tries(yusuf) == [18, 21, 22]
  expect yusuf.stage_on(21) == :bank_hold and yusuf.stage_on(22) == :recovered
}

test "the gap after a retry that timed out counts from the day on which its decline is heard" {
  yara = recovery_of("Yara Rahman", weekdays_only, [15])
  expect tries(yara) == [14, 15, 18] and yara.ledger.charges[1].told_on == 17
  expect yara.renewal.canceled_on == 23
}

test "a payday retry waits for Monday, while grace runs on" {
  julia = recovery_of("Julia Park", weekdays_only)
  expect tries(julia) == [3, 7] and julia.grace_left_on(6) == 4 and julia.stage_on(7) == :recovered
  expect Forecast.of([julia]).costs == 3.32
  expect said_of_declines(julia) == [
    "The account is short of funds. Payday is expected on June 5, so the retry would fall on a weekend. It waits for Monday, June 7.",
  ]
}

test "first charges, resends, new cards and notices go at weekends" {
  nikhil = recovery_of("Nikhil Mendoza", weekdays_only)
  expect tries(nikhil) == [5, 7] and nikhil.renewal.paid_on() == 7
  noor = recovery_of("Noor Larsen", weekdays_only)
  expect noor.ledger.charges[0].outcome == :not_received and noor.renewal.paid_on() == 5
  paloma = recovery_of("Paloma Mbeki", weekdays_only)
  expect paloma.renewal.card == 1 and paloma.renewal.paid_on() == 6
  expect recovery_of("Quinn Farah", Policy { ..weekdays_only, notice_days: 3 }).notice?.sent_on == 5
}

test "a retry that never arrived is resent on a Sunday, with grace to spare" {
  hana = recovery_of("Hana Osei", weekdays_only, [11])
  expect tries(hana) == [10, 11, 13, 14] and hana.ledger.charges[1].outcome == :not_received
  expect story.tell(hana).first_where(it => it.title == "The resent charge was declined")?.day == 13
  expect hana.renewal.paid_on() == 14
}

test "a retry that an outage held until a Saturday waits for Monday" {
  down = [11, 12, 13, 14, 15, 16, 17, 18]
  expect tries(recovery_of("Quinn Moreau", Policy {}, down)) == [7, 19]
  quinn = recovery_of("Quinn Moreau", weekdays_only, down)
  expect tries(quinn) == [7, 21] and quinn.renewal.paid_on() == 21
  expect Forecast.of([quinn]).costs == 4.36
}

// He's due on Thursday, June 3, and has the money on Saturday.
const gus = Subscriber {
  id: 0,
  name: "Gus",
  renews_on: 3,
  days_to_payday: 2,
  luck: Luck { trouble: :short_of_funds(2) },
}

test "if grace ends before Monday, the retry goes on its last day, so that nobody loses it" {
  grace_days = each(2, 3)
  followed = follow(gus, Policy { ..weekdays_only, grace_days }, Outages {})
  expect tries(followed) == [3, 3 + grace_days] and followed.stage_on(6) == :recovered
  expect said_of_declines(followed)[0]
    .ends_with("Monday would be too late, so it goes on June {3 + grace_days}, when grace ends.")
}

test "a saved retry, or one that's brought forward, goes on a last day of grace at the weekend" {
  chosen = Policy { ..weekdays_only, retries: 1, grace_days: 3 }
  expect tries(follow(gus, Policy { ..chosen, saves_last_retry: true }, Outages {})) == [3, 6]
  expect tries(follow(Subscriber { ..gus, days_to_payday: 9 }, chosen, Outages {})) == [3, 6]
}

test "a retry waits for Monday after all, if an outage has moved the end of grace that far" {
  followed = follow(gus, Policy { ..weekdays_only, grace_days: 3 }, Outages.between(4, 4))
  expect tries(followed) == [3, 7]
}

test "a decline that's heard at the weekend, after payday, waits for Monday" {
  luck = Luck { ..gus.luck, first_charge_times_out: true, timeouts_arrive: true, lookup_days: 2 }
  followed = follow(Subscriber { ..gus, days_to_payday: 1, luck }, weekdays_only, Outages {})
  expect tries(followed) == [3, 7]
  expect said_of_declines(followed)[0].ends_with(
    "Payday has come since, but the retry would fall on a weekend. It waits for Monday, June 7."
  )
}

test "the careless biller ignores the switch" (who: Subscriber, chosen: Policy, down: Outages) {
  expect careless.follow(who, Policy { ..chosen, retries_on_weekdays_only: true }, down)
    == careless.follow(who, Policy { ..chosen, retries_on_weekdays_only: false }, down)
}

test "a fresh page has the switch off, and says that June 1 is a Tuesday" {
  tab = open_tab("/")
  expect not tab.is_checked(switch_title)
  expect tab.texts(css(".weekdays-only p"))[0].starts_with("June 1 is a Tuesday.")
}

test "a timeline and By failure say that a retry waits for Monday" {
  tab = open_tab("/")
  tab.click(switch_title)
  expect tab.texts(css(".failure.stage-bank_hold small")) == [
    "Retried up to 2 times, 1 day apart. Sooner if grace is ending. A weekend's retry waits for Monday, unless grace ends first.",
  ]
  search(tab, "Hana Osei")
  tab.click("Hana Osei")
  expect tab.texts(css(".past .when")) == ["June 10", "June 11", "June 12", "June 14"]
  expect tab.texts(css(".past .stage-bank_hold p")) == [
    "The bank has a temporary hold on the card. A retry is planned in 1 day.",
    "The bank has a temporary hold on the card. The next retry would fall on a weekend. It waits for Monday, June 14.",
  ]
  expect tab.texts(css(".standing dd"))[..2] == ["Recovered", "3"]
}

test "Grace left runs down while a retry waits" {
  tab = open_tab("/")
  tab.click(switch_title)
  tab.type("Day shown", "6")
  search(tab, "Julia Park")
  tab.click("Julia Park")
  expect tab.texts(css(".standing dd")) == ["Short of funds", "1", "4 of 7"]
}

test "with no wait for payday, the switch earns what it showed, and an outage harms nobody" {
  tab = open_tab("/")
  tab.click("Wait for payday if funds are short")
  wait(1s)
  offer = css(".weekdays-only .flip-gain")
  expect tab.is_visible("$79,115") and tab.texts(offer) == ["+$647"]
  expect tab.texts(css(".earnings p"))[2].starts_with("339 canceled,")

  tab.click(switch_title)
  wait(1s)
  expect tab.is_visible("$79,762") and tab.is_visible("315 canceled, $3,309 in costs")
  expect tab.count(offer) == 0
  expect_board_on(tab, 18, Policy { ..weekdays_only, waits_for_payday: false })

  inject(tab, 11, 17)
  tab.type("Day shown", "40")
  expect tab.is_visible("$79,407") and tab.is_visible("270 canceled, $5,079 in costs")
  expect date_shown(tab) == "July 10"
  expect_no_harm(tab)
}

test "with the most retries and grace after a month's outage, July's weekends are kept too" {
  tab = open_tab("/")
  tab.click(switch_title)
  tab.type("Retries", "6")
  tab.type("Grace period", "21")
  tab.type("Stretch to payday", "7")
  inject(tab, 1, 30)
  tab.type("Day shown", "61")
  longest = Policy { ..weekdays_only, retries: 6, grace_days: 21, stretch_days: 7 }
  expect_board_on(tab, 61, longest, june_down)
  expect_no_harm(tab)
}
