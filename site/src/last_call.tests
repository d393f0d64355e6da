// The three settings that aim at the end of grace. The names and figures here are the owner's.
import test_tabs { BrowserTab, css, open_tab, wait }
import ./billing/policy { Count, Policy }
import ./simulation/forecast { Forecast }
import ./simulation/recovery { Recovery }
import ./simulation/samples { june_down, recovery_of, tries, week_down }
import ./simulation/story
import ./views/driver { date_shown, expect_board_on, expect_no_harm, inject, search }

with test_tabs

const all_three = Policy { notice_days: 3, saves_last_retry: true, stretch_days: 7 }

fn turn_all_three_on(tab: BrowserTab) {
  tab.type("Final notice", "3")
  tab.click("Save the last retry")
  tab.type("Stretch to payday", "7")
}

fn headlines(followed: Recovery) -> List<Text> {
  story.tell(followed).map(it => "{it.day}: {it.title}")
}

fn notice_of(followed: Recovery) -> (Int, Int)? {
  followed.notice.map(it => (it.sent_on, it.named_day))
}

test "a final notice follows the reminders, and can bring a new card on the day that it names" {
  quinn = recovery_of("Quinn Farah", Policy { notice_days: 3 })
  expect quinn.reminders == [1, 3] and notice_of(quinn) == (5, 8)
  expect quinn.stage_on(7) == :expired_card and quinn.stage_on(8) == :recovered
  expect story.tell(quinn).filter(it => it.day == 8)[0].detail
    == "The subscriber answered the final notice."
  expect Forecast.of([quinn]).costs == 2.88
}

test "a final notice ends the reminders, and goes even if there are none" {
  told = [2, 6, 0].map(reminders => {
    headlines(recovery_of("Theo Kaplan", Policy { notice_days: 3, reminders }))[1..].list()
  })

  ending: List<Text> = ["6: Final notice sent", "9: Subscription canceled"]
  expect told[0] == ["2: Reminder 1 sent", "4: Reminder 2 sent"] + ending
  expect told[1] == told[0] and told[2] == ending
}

test "if grace is no longer than the notice, it goes with the first decline, even for a hold" {
  rafael = recovery_of("Rafael Reyes", Policy { notice_days: 3, grace_days: 2 })
  expect notice_of(rafael) == (1, 3) and rafael.reminders == []
}

test "a final notice waits for an outage to end" {
  uma = recovery_of("Uma Banerjee", Policy { notice_days: 3 }, week_down)
  expect notice_of(recovery_of("Uma Banerjee", Policy { notice_days: 3 })) == (11, 14)
  expect notice_of(uma) == (18, 21) and uma.renewal.canceled_on == 21
}

test "a timeline shows the one notice, marks its tile, and says that an outage put its day off" {
  tab = open_tab("/")
  tab.type("Final notice", "3")
  inject(tab, 11, 17)
  tab.type("Day shown", "19")
  search(tab, "Lucia Kim")
  tab.click("Lucia Kim")
  expect tab.texts(css(".days li:has(.noticed) b")) == ["9"]
  expect tab.texts(css(".past strong")).count(it => it == "Final notice sent") == 1
  expect tab.is_visible("It names June 12 as the day of cancellation.")
  expect tab.texts(css(".past .stage-canceled .when, .past .stage-canceled p")) == [
    "June 19",
    "It was still unpaid after 7 days of grace. The final notice named June 12, but an outage put that off.",
  ]
}

test "the last retry waits for the last day of grace, and none is added" {
  (two, one, zero) = (rafael_saving(2), rafael_saving(1), rafael_saving(0))
  expect tries(two) == [1, 2, 8] and two.stage_on(7) == :bank_hold and two.stage_on(8) == :recovered
  expect tries(one) == [1, 8]
  expect tries(zero) == [1] and zero.renewal.canceled_on == 8
}

test "a saved retry that's declined as an outage begins is spent, and nothing more is promised" {
  chosen = Policy { retries: 1, saves_last_retry: true }
  layla = recovery_of("Layla Murphy", chosen, [8, 9, 10, 11, 12, 13, 14])
  expect tries(layla) == [1, 8] and layla.renewal.canceled_on == 15
  lines = story.tell(layla).filter(it => it.day >= 8)
  expect lines.map(it => "{it.day}: {it.title}") == [
    "8: The retry timed out",
    "8: Processor down through June 14",
    "15: Checked the charge: it was declined",
    "15: Subscription canceled",
  ]
  expect lines[2].detail == "The account is short of funds."
}

fn rafael_saving(retries: Count) -> Recovery {
  recovery_of("Rafael Reyes", Policy { saves_last_retry: true, retries })
}

test "a timeline and By failure say that a retry is being saved" {
  tab = open_tab("/")
  tab.click("Save the last retry")
  expect tab.texts(css(".failure.stage-bank_hold small"))[0]
    .ends_with("One more retry is saved for the last day of grace.")
  search(tab, "Rafael Reyes")
  tab.click("Rafael Reyes")
  expect tab.texts(css(".past .stage-bank_hold p")) == [
    "The bank has a temporary hold on the card. A retry is planned in 1 day.",
    "The bank has a temporary hold on the card. The last retry is saved for June 8, when grace ends.",
  ]
  expect tab.texts(css(".past strong")).last() == "A retry on the last day of grace went through"
}

test "grace stretches all the way to payday, or not at all" {
  too_far = recovery_of("Mei Kowalski", Policy { stretch_days: 2 })
  expect too_far.renewal.grace_allowed == 7 and too_far.renewal.canceled_on == 11
  mei = recovery_of("Mei Kowalski", Policy { stretch_days: 3 })
  expect mei.renewal.grace_allowed == 10
    and tries(mei) == [4, 14]
    and mei.stage_on(14) == :recovered
  expect Forecast.of([mei]).costs == 6.80
}

test "a stretch is told once, after the first decline, though another comes that day" {
  keiko = recovery_of("Keiko Castillo", Policy { grace_days: 1, stretch_days: 1 })
  lines = story.tell(keiko).filter(it => it.day == 5)
  expect lines.map(it => it.title) == [
    "Checked the charge: it was declined",
    "Grace stretched to 2 days",
    "The payday retry was declined",
    "Reminder 1 sent",
  ]
  expect lines[0].detail.ends_with("Payday has come since, so a retry is due.")
  expect lines[2].detail.ends_with("A retry is planned in 2 days.")
  expect keiko.renewal.card == 1 and keiko.renewal.paid_on() == 6
}

test "the notice and the last retry go by a stretched grace, which an outage puts off" {
  camille = recovery_of("Camille Banerjee", all_three, week_down)
  expect camille.renewal.grace_allowed == 12 and tries(camille) == [18, 24, 30]
  expect notice_of(camille) == (27, 30) and camille.stage_on(30) == :recovered
}

test "a timeline says when grace was stretched, and Grace left goes by it from that day" {
  tab = open_tab("/")
  turn_all_three_on(tab)
  inject(tab, 11, 17)
  tab.type("Day shown", "17")
  search(tab, "Camille Banerjee")
  tab.click("Camille Banerjee")
  expect tab.texts(css(".standing dd")) == ["Held by outage", "0", "7 of 7"]
  tab.click("Close")
  tab.type("Day shown", "19")
  expect tab.texts(css("tbody td")).last() == "11 days"
  tab.click("Camille Banerjee")
  expect tab.texts(css(".standing dd")) == ["Short of funds", "1", "11 of 12"]
  expect tab.texts(css(".past strong"))[1..]
    == ["The renewal was declined", "Grace stretched to 12 days", "Reminder 1 sent"]
  expect tab.is_visible(
    "Payday, expected on June 24, is 12 days after the due day. The usual grace is 7 days."
  )
}

test "with all three on, the calendar runs a week longer and fewer are canceled" {
  tab = open_tab("/")
  turn_all_three_on(tab)
  tab.type("Day shown", "47")
  expect date_shown(tab) == "July 17" and tab.is_disabled("Next day")
  expect tab.texts(css(".figures .count")) == ["2,503", "0", "572", "131"]
  expect tab.is_visible("$84,598") and tab.is_visible("131 canceled, $3,514 in costs")
  expect_board_on(tab, 47, all_three)
}

test "with all three on, an outage harms nobody" {
  tab = open_tab("/")
  turn_all_three_on(tab)
  inject(tab, 11, 17)
  tab.type("Day shown", "47")
  expect tab.texts(css(".figures .count")).last() == "118"
  expect_no_harm(tab)
  expect tab.is_visible("$83,151") and tab.is_visible("118 canceled, $5,202 in costs")
}

test "a fresh page says what each of the three would gain" {
  tab = open_tab("/")
  wait(1s)
  expect tab.texts(css(".last-call .suggestion")) == ["Try 4: +$2,065", "Try 7: +$1,649"]
  expect tab.count(css(".knob-notice_days .up")) > 0
    and tab.count(css(".knob-stretch_days .up")) > 0
  expect tab.texts(css(".toggle-saves_last_retry small")) == ["+$1,757"]
  expect tab.count(css(".toggle-waits_for_payday small")) == 0
}

test "with all three on, Final notices counts those sent, recovered, open and canceled" {
  tab = open_tab("/")
  turn_all_three_on(tab)
  tab.click("Final notices")
  expect tab.texts(css(".notice-counts dt")) == ["Sent", "Recovered", "Open", "Canceled"]
  tab.type("Day shown", "17")
  expect tab.texts(css(".notice-counts dd")) == ["161", "90", "35", "36"]
  tab.type("Day shown", "47")
  expect tab.texts(css(".notice-counts dd")) == ["403", "272", "0", "131"]
}

test "with the longest grace and stretch after a month's outage, all is settled by July 31" {
  tab = open_tab("/")
  turn_all_three_on(tab)
  tab.type("Grace period", "21")
  inject(tab, 1, 30)
  tab.type("Day shown", "61")
  expect date_shown(tab) == "July 31" and tab.is_disabled("Next day")
  expect_board_on(tab, 61, Policy { ..all_three, grace_days: 21 }, june_down)
  expect_no_harm(tab)
}
