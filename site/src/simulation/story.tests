import ../billing/outages { Outages }
import ../billing/policy { Policy }
import ../world/subscriber { Subscriber }
import ./samples { sample_month }

fn story_of(id: Size, outages: Outages = Outages {}) -> List<Text> {
  lines = tell(sample_month(outages).recoveries[id])
  lines.map(it => "{it.day}: {it.title}. {it.detail}")
}

test "a decline says what's waited for" {
  expect story_of(1) == [
    "1: The renewal was declined. The account is short of funds. Waiting for payday, expected on June 5.",
    "1: Reminder 1 sent. ",
    "3: Reminder 2 sent. ",
    "5: The payday retry went through. $29.00 was collected.",
  ]
}

test "an outage is one line, with the grace that it leaves" {
  expect story_of(2, Outages.between(4, 9))[3..] == [
    "4: Processor down through June 9. Grace is paused, with 5 days left.",
    "14: Subscription canceled. It was still unpaid after 7 days of grace.",
  ]
}

test "a timeout is checked before anything else is done" {
  expect story_of(4, Outages.between(3, 3)) == [
    "2: The renewal timed out. It may have gone through, so nothing is retried until that's known.",
    "3: Processor down through June 3. The charge can't be checked yet. No grace is used.",
    "4: Checked the charge: it was declined. The card has expired. It won't be tried again.",
    "4: Reminder 1 sent. ",
    "6: New card on file. The bank passed on the card that it reissued.",
    "6: The new card went through. $12.00 was collected.",
  ]
}

test "a timeout that took the money says so" {
  expect story_of(3)[1..] == [
    "3: Checked the charge: it went through. It took the money after all, so it isn't sent again.",
  ]
}

test "a renewal that falls due in an outage says that it's held" {
  expect story_of(5, Outages.between(2, 6)) == [
    "4: Processor down through June 6. The renewal is held back. No grace is used.",
    "7: The renewal went through. $79.00 was collected.",
  ]
}

test "any story runs from the renewal to its ending" (
  who: Subscriber,
  chosen: Policy,
  down: Outages,
) {
  followed = recovery.follow(who, chosen, down)
  lines = tell(followed)
  expect lines[0].day == who.renews_on
  expect lines.last()?.tone == followed.stage_on(99)
  expect lines.last()?.day == who.renews_on + followed.days_late()
}
