import ../billing/outages { Outages }
import ../billing/policy { Policy }
import ../model { Fate, fate_of, weekends }
import ../views/colors { topic_color }
import ../world/subscriber { Luck, Subscriber }
import ./samples { hard_cases, sample_month }

fn story_of(id: Size, outages: Outages = Outages {}) -> List<Text> {
  tell(sample_month(outages).recoveries[id]).map(as_text)
}

fn as_text(line: Line) -> Text { "{line.day}: {line.title}. {line.detail}" }

test "a decline says what's waited for" {
  expect story_of(1) == [
    "1: The renewal was declined. The account is short of funds. Waiting for payday, expected on June 5.",
    "1: Reminder 1 sent. ",
    "3: Reminder 2 sent. ",
    "5: The payday retry went through. $29.00 was collected.",
  ]
}

test "an outage is one line, with the grace that it leaves" {
  expect story_of(2, Outages.between(4, 9))[3..] == [
    "4: Processor down through June 9. Grace is paused, with 5 days left.",
    "14: Subscription canceled. It was still unpaid after 7 days of grace.",
  ]
}

test "a timeout is checked before anything else is done" {
  expect story_of(4, Outages.between(3, 3)) == [
    "2: The renewal timed out. It may have gone through, so nothing is retried until that's known.",
    "3: Processor down through June 3. The charge can't be checked yet. No grace is used.",
    "4: Checked the charge: it was declined. The card has expired. It won't be tried again.",
    "4: Reminder 1 sent. ",
    "6: New card on file. The bank passed on the card that it reissued.",
    "6: The new card went through. $12.00 was collected.",
  ]
}

test "a timeout that took the money says so" {
  expect story_of(3)[1..] == [
    "3: Checked the charge: it went through. The money was taken on June 2, so the charge isn't sent again.",
  ]
}

test "a renewal that falls due in an outage says that it's held" {
  expect story_of(5, Outages.between(2, 6)) == [
    "4: Processor down through June 6. The renewal is held back. No grace is used.",
    "7: The renewal went through. $79.00 was collected.",
  ]
}

test "a day of an outage isn't called the last day of grace" {
  luck = Luck { trouble: :short_of_funds(30), timeouts_arrive: true }
  gus = Subscriber { id: 0, name: "Gus", renews_on: 4, days_to_payday: 20, luck }
  lines = tell(recovery.follow(gus, Policy { reminders: 0 }, Outages.between(11, 17)))
  expect lines[1..].map(it => "{it.day}: {it.title}") == [
    "11: The retry timed out",
    "11: Processor down through June 17",
    "18: Checked the charge: it was declined",
    "18: A retry on the last day of grace was declined",
    "18: Subscription canceled",
  ]
}

test "any story runs from the renewal to its ending" (
  who: Subscriber,
  chosen: Policy,
  down: Outages,
) {
  followed = recovery.follow(who, chosen, down)
  lines = tell(followed)
  expect lines[0].day == who.renews_on
  expect topic_color(lines[lines.size - 1].topic) == "stage-{followed.stage_on(99).name}"
  expect lines.last()?.day == followed.settled_on()
}

// Lists the day of each line that a story should have, and how its title should end. A day's lines
// come in the order in which they're added here.
fn expected_lines(fate: Fate, usual_grace: Int) -> List<(Int, Text)> {
  var lines = List<(Int, Text)>()
  if fate.new_card_on is some(day) { lines.push((day, "New card on file")) }
  for i, sent in fate.charges {
    name = if i == 0 {
      "The renewal"
    } else if sent.is_new_card != fate.charges[i - 1].is_new_card {
      "The new card"
    } else if fate.charges[i - 1].outcome == :not_received {
      "The resent charge"
    } else {
      ""
    }

    news = match sent.outcome {
      :approved => "went through"
      :declined(_) => "was declined"
      :not_received => "never arrived"
    }

    if sent.heard_on == sent.day {
      lines.push((sent.day, "{name} {news}"))
    } else {
      lines.push((sent.day, "{name} timed out"))
      lines.push((sent.heard_on, "Checked the charge: it {news}"))
    }

    is_first_decline = fate.charges.find_where(it => it.outcome is :declined(_)) == i
    if is_first_decline and fate.grace_allowed > usual_grace {
      lines.push((sent.heard_on, "Grace stretched to {fate.grace_allowed} days"))
    }
  }

  for i, day in fate.reminders { lines.push((day, "Reminder {i + 1} sent")) }
  if fate.notice is some(notice) { lines.push((notice.day, "Final notice sent")) }
  if not fate.is_paid { lines.push((fate.ends_on, "Subscription canceled")) }
  lines.sorted_by(it => it.0)
}

test "a story tells the model's events in order, and no others" (seed: u16) {
  for case in hard_cases(seed) {
    told =
      tell(case.follow()).filter(it => it.topic != :outage and not it.title.ends_with("unknown"))
    expected = expected_lines(fate_of(case.who, case.policy, case.down), case.policy.grace_days)
    expect told.map(it => it.day) == expected.map(it => it.0)
    for i, line in told { expect line.title.ends_with(expected[i].1) }
  }
}

test "a check that finds the money names its day, in the color of the status" (seed: u16) {
  for case in hard_cases(seed) {
    fate = fate_of(case.who, case.policy, case.down)
    payment = fate.charges.first_where(it => it.outcome == :approved) else continue
    ending = tell(case.follow()).last() else panic("there's no story")
    expect topic_color(ending.topic) == "stage-{fate.stage_on(ending.day).name}"
    if payment.heard_on > payment.day {
      expect ending.detail.contains("taken on {date(payment.day)},")
    }
  }
}

// Reads the last day that a line names, whether as "June 8" or as "in 3 days".
fn day_promised(line: Line) -> Int? {
  words = line.detail.words().list()
  for i in reverse 1..words.size {
    number = words[i].bytes.filter(it => it.is_digit()).utf8_lossy().to_int() else continue
    if words[i - 1] == "June" { return number }
    return number + if words[i - 1] == "July" { 30 } else { line.day }
  }

  none
}

test "a decline names the day of the next retry, unless a surprise comes first" (seed: u16) {
  for case in hard_cases(seed) {
    lines = tell(case.follow())
    new_card_on = lines.first_where(it => it.title == "New card on file")?.day else 99

    // The console can't foresee a new card, or an outage that has yet to begin.
    silent = Subscriber { ..case.who, luck: Luck { ..case.who.luck, habit: none } }
    for i, line in lines.filter(it => it.title.ends_with("declined") and it.day < new_card_on) {
      foreseen = fate_of(silent, case.policy, case.down.filter(day => day < line.day))
      tries = foreseen.charges.filter(it => it.outcome != :not_received and not it.is_new_card)
      next = tries.get(i + 1)?.day
      expect day_promised(line) == if next == line.day { none } else { next }
    }
  }
}

test "a decline says that a retry waits for Monday just when a weekend puts it off" (seed: u16) {
  for case in hard_cases(seed) {
    (lines, chosen) = (tell(case.follow()), case.policy)
    new_card_on = lines.first_where(it => it.title == "New card on file")?.day else 99
    tries = fate_of(case.who, chosen, case.down).charges.filter(it => it.outcome is :declined(_))
    for i, line in lines.filter(it => it.title.ends_with("declined") and it.day < new_card_on) {
      planned = match tries[i].outcome {
        :declined(:bank_hold) => line.day + chosen.hold_gap
        _ if chosen.waits_for_payday and tries[i].day < case.who.payday() =>
          max(case.who.payday(), line.day)
        else => line.day + chosen.funds_gap
      }

      next = day_promised(line) else line.day
      is_put_off = weekends.has(planned) and next > planned and not weekends.has(next)
      is_saved = chosen.saves_last_retry and i + 1 == chosen.retries
      expect line.detail.contains("waits for Monday") == (is_put_off and not is_saved)
      if line.detail.contains("waits for Monday") { expect weekends.has(next - 1) }
    }
  }
}

test "what a story says about grace is true of the model's days of grace" (seed: u16) {
  for case in hard_cases(seed) {
    fate = fate_of(case.who, case.policy, case.down)
    allowed = fate.grace_allowed
    for line in tell(case.follow()) {
      left = allowed - fate.grace.count(day => day < line.day)
      if line.title.contains("last day of grace") {
        expect left == 1 and not case.down.has(line.day)
      }

      if line.detail.contains("Grace is paused") {
        expect line.detail.contains("with {left} day") and not fate.grace.has(line.day)
      }

      if line.detail.contains("No grace is used") { expect left == allowed }
      if line.topic == :canceled { expect line.detail.contains("after {fate.grace.size} day") }
    }
  }
}

test "a story gives the day that a notice named, and says if an outage put it off" (seed: u16) {
  for case in hard_cases(seed) {
    fate = fate_of(case.who, case.policy, case.down)
    lines = tell(case.follow())
    expect lines.first_where(it => it.title == "Final notice sent")?.detail
      == fate.notice.map(it => "It names {date(it.names)} as the day of cancellation.")

    ending = lines.first_where(it => it.topic == :canceled) else continue
    if fate.notice is some(notice) and case.down.any(day => notice.day < day <= notice.names) {
      expect ending.detail.ends_with("named {date(notice.names)}, but an outage put that off.")
    } else {
      expect ending.detail.ends_with("of grace.")
    }
  }
}

test "a story has one line for each outage that it meets" (seed: u16) {
  for case in hard_cases(seed) {
    (due, down) = (case.who.renews_on, case.down)
    end = fate_of(case.who, case.policy, down).ends_on
    met = down.filter(day => due <= day <= end)
    pauses = tell(case.follow()).filter(it => it.topic == :outage)
    expect pauses.map(it => it.day) == met.filter(day => not met.has(day - 1))
    expect pauses.map(it => it.title)
      == met.filter(day => not met.has(day + 1)).map(day => "Processor down through June {day}")
  }
}

test "a story names each kind of retry, and says when there are none left" {
  slow = Luck { first_charge_times_out: true, timeouts_arrive: true, lookup_days: 2 }
  luck = Luck { ..slow, trouble: :short_of_funds(30) }
  gus = Subscriber { id: 0, name: "Gus", renews_on: 1, days_to_payday: 1, luck }
  chosen = Policy { retries: 3, funds_gap: 3, reminders: 0, grace_days: 5 }
  short = "was declined. The account is short of funds."
  expect tell(recovery.follow(gus, chosen, Outages {}))[1..].map(as_text) == [
    "2: Checked the charge: still unknown. The processor can't say yet, so nothing is retried.",
    "3: Checked the charge: it {short} Payday has come since, so a retry is due.",
    "3: The payday retry {short} A retry is planned in 3 days.",
    "6: The retry {short} The next retry is brought forward to June 8, when grace ends.",
    "8: A retry on the last day of grace {short}",
    "8: Subscription canceled. It was still unpaid after 5 days of grace.",
  ]
  expect as_text(tell(recovery.follow(gus, Policy { ..chosen, retries: 1 }, Outages {}))[3])
    == "3: The payday retry {short} There are no retries left, so it will take a new card."
}
