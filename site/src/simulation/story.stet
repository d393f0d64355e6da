// Tells what happened to one renewal, in sentences that support could read to the subscriber.
import ../billing/calendar { Day, date }
import ../billing/renewal { Decline, Outcome }
import ../billing/schedule { LastChance, Occasion, Wait }
import ../world/subscriber { CardSource }
import ./journal { Entry, Reply }
import ./recovery { Recovery }

// What a line is about. A `letter` is a reminder or a final notice, and a charge that's
// `unanswered` timed out or never reached the bank.
pub type Topic =
  | paid_on_time
  | recovered
  | declined(Decline)
  | unanswered
  | outage
  | stretch
  | letter
  | new_card
  | canceled

pub data Line { day: Day, topic: Topic, title: Text, detail: Text = "" }

pub fn tell(recovery: Recovery) -> List<Line> {
  recovery.journal.flat_map(entry => lines_for(entry, recovery))
}

fn lines_for(entry: Entry, recovery: Recovery) -> List<Line> {
  day = entry.day
  match entry.event {
    :charged(occasion, reply) =>
      with_sequel(charge_line(day, occasion, reply.outcome, recovery), reply, recovery)
    :looked_up(reply) => with_sequel(lookup_line(day, reply.outcome, recovery), reply, recovery)
    :reminded(number) => [Line { day, topic: :letter, title: "Reminder {number} sent" }]
    :gave_notice(named_day) => [notice_line(day, named_day)]
    :card_replaced(source) => [
      Line { day, topic: :new_card, title: "New card on file", detail: explain_card(source) },
    ]
    :paused => if pause_line(day, recovery) is some(line) { [line] } else { [] }
    :canceled => [cancellation_line(day, recovery)]
  }
}

// A decline's line goes on to say what's waited for, and a stretch of grace gets the next line.
fn with_sequel(take line: Line, reply: Reply, recovery: Recovery) -> List<Line> {
  if reply.wait is some(wait) { line.detail.add(" {explain_wait(wait, line.day)}") }
  if reply.has_stretched_grace { [line, stretch_line(line.day, recovery)] } else { [line] }
}

fn charge_line(day: Day, occasion: Occasion, outcome: Outcome?, recovery: Recovery) -> Line {
  Line {
    day,
    topic: topic_of(outcome, recovery),
    title: "{name_charge(occasion, recovery.renewal.outages.is_down(day))} {verdict(outcome)}",
    detail: explain_outcome(outcome, recovery),
  }
}

fn lookup_line(day: Day, outcome: Outcome?, recovery: Recovery) -> Line {
  finding = if outcome is none { "still unknown" } else { "it {verdict(outcome)}" }
  detail = match outcome {
    none => "The processor can't say yet, so nothing is retried."
    some(:approved) => explain_payment(recovery)
    else => explain_outcome(outcome, recovery)
  }

  Line { day, topic: topic_of(outcome, recovery), title: "Checked the charge: {finding}", detail }
}

fn explain_payment(recovery: Recovery) -> Text {
  day = recovery.renewal.paid_on() else panic("a charge that went through is the payment")
  "The money was taken on {date(day)}, so the charge isn't sent again."
}

fn stretch_line(day: Day, recovery: Recovery) -> Line {
  (days, payday) = (recovery.renewal.grace_allowed, date(recovery.subscriber.payday()))
  usual = recovery.policy.grace_days.with_noun("day", "days")
  Line {
    day,
    topic: :stretch,
    title: "Grace stretched to {days} days",
    detail: "Payday, expected on {payday}, is {days} days after the due day. The usual grace is {usual}.",
  }
}

fn notice_line(day: Day, named_day: Day) -> Line {
  detail = "It names {date(named_day)} as the day of cancellation."
  Line { day, topic: :letter, title: "Final notice sent", detail }
}

// A run of paused days gets one line, on the first of them.
fn pause_line(day: Day, recovery: Recovery) -> Line? {
  outages = recovery.renewal.outages
  if day > recovery.subscriber.renews_on and outages.is_down(day - 1) { return none }
  outage = try outages.list().first_where(it => it.last >= day)
  detail = if recovery.grace_left_on(day) is some(days) {
    "Grace is paused, with {days.with_noun("day", "days")} left."
  } else if recovery.stage_on(day) == :unknown {
    "The charge can't be checked yet. No grace is used."
  } else {
    "The renewal is held back. No grace is used."
  }

  Line { day, topic: :outage, title: "Processor down through {date(outage.last)}", detail }
}

fn cancellation_line(day: Day, recovery: Recovery) -> Line {
  grace = recovery.renewal.grace_spent.size.with_noun("day", "days")
  var detail = "It was still unpaid after {grace} of grace."
  if recovery.notice is some(notice) and notice.named_day < day {
    detail.add(" The final notice named {date(notice.named_day)}, but an outage put that off.")
  }

  Line { day, topic: :canceled, title: "Subscription canceled", detail }
}

fn topic_of(outcome: Outcome?, recovery: Recovery) -> Topic {
  match outcome {
    some(:approved) => if recovery.days_late() > 0 { :recovered } else { :paid_on_time }
    some(:declined(decline)) => :declined(decline)
    some(:not_received) | none => :unanswered
  }
}

// If an outage begins on what was to be the last day of grace, that day doesn't count after all.
table name_charge(occasion: Occasion, is_down: Bool) -> Str {
  :renewal     | _     => "The renewal"
  :resend      | _     => "The resent charge"
  :new_card    | _     => "The new card"
  :payday      | _     => "The payday retry"
  :scheduled   | _     => "The retry"
  :last_chance | true  => "The retry"
  :last_chance | false => "A retry on the last day of grace"
}

table verdict(outcome: Outcome?) -> Str {
  some(:approved)     => "went through"
  some(:declined(_))  => "was declined"
  some(:not_received) => "never arrived"
  none                => "timed out"
}

fn explain_outcome(outcome: Outcome?, recovery: Recovery) -> Text {
  match outcome {
    some(:approved) => "${recovery.subscriber.plan.price} was collected."
    some(:declined(decline)) => explain_decline(decline)
    some(:not_received) => "No money moved, so it's safe to send again."
    none => "It may have gone through, so nothing is retried until that's known."
  }
}

table explain_decline(decline: Decline) -> Str {
  :short_of_funds => "The account is short of funds."
  :bank_hold      => "The bank has a temporary hold on the card."
  :expired_card   => "The card has expired."
  :closed_card    => "The card was lost, stolen or closed."
}

fn explain_wait(wait: Wait, today: Day) -> Text {
  match wait {
    :new_card => "It won't be tried again."
    :no_retries_left => "There are no retries left, so it will take a new card."
    :payday(day) if day <= today => "Payday has come since, so a retry is due."
    :payday(day) => "Waiting for payday, expected on {date(day)}."
    :end_of_gap(day) => "A retry is planned in {(day - today).with_noun("day", "days")}."
    :monday(day, payday) => "{why_at_weekend(payday, today)} It waits for Monday, {date(day)}."
    :end_of_grace(day, why) => "{explain_last_chance(why, today)} {date(day)}, when grace ends."
  }
}

// Each of these leads up to a date.
fn explain_last_chance(why: LastChance, today: Day) -> Text {
  match why {
    :saved => "The last retry is saved for"
    :brought_forward(none) => "The next retry is brought forward to"
    :brought_forward(some(payday)) =>
      "Payday, expected on {date(payday)}, would be too late. The next retry is brought forward to"
    :monday_too_late(payday) =>
      "{why_at_weekend(payday, today)} Monday would be too late, so it goes on"
  }
}

fn why_at_weekend(payday: Day?, today: Day) -> Text {
  match payday {
    none => "The next retry would fall on a weekend."
    some(day) if day <= today => "Payday has come since, but the retry would fall on a weekend."
    some(day) => "Payday is expected on {date(day)}, so the retry would fall on a weekend."
  }
}

table explain_card(source: CardSource) -> Str {
  :reissued_by_bank  => "The bank passed on the card that it reissued."
  :answered_reminder => "The subscriber answered a reminder."
  :answered_notice   => "The subscriber answered the final notice."
}
