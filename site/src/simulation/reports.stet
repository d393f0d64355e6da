// The rows of the page's tables, as they stand at the end of a day.
import fields
import ../billing/calendar { Day, days_in_month }
import ../billing/renewal { Answer }
import ../world/subscriber { Usd }
import ./failure { Failure, failure_for }
import ./month { Month }
import ./promises { is_paid_by, is_to_blame, was_taken_on }
import ./recovery { Recovery }
import ./stage { Stage }
import ./tally { Tally }

pub data SubscriberRow {
  id: Size,
  name: Text,
  renews_on: Day,
  price: Usd,
  failure: Failure?,
  stage: Stage,
  attempts: Int,
  grace_left: Int?,
}

pub SubscriberRow is fields.Fields

pub fn subscriber_rows(month: Month, today: Day) -> List<SubscriberRow> {
  month.recoveries.map(it => SubscriberRow {
    id: it.subscriber.id,
    name: it.subscriber.name,
    renews_on: it.subscriber.renews_on,
    price: it.subscriber.plan.price,
    failure: failure_of(it, today),
    stage: it.stage_on(today),
    attempts: it.attempts_by(today),
    grace_left: if it.stage_on(today).is_open { it.grace_left_on(today) } else { none },
  })
}

pub data NoticeRow { id: Size, name: Text, price: Usd, sent_on: Day, named_day: Day, stage: Stage }
pub NoticeRow is fields.Fields

// These are in the subscribers' order.
pub fn notice_rows(month: Month, today: Day) -> List<NoticeRow> {
  month.recoveries.filter_map(it => notice_row(it, today))
}

fn notice_row(recovery: Recovery, today: Day) -> NoticeRow? {
  notice = try recovery.notice
  if notice.sent_on > today { return none }
  NoticeRow {
    id: recovery.subscriber.id,
    name: recovery.subscriber.name,
    price: recovery.subscriber.plan.price,
    sent_on: notice.sent_on,
    named_day: notice.named_day,
    stage: recovery.stage_on(today),
  }
}

// What has become of some failed renewals, such as one day's, or those that were sent a notice.
pub data Outcomes { total: Int, recovered: Int, open: Int, canceled: Int }

pub data FailureRow { failure: Failure, outcomes: Outcomes }
pub FailureRow is fields.Fields

pub data DayRow { day: Day, renewals: Int, outcomes: Outcomes }
pub DayRow is fields.Fields

pub fn failure_rows(month: Month, today: Day) -> List<FailureRow> {
  var tallies = List.filled(Failure.all.size, Tally())
  for recovery in month.recoveries {
    if failure_of(recovery, today) is some(failure) { tallies[Int(failure)].add(recovery, today) }
  }

  Failure.all.map(failure => FailureRow { failure, outcomes: outcomes_in(tallies[Int(failure)]) })
}

pub fn day_rows(month: Month, today: Day) -> List<DayRow> {
  var rows = List<DayRow>()
  for day in 1..=min(today, days_in_month) {
    totals = Tally.of(month.renewing_on(day), today)
    rows.push(DayRow { day, renewals: totals.due_count(), outcomes: outcomes_in(totals) })
  }

  rows
}

pub fn notice_outcomes(rows: [NoticeRow]) -> Outcomes {
  Outcomes {
    total: rows.size,
    recovered: rows.count(it => it.stage == :recovered),
    open: rows.count(it => it.stage.is_open),
    canceled: rows.count(it => it.stage == :canceled),
  }
}

fn outcomes_in(totals: Tally) -> Outcomes {
  Outcomes {
    total: totals.failed_count(),
    recovered: totals.count(:recovered),
    open: totals.open_count(),
    canceled: totals.count(:canceled),
  }
}

// Says what's known to have gone wrong. A timeout or an outage is blamed only until a decline turns
// up behind it.
fn failure_of(recovery: Recovery, today: Day) -> Failure? {
  // Every renewal that's due has a failure, until it's known to have been paid on its day.
  spec charges = recovery.ledger.charges
  spec due = recovery.subscriber.renews_on
  claim if recovery.is_finished() {
    (result is none) == (today < due or (is_paid_by(charges, today) and was_taken_on(charges, due)))
  }

  claim if recovery.is_finished() and result is some(failure) {
    is_to_blame(recovery, failure, today)
  }

  if recovery.stage_on(today) is :upcoming | :paid { return none }
  for attempt in recovery.renewal.attempts {
    if attempt.answer is some(Answer { day, outcome: :declined(reason) }) and day <= today {
      return failure_for(reason)
    }
  }

  if recovery.renewal.outages.is_down(recovery.subscriber.renews_on) { :outage } else { :timeout }
}
