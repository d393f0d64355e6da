// The rows of the page's tables, as they stand at the end of a day.
import fields
import ../billing/calendar { Day }
import ../world/subscriber { Usd }
import ./month { Month }
import ./recovery { Recovery }
import ./stage { Stage }

pub data SubscriberRow {
  id: Size,
  name: Text,
  renews_on: Day,
  price: Usd,
  failure: Stage?,
  stage: Stage,
  attempts: Int,
  grace_left: Int?,
}

pub SubscriberRow is fields.Fields

pub fn subscriber_rows(month: Month, today: Day) -> List<SubscriberRow> {
  month.recoveries.map(it => SubscriberRow {
    id: it.subscriber.id,
    name: it.subscriber.name,
    renews_on: it.subscriber.renews_on,
    price: it.subscriber.plan.price,
    failure: failure_of(it, today),
    stage: it.stage_on(today),
    attempts: it.attempts_by(today),
    grace_left: if it.stage_on(today).is_open { it.grace_left_on(today) } else { none },
  })
}

// Says what's known to have gone wrong. A timeout or an outage is blamed only until a decline turns
// up behind it.
fn failure_of(recovery: Recovery, today: Day) -> Stage? {
  days_known = (today - recovery.subscriber.renews_on + 1).clamp(0, recovery.stages.size)
  known = recovery.stages[..days_known]
  decline = known.first_where(it => it.is_open and it != :unknown and it != :held)
  if decline is not none { decline } else { known.first_where(it => it.is_open) }
}
