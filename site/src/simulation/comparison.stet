// Audits a month twice: as the console ran it, and as the careless biller would have.
import ../billing/calendar { Day }
import ../billing/outages { Outages }
import ../world/subscriber { Subscriber }
import ./audit { Harm, Records }
import ./careless
import ./month { Month }
import ./recovery { Recovery, follow }

pub data Finding { subscriber_id: Size, harm: Harm, day: Day }

pub data Comparison { console: List<Finding>, careless: List<Finding> }

pub fn Comparison.new(month: Month) -> Comparison {
  Comparison {
    console: month.recoveries.flat_map(it => audit_console(it, month)),
    careless: month.recoveries.flat_map(it => audit_careless(it.subscriber, month)),
  }
}

pub fn found_by(findings: [Finding], harm: Harm, today: Day) -> List<Finding> {
  findings.filter(it => it.harm == harm and it.day <= today)
}

fn audit_console(recovery: Recovery, month: Month) -> List<Finding> {
  without_outage = follow(recovery.subscriber, month.policy, Outages {})
  records = Records {
    charges: recovery.ledger.charges,
    grace_spent: recovery.renewal.grace_spent,
    canceled_on: recovery.renewal.canceled_on,
    is_kept_without_outage: without_outage.renewal.canceled_on is none,
  }

  findings_in(records, recovery.subscriber.id, month.outages)
}

fn audit_careless(subscriber: Subscriber, month: Month) -> List<Finding> {
  run = careless.follow(subscriber, month.policy, month.outages)
  without_outage = careless.follow(subscriber, month.policy, Outages {})
  records = Records {
    charges: run.ledger.charges,
    grace_spent: run.grace_spent,
    canceled_on: run.canceled_on,
    is_kept_without_outage: without_outage.canceled_on is none,
  }

  findings_in(records, subscriber.id, month.outages)
}

fn findings_in(records: Records, subscriber_id: Size, outages: Outages) -> List<Finding> {
  Harm.all.filter_map(harm => {
    records.find(harm, outages).map(day => Finding { subscriber_id, harm, day })
  })
}
