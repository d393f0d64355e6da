// Audits a month twice: as the console ran it, and as the careless biller would have.
import ../billing/calendar { Day }
import ../billing/outages { Outages }
import ../billing/policy { Policy }
import ../world/subscriber { Subscriber }
import ./harms { Harm, Records }
import ./careless
import ./month { Month }
import ./promises { is_kept_without_outage }
import ./recovery { Recovery, follow }

pub data Finding { subscriber_id: Size, harm: Harm, day: Day }

pub table Biller | title: Str {
  console        | "Here"
  careless       | "Careless"
}

pub data Audit { console: List<Finding>, careless: List<Finding> }

pub fn Audit.new(month: Month) -> Audit {
  // The console is meant to harm nobody, so no real month would show that this had gone blind.
  claim every it in month.recoveries {
    every finding in audit_console(it, month) { result.console.has(finding) }
  }

  Audit {
    console: month.recoveries.flat_map(it => audit_console(it, month)),
    careless: month.recoveries.flat_map(it => audit_careless(it.subscriber, month)),
  }
}

pub fn Audit.found_by(self, biller: Biller, harm: Harm, today: Day) -> List<Finding> {
  findings = if biller == :console { @console } else { @careless }
  findings.filter(it => it.harm == harm and it.day <= today)
}

fn audit_console(recovery: Recovery, month: Month) -> List<Finding> {
  claim if recovery.renewal.canceled_on is some(day)
      and is_kept_without_outage(recovery.subscriber, month.policy) {
    result.has(Finding { subscriber_id: recovery.subscriber.id, harm: :canceled_by_outage, day })
  }

  claim every harm: Harm {
    if console_records(recovery, month.policy).find(harm, month.outages) is some(day) {
      result.has(Finding { subscriber_id: recovery.subscriber.id, harm, day })
    }
  }

  findings_in(console_records(recovery, month.policy), recovery.subscriber.id, month.outages)
}

fn console_records(recovery: Recovery, policy: Policy) -> Records {
  claim result.charges == recovery.ledger.charges
  claim result.grace_spent == recovery.renewal.grace_spent
  claim result.canceled_on == recovery.renewal.canceled_on
  claim result.is_kept_without_outage == is_kept_without_outage(recovery.subscriber, policy)

  without_outage = follow(recovery.subscriber, policy, Outages {})
  Records {
    charges: recovery.ledger.charges,
    grace_spent: recovery.renewal.grace_spent,
    canceled_on: recovery.renewal.canceled_on,
    is_kept_without_outage: without_outage.renewal.canceled_on is none,
  }
}

fn audit_careless(subscriber: Subscriber, month: Month) -> List<Finding> {
  run = careless.follow(subscriber, month.policy, month.outages)
  without_outage = careless.follow(subscriber, month.policy, Outages {})
  records = Records {
    charges: run.ledger.charges,
    grace_spent: run.grace_spent,
    canceled_on: run.canceled_on,
    is_kept_without_outage: without_outage.canceled_on is none,
  }

  findings_in(records, subscriber.id, month.outages)
}

fn findings_in(records: Records, subscriber_id: Size, outages: Outages) -> List<Finding> {
  claim every harm: Harm {
    if records.find(harm, outages) is some(day) { result.has(Finding { subscriber_id, harm, day }) }
  }

  Harm.all.filter_map(harm => {
    records.find(harm, outages).map(day => Finding { subscriber_id, harm, day })
  })
}
