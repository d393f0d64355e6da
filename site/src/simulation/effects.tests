import ../billing/policy { Policy }
import ./samples { HardMonth, hard_month, sample_month }

test "with no outage, there's nothing to compare" { expect outage_effect(sample_month()) is none }

test "the outages' effect is what the model gets by removing them, in hard cases" (seed: u16) {
  hard = hard_month(seed)
  (actual, calm) = (hard.fates(), HardMonth { ..hard, down: [] }.fates())
  expected = OutageEffect {
    net: Usd.units(actual.sum(it => it.net_cents()) - calm.sum(it => it.net_cents())),
    costs: Usd.units(actual.sum(it => it.cost_in_cents()) - calm.sum(it => it.cost_in_cents())),
    canceled_count: actual.count(it => not it.is_paid) - calm.count(it => not it.is_paid),
  }

  expect outage_effect(hard.run()) == if hard.down.is_empty() { none } else { expected }
}

test "the reminders are compared with the model's under no notice, in hard cases" (seed: u16) {
  hard = hard_month(seed)
  no_notice = HardMonth { ..hard, policy: Policy { ..hard.policy, notice_days: 0 } }
  sent = hard.fates().sum(it => it.reminders.size)
  without_notice = no_notice.fates().sum(it => it.reminders.size)
  expect silenced_reminders(hard.run())
    == if sent < without_notice { ReminderCounts { sent, without_notice } } else { none }
}
