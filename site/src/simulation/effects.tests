import ../model { Fate, fate_of, outages_on }
import ./samples { hard_cases, sample_month }

fn cents_collected(fate: Fate) -> Int {
  if fate.is_paid { fate.subscriber.plan.price.units } else { 0 }
}

test "with no outage, there's nothing to compare" { expect outage_effect(sample_month()) is none }

test "the outages' effect is what the model gets by removing them, in hard cases" (seed: u16) {
  cases = hard_cases(seed)
  (chosen, down) = (cases[0].policy, cases[0].down)
  everyone = cases.map(it => it.who).sorted_by(it => it.renews_on)
  actual = everyone.map(it => fate_of(it, chosen, down))
  calm = everyone.map(it => fate_of(it, chosen, []))
  costs = actual.sum(it => it.cost_in_cents()) - calm.sum(it => it.cost_in_cents())
  expected = OutageEffect {
    net: Usd.units(actual.sum(cents_collected) - calm.sum(cents_collected) - costs),
    costs: Usd.units(costs),
    canceled_count: actual.count(it => not it.is_paid) - calm.count(it => not it.is_paid),
  }

  expect outage_effect(Month(everyone, chosen, outages_on(down)))
    == if down.is_empty() { none } else { expected }
}

test "the reminders are compared with the model's under no notice, in hard cases" (seed: u16) {
  cases = hard_cases(seed)
  (chosen, down) = (cases[0].policy, cases[0].down)
  everyone = cases.map(it => it.who).sorted_by(it => it.renews_on)
  sent = everyone.sum(it => fate_of(it, chosen, down).reminders.size)
  without_notice =
    everyone.sum(it => fate_of(it, Policy { ..chosen, notice_days: 0 }, down).reminders.size)
  expect silenced_reminders(Month(everyone, chosen, outages_on(down)))
    == if sent < without_notice { ReminderCounts { sent, without_notice } } else { none }
}
