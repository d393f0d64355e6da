import ./samples { hard_cases, hard_month, sample_month }

// Reruns everyone, including those who paid on time.
fn whole_gain(month: Month, changed: Policy) -> Usd {
  rerun = Month(month.recoveries.map(it => it.subscriber), changed, month.outages)
  Forecast.of(rerun.recoveries).net() - Forecast.of(month.recoveries).net()
}

test "the best grace period is the shortest that still reaches Ben's payday" {
  experiment = Experiment(sample_month())
  trials = List.filled_by(21, i => experiment.run(:grace_days, i + 1))

  // Cleo never pays, so she's carried for three days fewer at $1.58 each.
  expect best(trials) == Trial { setting: 4, gain: 4.74 }
  expect best(trials[6..]) is none
}

test "a trial gains just what the whole month would" {
  knob = each(Knob.all)
  month = sample_month(Outages.between(2, 3))
  gain = whole_gain(month, month.policy.turned(knob, knob.least))
  expect Experiment(month).run(knob, knob.least).gain == gain
}

test "leaving out those who paid on time changes no trial, in hard cases" (seed: u16, knob: Knob) {
  month = hard_month(seed).run()
  setting = hard_cases(seed)[1].policy.get(knob)
  gain = whole_gain(month, month.policy.turned(knob, setting))
  expect Experiment(month).run(knob, setting).gain == gain
}

test "a flip gains just what the whole month would, in hard cases" (seed: u16, switch: Switch) {
  month = hard_month(seed).run()
  gain = whole_gain(month, month.policy.switched(switch, not month.policy.is_on(switch)))
  expect Experiment(month).flip(switch) == gain
}
