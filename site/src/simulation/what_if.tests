import ../model { outages_on }
import ./samples { hard_cases, sample_month, six_subscribers }

test "the best grace period is the shortest that still reaches Ben's payday" {
  experiment = Experiment(sample_month())
  trials = List.filled_by(21, i => experiment.run(:grace_days, i + 1))

  // Cleo never pays, so she's carried for three days fewer at $1.58 each.
  expect best(trials) == Trial { setting: 4, gain: 4.74 }
  expect best(trials[6..]) is none
}

test "a trial gains just what the whole month would" {
  knob = each(Knob.all)
  month = sample_month(Outages.between(2, 3))
  turned = Month(six_subscribers, month.policy.turned(knob, knob.least), month.outages)
  gain = Forecast.of(turned.recoveries).net() - Forecast.of(month.recoveries).net()
  expect Experiment(month).run(knob, knob.least).gain == gain
}

test "leaving out those who paid on time changes no trial, in hard cases" (seed: u16, knob: Knob) {
  cases = hard_cases(seed)
  everyone = cases.map(it => it.who).sorted_by(it => it.renews_on)
  month = Month(everyone, cases[0].policy, outages_on(cases[0].down))
  setting = cases[1].policy.get(knob)
  turned = Month(everyone, month.policy.turned(knob, setting), month.outages)
  gain = Forecast.of(turned.recoveries).net() - Forecast.of(month.recoveries).net()
  expect Experiment(month).run(knob, setting).gain == gain
}

test "a flip gains just what the whole month would, in hard cases" (seed: u16, switch: Switch) {
  cases = hard_cases(seed)
  everyone = cases.map(it => it.who).sorted_by(it => it.renews_on)
  month = Month(everyone, cases[0].policy, outages_on(cases[0].down))
  other = month.policy.switched(switch, not month.policy.is_on(switch))
  flipped = Month(everyone, other, month.outages)
  gain = Forecast.of(flipped.recoveries).net() - Forecast.of(month.recoveries).net()
  expect Experiment(month).flip(switch) == gain
}
