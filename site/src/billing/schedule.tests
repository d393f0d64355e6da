import ./outages { Outages }

const usual = Policy { retries: 1, funds_gap: 3, hold_gap: 2, reminder_gap: 2, grace_days: 7 }
const payday = 15

fn declined_on_10th(decline: Decline, outages: Outages = Outages {}) -> Renewal {
  var renewal = Renewal(usual.grace_days, outages)
  renewal.begin_charge(10)
  renewal.record_answer(10, :declined(decline))
  renewal
}

fn next_charge(take renewal: Renewal, chosen: Policy, paid_on: Day = payday) -> (Day, Occasion)? {
  for today in 10..60 {
    if charge_due(renewal, chosen, paid_on, today) is some(occasion) { return (today, occasion) }
    renewal.close_day(today)
  }

  none
}

test "each kind of decline waits for something different" {
  expect next_charge(declined_on_10th(:short_of_funds), usual) is some((15, :payday))
  expect next_charge(declined_on_10th(:bank_hold), usual) is some((12, :scheduled))
  expect next_charge(declined_on_10th(:expired_card), usual) is none
  expect next_charge(declined_on_10th(:closed_card), usual) is none
}

test "a policy can ignore payday, or allow no retries" {
  short = declined_on_10th(:short_of_funds)
  expect next_charge(short, Policy { ..usual, waits_for_payday: false }) is some((13, :scheduled))
  expect next_charge(short, Policy { ..usual, retries: 0 }) is none
}

test "a payday after the end of grace gets one last try" {
  short = declined_on_10th(:short_of_funds)
  expect next_charge(short, usual, paid_on: 25) is some((17, :last_chance))
}

test "a retry waits out an outage" {
  outages = Outages.between(11, 20)
  expect next_charge(declined_on_10th(:short_of_funds, outages), usual) is some((21, :payday))
  expect next_charge(declined_on_10th(:bank_hold, outages), usual) is some((22, :scheduled))
}

test "a retry that never arrived is sent again, and isn't counted" {
  var renewal = declined_on_10th(:bank_hold)
  renewal.begin_charge(12)
  expect charge_due(renewal, usual, payday, 13) is none
  renewal.record_answer(13, :not_received)
  expect charge_due(renewal, usual, payday, 13) == :resend
  expect retries_used(renewal) == 0
}

test "reminders keep their distance, stop at the limit, and pause in an outage" {
  expired = declined_on_10th(:expired_card, Outages.between(12, 14))
  expect is_reminder_due(expired, usual, [], 10)
  expect [11, 12, 13, 14, 15].filter(day => is_reminder_due(expired, usual, [10], day)) == [15]
  expect not is_reminder_due(expired, usual, [10, 15], 20)
}

test "a bank's hold gets time to lift before the first reminder" {
  held = declined_on_10th(:bank_hold)
  expect [10, 11, 12].filter(day => is_reminder_due(held, usual, [], day)) == [12]
}

test "the days of an outage don't count toward the gap between reminders" {
  expired = declined_on_10th(:expired_card, Outages.between(11, 14))
  expect [14, 15, 16].filter(day => is_reminder_due(expired, usual, [10], day)) == [16]
}
