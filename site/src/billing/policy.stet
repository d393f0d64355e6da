// What the billing team can adjust. Its gaps, grace and notice count only days with no outage.
import json { Json }

pub type Count = Int where 0 <= it <= 6
pub type Gap = Int where 1 <= it <= 7
pub type Grace = Int where 1 <= it <= 21
pub type DaysOrOff = Int where 0 <= it <= 7

pub data Policy {
  retries: Count = 2,
  waits_for_payday: Bool = true,
  funds_gap: Gap = 2,
  hold_gap: Gap = 1,
  reminders: Count = 2,
  reminder_gap: Gap = 2,
  grace_days: Grace = 7,
  notice_days: DaysOrOff = 0,
  saves_last_retry: Bool = false,
  stretch_days: DaysOrOff = 0,
  retries_on_weekdays_only: Bool = false,
}

pub Policy is Json

// The days that are added to someone's grace if they're short of funds. It's stretched all the way
// to their payday, or not at all.
pub fn Policy.stretch_for(self, days_to_payday: Int) -> DaysOrOff {
  is_in_reach = @grace_days < days_to_payday <= @grace_days + @stretch_days
  if is_in_reach { days_to_payday - @grace_days } else { 0 }
}

// The numbers in a policy, each of which gets a slider.
pub table Knob | title: Str          | least: Int | most: Int | is_days: Bool {
  grace_days   | "Grace period"      | 1          | 21        | true
  retries      | "Retries"           | 0          | 6         | false
  funds_gap    | "Retry funds every" | 1          | 7         | true
  hold_gap     | "Retry holds every" | 1          | 7         | true
  reminders    | "Reminders"         | 0          | 6         | false
  reminder_gap | "Remind every"      | 1          | 7         | true
  notice_days  | "Final notice"      | 0          | 7         | true
  stretch_days | "Stretch to payday" | 0          | 7         | true
}

pub fn Knob.is_off(self, value: Int) -> Bool { @is_days and value == 0 }

pub fn Knob.describe(self, value: Int) -> Text {
  if @is_off(value) { return "Off" }
  if @is_days { value.with_noun("day", "days") } else { "{value}" }
}

pub fn Policy.get(self, knob: Knob) -> Int {
  match knob {
    :grace_days => @grace_days
    :retries => @retries
    :funds_gap => @funds_gap
    :hold_gap => @hold_gap
    :reminders => @reminders
    :reminder_gap => @reminder_gap
    :notice_days => @notice_days
    :stretch_days => @stretch_days
  }
}

pub fn Policy.turned(self, knob: Knob, value: Int) -> Policy {
  require knob.least <= value <= knob.most
  claim every switch: Switch { result.is_on(switch) == @is_on(switch) }
  claim every other: Knob {
    result.get(other) == if other == knob { value } else { @get(other) }
  }

  match knob {
    :grace_days => Policy { ..self, grace_days: value }
    :retries => Policy { ..self, retries: value }
    :funds_gap => Policy { ..self, funds_gap: value }
    :hold_gap => Policy { ..self, hold_gap: value }
    :reminders => Policy { ..self, reminders: value }
    :reminder_gap => Policy { ..self, reminder_gap: value }
    :notice_days => Policy { ..self, notice_days: value }
    :stretch_days => Policy { ..self, stretch_days: value }
  }
}

// The choices in a policy that are either on or off.
pub table Switch           | title: Str {
  waits_for_payday         | "Wait for payday if funds are short"
  saves_last_retry         | "Save the last retry"
  retries_on_weekdays_only | "Retry on weekdays only"
}

pub fn Policy.is_on(self, switch: Switch) -> Bool {
  match switch {
    :waits_for_payday => @waits_for_payday
    :saves_last_retry => @saves_last_retry
    :retries_on_weekdays_only => @retries_on_weekdays_only
  }
}

pub fn Policy.switched(self, switch: Switch, is_on: Bool) -> Policy {
  claim every knob: Knob { result.get(knob) == @get(knob) }
  claim every other: Switch {
    result.is_on(other) == if other == switch { is_on } else { @is_on(other) }
  }

  match switch {
    :waits_for_payday => Policy { ..self, waits_for_payday: is_on }
    :saves_last_retry => Policy { ..self, saves_last_retry: is_on }
    :retries_on_weekdays_only => Policy { ..self, retries_on_weekdays_only: is_on }
  }
}

// Undoes a reset, but keeps each setting that's been changed since.
pub fn Policy.restored(self, before_reset: Policy) -> Policy {
  usual = Policy {}
  var merged = copy before_reset
  for knob in Knob.all {
    if @get(knob) != usual.get(knob) { merged = merged.turned(knob, @get(knob)) }
  }

  for switch in Switch.all {
    if @is_on(switch) != usual.is_on(switch) { merged = merged.switched(switch, @is_on(switch)) }
  }

  merged
}
