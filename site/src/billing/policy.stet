// What the billing team can adjust. Every number of days here counts only days with no outage.

pub type Count = Int where 0 <= it <= 6
pub type Gap = Int where 1 <= it <= 7
pub type Grace = Int where 1 <= it <= 21

pub data Policy {
  retries: Count = 2,
  waits_for_payday: Bool = true,
  funds_gap: Gap = 2,
  hold_gap: Gap = 1,
  reminders: Count = 2,
  reminder_gap: Gap = 2,
  grace_days: Grace = 7,
}
