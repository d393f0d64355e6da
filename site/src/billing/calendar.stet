// Renewals fall due in June, and the last of them are followed into July.

pub const days_in_month = 30

// June 1 is day 1, and July 1 is day 31.
pub type Day = Int
pub type JuneDay = Int where 1 <= it <= days_in_month

pub fn day_of_month(day: Day) -> Int {
  if day <= days_in_month { day } else { day - days_in_month }
}

pub fn date(day: Day) -> Text {
  if day <= days_in_month { "June {day}" } else { "July {day_of_month(day)}" }
}

expect date(30) == "June 30" and date(31) == "July 1"

// June 1 is a Tuesday, and there are no holidays.
const first_monday = 7

pub fn is_weekend(day: Day) -> Bool { (day - first_monday).floor_mod(7) >= 5 }

pub fn monday_after(day: Day) -> Day { day + 7 - (day - first_monday).floor_mod(7) }

expect [1, 4, 5, 6, 7, 11, 12, 13, 14, 32, 33, 34, 35].filter(is_weekend) == [5, 6, 12, 13, 33, 34]
expect [1, 5, 6, 7, 33].map(monday_after) == [7, 7, 7, 14, 35]
