// Renewals fall due in June, and the last of them are followed into July.

pub const days_in_month = 30

// June 1 is day 1, and July 1 is day 31.
pub type Day = Int
pub type JuneDay = Int where 1 <= it <= days_in_month

pub fn day_of_month(day: Day) -> Int {
  if day <= days_in_month { day } else { day - days_in_month }
}

pub fn date(day: Day) -> Text {
  if day <= days_in_month { "June {day}" } else { "July {day_of_month(day)}" }
}

expect date(30) == "June 30" and date(31) == "July 1"
