// A made-up subscriber: what the console knows about them, and what it has to find out.
import ../billing/calendar { Day, JuneDay }

pub type Usd = Decimal(2)

pub table Plan | title: Str | price: Usd {
  solo         | "Solo"     | 12.00
  plus         | "Plus"     | 29.00
  team         | "Team"     | 79.00
}

pub type Days = Int where 1 <= it <= 40

// `days_to_payday` counts from the renewal. It's the console's estimate, and can be a little out.
pub data Subscriber {
  id: Size,
  name: Text,
  plan: Plan = :plus,
  renews_on: JuneDay,
  days_to_payday: Days = 14,
  luck: Luck = Luck {},
}

pub fn Subscriber.payday(self) -> Day { @renews_on + @days_to_payday }

pub spec fn are_in_order(subscribers: [Subscriber]) -> Bool {
  every later in 0..subscribers.size {
    every earlier in 0..later {
      subscribers[earlier].renews_on <= subscribers[later].renews_on
    }
  }
}

// What's wrong with the card on file. Each `days` counts from the renewal.
pub type Trouble =
  | no_trouble
  | short_of_funds(days: Days)
  | bank_hold(days: Days)
  | expired_card(is_reissued: Bool)
  | closed_card

pub const max_lookup_days = 2
pub type LookupDays = Int where 1 <= it <= max_lookup_days

// All of a subscriber's luck is drawn in advance, so two policies always meet the same month. The
// code in billing/ is never given any of it.
pub data Luck {
  trouble: Trouble = :no_trouble,
  first_charge_times_out: Bool = false,
  // Whether a charge that times out has reached the bank anyway.
  timeouts_arrive: Bool = false,
  // How long the processor takes to find out what became of such a charge.
  lookup_days: LookupDays = 1,
  // This is none for someone who never acts on a reminder.
  habit: Habit? = none,
}

// How long the card network takes to pass on the card that replaced an expired one.
const reissue_days = 2

pub type CardSource = reissued_by_bank | answered_reminder | answered_notice

// Says whether a new card turns up today, for someone whose renewal failed on `failed_on`.
pub fn Luck.new_card(
  self,
  failed_on: Day,
  reminders: [Day],
  notice: Day?,
  today: Day,
) -> CardSource? {
  if @trouble == :expired_card(true) and today == failed_on + reissue_days {
    return :reissued_by_bank
  }

  habit = try @habit
  read_on = try habit.persuaded_on(reminders, notice)
  if today != read_on + habit.reply_days { return none }
  if read_on == notice { :answered_notice } else { :answered_reminder }
}

// This person adds a working card `reply_days` after they've read enough reminders. They don't read
// one that comes less than `patience` days after the one before. A final notice is one more
// reminder, which they always read.
pub data Habit { reminders_needed: Size = 1, reply_days: Days = 1, patience: Days = 1 }

// Returns the day by which they've read enough, given the days on which each was sent.
fn Habit.persuaded_on(self, reminders: [Day], notice: Day?) -> Day? {
  var read_count = 0
  for i, day in reminders {
    if i > 0 and day - reminders[i - 1] < @patience { continue }
    read_count += 1
    if read_count >= @reminders_needed { return day }
  }

  if read_count + 1 >= @reminders_needed { notice } else { none }
}

test "a reminder that comes too soon goes unread" {
  habit = Habit { reminders_needed: 2, reply_days: 1, patience: 3 }
  expect habit.persuaded_on([], none) == none
  expect habit.persuaded_on([1, 3, 5], none) == none
  expect habit.persuaded_on([1, 3, 6], none) == 6
  expect Luck { habit }.new_card(1, [1, 3, 6], none, 7) == :answered_reminder
}

test "a final notice is read however soon it comes, and counts as one reminder" {
  habit = Habit { reminders_needed: 2, reply_days: 1, patience: 3 }
  expect habit.persuaded_on([], 4) == none
  expect Luck { habit }.new_card(1, [1, 3], 4, 5) == :answered_notice
  expect Luck { habit }.new_card(1, [1, 4], 5, 5) == :answered_reminder
}
