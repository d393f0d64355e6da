// A made-up subscriber: what the console knows about them, and what it has to find out.
import ../billing/calendar { Day, JuneDay }

pub type Usd = Decimal(2)

pub table Plan | title: Str | price: Usd {
  solo         | "Solo"     | 12.00
  plus         | "Plus"     | 29.00
  team         | "Team"     | 79.00
}

pub type Days = Int where 1 <= it <= 40

// `days_to_payday` counts from the renewal. It's the console's estimate, and can be a little out.
pub data Subscriber {
  id: Size,
  name: Text,
  plan: Plan = :plus,
  renews_on: JuneDay,
  days_to_payday: Days = 14,
  luck: Luck = Luck {},
}

pub fn Subscriber.payday(self) -> Day { @renews_on + @days_to_payday }

pub spec fn are_in_order(subscribers: [Subscriber]) -> Bool {
  every later in 0..subscribers.size {
    every earlier in 0..later {
      subscribers[earlier].renews_on <= subscribers[later].renews_on
    }
  }
}

// What's wrong with the card on file. Each `days` counts from the renewal.
pub type Trouble =
  | no_trouble
  | short_of_funds(days: Days)
  | bank_hold(days: Days)
  | expired_card(is_reissued: Bool)
  | closed_card

pub const max_lookup_days = 2
pub type LookupDays = Int where 1 <= it <= max_lookup_days

// All of a subscriber's luck is drawn in advance, so two policies always meet the same month. The
// code in billing/ is never given any of it.
pub data Luck {
  trouble: Trouble = :no_trouble,
  first_charge_times_out: Bool = false,
  // Whether a charge that times out has reached the bank anyway.
  timeouts_arrive: Bool = false,
  // How long the processor takes to find out what became of such a charge.
  lookup_days: LookupDays = 1,
  // This is none for someone who never acts on a reminder.
  habit: Habit? = none,
}

// How long the card network takes to pass on the card that replaced an expired one.
const reissue_days = 2

pub type CardSource = reissued_by_bank | added_by_subscriber

// Says whether a new card turns up today, for someone whose renewal failed on `failed_on`.
pub fn Luck.new_card(self, failed_on: Day, reminders: [Day], today: Day) -> CardSource? {
  if @trouble == :expired_card(true) and today == failed_on + reissue_days {
    return :reissued_by_bank
  }

  if (try @habit).replies_on(reminders) == today { :added_by_subscriber } else { none }
}

// This person adds a working card `reply_days` after they've read enough reminders. They don't read
// one that comes less than `patience` days after the one before.
pub data Habit { reminders_needed: Size = 1, reply_days: Days = 1, patience: Days = 1 }

// Returns the day on which they add a card, given the days on which reminders were sent.
fn Habit.replies_on(self, reminders: [Day]) -> Day? {
  var read_count = 0
  for i, day in reminders {
    if i > 0 and day - reminders[i - 1] < @patience { continue }
    read_count += 1
    if read_count >= @reminders_needed { return day + @reply_days }
  }

  none
}

test "a reminder that comes too soon goes unread" {
  habit = Habit { reminders_needed: 2, reply_days: 1, patience: 3 }
  expect habit.replies_on([]) == none
  expect habit.replies_on([1, 3, 5]) == none
  expect habit.replies_on([1, 3, 6]) == 7
}
