// Six subscribers whose months are easy to work out by hand. Under the usual policy, with no
// outage:
//
//   Ada   $12, June 1   pays on time.
//   Ben   $29, June 1   is short of funds, and is recovered on payday, June 5.
//   Cleo  $79, June 1   has a closed card, and is canceled on June 8.
//   Dev   $29, June 2   times out, and is found on June 3 to have paid on time.
//   Eve   $12, June 2   times out, is found on June 3 to have an expired card, and pays on June 5.
//   Finn  $79, June 4   pays on time.
import random { Rng }
import ../billing/outages { Outages }
import ../billing/policy { Policy }
import ../model { Fate, fate_of, outages_on }
import ../world/population
import ../world/subscriber { Habit, Luck, Plan, Subscriber, Trouble }
import ./month { Month }
import ./recovery { Recovery }

const short = Luck { trouble: :short_of_funds(4) }
const closed = Luck { trouble: :closed_card }
const unheard = Luck { first_charge_times_out: true, timeouts_arrive: true }
const expired = Luck { ..unheard, trouble: :expired_card(true) }

pub const six_subscribers: List<Subscriber> = [
  Subscriber { id: 0, name: "Ada", plan: :solo, renews_on: 1 },
  Subscriber { id: 1, name: "Ben", plan: :plus, renews_on: 1, days_to_payday: 4, luck: short },
  Subscriber { id: 2, name: "Cleo", plan: :team, renews_on: 1, luck: closed },
  Subscriber { id: 3, name: "Dev", plan: :plus, renews_on: 2, luck: unheard },
  Subscriber { id: 4, name: "Eve", plan: :solo, renews_on: 2, luck: expired },
  Subscriber { id: 5, name: "Finn", plan: :team, renews_on: 4 },
]

pub fn sample_month(outages: Outages = Outages {}) -> Month {
  Month(six_subscribers, Policy {}, outages)
}

// The outage that the page first offers to inject, and the longest that there can be.
pub const week_down = [11, 12, 13, 14, 15, 16, 17]
pub const june_down = List.filled_by(30, i => i + 1)

// Follows one of the page's own subscribers.
pub fn recovery_of(name: Str, chosen: Policy = Policy {}, down: [Int] = []) -> Recovery {
  found = population.generate(population.usual_seed).first_where(it => it.name == name)
  recovery.follow(found else panic("there's no such subscriber"), chosen, outages_on(down))
}

// Lists the day of each charge.
pub fn tries(followed: Recovery) -> List<Int> { followed.ledger.charges.map(it => it.day) }

pub data HardCase { who: Subscriber, policy: Policy, down: List<Int> }

pub fn HardCase.follow(self) -> Recovery { recovery.follow(@who, @policy, outages_on(@down)) }

// Generated values seldom bring a retry, a reminder, a new card and an outage within days of each
// other. These mostly do.
pub fn hard_cases(seed: Int) -> List<HardCase> {
  var rng = random.new(seed), cases = List<HardCase>()
  for id in 0..100 {
    share_down = rng.float() * 0.6
    var down = List<Int>()
    for day in 1..=30 {
      if rng.chance(share_down) { down.push(day) }
    }

    cases.push(HardCase { who: draw_unlucky(edit rng, id), policy: draw_policy(edit rng), down })
  }

  cases
}

pub data HardMonth { everyone: List<Subscriber>, policy: Policy, down: List<Int> }

// Puts the people of all the hard cases under the first case's policy and outages.
pub fn hard_month(seed: Int) -> HardMonth {
  cases = hard_cases(seed)
  everyone = cases.map(it => it.who).sorted_by(it => it.renews_on)
  HardMonth { everyone, policy: cases[0].policy, down: cases[0].down }
}

pub fn HardMonth.run(self) -> Month { Month(@everyone, @policy, outages_on(@down)) }

pub fn HardMonth.fates(self) -> List<Fate> { @everyone.map(it => fate_of(it, @policy, @down)) }

fn draw_unlucky(edit rng: Rng, id: Size) -> Subscriber {
  trouble: Trouble = match rng.below(10) {
    0..=3 => :short_of_funds(rng.between(1, 20))
    4..=6 => :bank_hold(rng.between(1, 20))
    7 => :expired_card(rng.chance(0.5))
    8 => :closed_card
    else => :no_trouble
  }

  habit = Habit {
    reminders_needed: rng.between(1, 4),
    reply_days: rng.between(1, 4),
    patience: rng.between(1, 4),
  }

  luck = Luck {
    trouble,
    first_charge_times_out: rng.chance(0.3),
    timeouts_arrive: rng.chance(0.5),
    lookup_days: rng.between(1, 2),
    habit: if rng.chance(0.5) { habit } else { none },
  }

  Subscriber {
    id,
    name: "Gus",
    plan: Plan.all[id % 3],
    renews_on: rng.between(1, 30),
    days_to_payday: rng.between(1, 14),
    luck,
  }
}

fn draw_policy(edit rng: Rng) -> Policy {
  longest_grace = if rng.chance(0.5) { 5 } else { 21 }
  Policy {
    retries: rng.between(0, 6),
    waits_for_payday: rng.chance(0.5),
    funds_gap: rng.between(1, 7),
    hold_gap: rng.between(1, 7),
    reminders: rng.between(0, 6),
    reminder_gap: rng.between(1, 7),
    grace_days: rng.between(1, longest_grace),
    notice_days: if rng.chance(0.5) { rng.between(1, 7) } else { 0 },
    saves_last_retry: rng.chance(0.5),
    stretch_days: if rng.chance(0.5) { rng.between(1, 7) } else { 0 },
    retries_on_weekdays_only: rng.chance(0.5),
  }
}
