// Makes up the subscribers. The rates are invented, and are higher than a real business would see.
import random { Rng }
import ../billing/calendar { JuneDay, days_in_month }
import ./subscriber { Days, Habit, Luck, Plan, Subscriber, Trouble, are_in_order, max_lookup_days }

pub const usual_seed = 1
pub const max_renewals_per_day = 130

const first_names = """
  Ada Amara Anders Anika Arjun Beatriz Bruno Camille Chen Dara Diego Elena Emeka Esme Farid Freya
  Gabriel Grace Hana Hugo Imani Ines Ivan Jamal Jonas Julia Kai Keiko Lars Layla Leo Lucia Malik
  Marta Mateo Mei Nadia Nikhil Noor Olga Omar Oscar Paloma Priya Quinn Rafael Rosa Sami Sofia Tariq
  Tess Theo Uma Valentina Wei Willa Xavier Yara Yusuf Zoe
  """

const last_names = """
  Abara Adler Alvarez Bakker Banerjee Bianchi Brandt Campbell Castillo Cho Costa Dang Demir Diallo
  Dubois Eriksen Farah Ferreira Fischer Garcia Gupta Haddad Hansen Horvat Ibrahim Ito Jensen Kaplan
  Kaur Kim Kowalski Larsen Levy Lindqvist Mbeki Mendoza Moreau Murphy Nakamura Nguyen Novak Okafor
  Olsen Osei Park Patel Petrov Quiroga Rahman Reyes Rossi Santos Sato Silva Tanaka Torres Ueda Varga
  Walsh Weber Yilmaz Zhang
  """

pub fn generate(seed: Int) -> List<Subscriber> {
  claim are_in_order(result)
  claim every i in 0..result.size { result[i].id == i }

  var rng = random.new(seed)
  names = shuffled_names(edit rng)
  var subscribers = List<Subscriber>()
  for renews_on in 1..=days_in_month {
    invariant are_in_order(subscribers) and every it in subscribers { it.renews_on <= renews_on }

    for _ in 0..rng.between(90, max_renewals_per_day) {
      invariant are_in_order(subscribers) and every it in subscribers { it.renews_on <= renews_on }

      id = subscribers.size
      subscribers.push(draw_subscriber(edit rng, id, names[id % names.size], renews_on))
    }
  }

  subscribers
}

fn shuffled_names(edit rng: Rng) -> List<Text> {
  var names = List<Text>()
  for first in first_names.words() {
    for last in last_names.words() { names.push("{first} {last}") }
  }

  rng.shuffle(edit names)
  names
}

fn draw_subscriber(edit rng: Rng, id: Size, name: Str, renews_on: JuneDay) -> Subscriber {
  days_between_paydays = if rng.chance(0.7) { 14 } else { 30 }
  days_to_payday = rng.between(1, days_between_paydays - 1)
  luck = Luck {
    trouble: draw_trouble(edit rng, days_to_payday),
    first_charge_times_out: rng.chance(0.035),
    timeouts_arrive: rng.chance(0.55),
    lookup_days: if rng.chance(0.7) { 1 } else { max_lookup_days },
    habit: draw_habit(edit rng),
  }

  Subscriber { id, name, plan: plan_for(rng.below(100)), renews_on, days_to_payday, luck }
}

table plan_for(percentile: Int) -> Plan {
  0..=44  => :solo
  45..=84 => :plus
  else    => :team
}

fn draw_trouble(edit rng: Rng, days_to_payday: Days) -> Trouble {
  days_paid_late = if rng.chance(0.25) { rng.between(1, 3) } else { 0 }
  match rng.below(100) {
    0..=8 => :short_of_funds(days_to_payday + days_paid_late)
    9..=12 => :bank_hold(rng.between(1, 6))
    13..=17 => :expired_card(rng.chance(0.4))
    18..=19 => :closed_card
    else => :no_trouble
  }
}

fn draw_habit(edit rng: Rng) -> Habit? {
  if rng.chance(0.35) { return none }
  Habit {
    reminders_needed: rng.between(1, 4),
    reply_days: rng.between(1, 3),
    patience: rng.between(1, 3),
  }
}
