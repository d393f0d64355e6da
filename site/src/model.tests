// A second opinion for the tests, which shares no logic with the simulation. That one steps through
// the days. This one works out the date of each charge as if no new card would come, then dates the
// notice and the reminders around those, and last cuts them all short where a new card turns up.
import ./billing/outages { Outages }
import ./billing/policy { Policy }
import ./billing/renewal { Outcome }
import ./simulation/failure { Failure }
import ./simulation/stage { Stage }
import ./world/population
import ./world/subscriber { Subscriber }

pub data Sent { day: Int, heard_on: Int, outcome: Outcome, is_new_card: Bool }

pub data Warning { day: Int, names: Int }

pub data Fate {
  subscriber: Subscriber,
  is_due_in_outage: Bool,
  ends_on: Int,
  is_paid: Bool,
  charges: List<Sent>,
  reminders: List<Int>,
  notice: Warning?,
  grace_allowed: Int,
  grace: List<Int>,
  new_card_on: Int?,
}

// `down` lists the days on which the processor is down.
pub fn fates(policy: Policy = Policy {}, down: [Int] = []) -> List<Fate> {
  population.generate(population.usual_seed).map(it => fate_of(it, policy, down))
}

pub fn outages_on(down: [Int]) -> Outages {
  var outages = Outages {}
  for day in down { outages.set(day, true) }
  outages
}

// The days past due end on the day of the charge that took the money, or else at the cancellation.
pub fn Fate.days_late(self) -> Int {
  (@charges.first_where(it => it.outcome == :approved)?.day else @ends_on) - @subscriber.renews_on
}

pub fn Fate.is_late(self) -> Bool { @days_late() > 0 }

pub fn Fate.is_on_time_by(self, day: Int) -> Bool { not @is_late() and @ends_on <= day }

pub fn Fate.cost_in_cents(self) -> Int {
  letters = @reminders.size + if @notice is none { 0 } else { 1 }
  30 * @charges.size + 20 * letters + @subscriber.plan.price.units / 50 * @days_late()
}

pub fn Fate.net_cents(self) -> Int {
  (if @is_paid { @subscriber.plan.price.units } else { 0 }) - @cost_in_cents()
}

pub fn Fate.is_open_on(self, day: Int) -> Bool { @subscriber.renews_on <= day < @ends_on }

pub fn Fate.is_recovered_by(self, day: Int) -> Bool { @is_paid and @is_late() and @ends_on <= day }

pub fn Fate.is_canceled_by(self, day: Int) -> Bool { not @is_paid and @ends_on <= day }

pub fn Fate.stage_on(self, day: Int) -> Stage {
  if day < @subscriber.renews_on { return :upcoming }
  if @is_canceled_by(day) { return :canceled }
  if @is_recovered_by(day) { return :recovered }
  if @is_on_time_by(day) { return :paid }
  if is_in_doubt(@charges, day) { return :unknown }
  if day < @charges[0].day or day >= (@new_card_on else far_off) { return :held }
  Stage.from_name(@trouble().name) else panic("each decline has a stage of the same name")
}

pub fn Fate.failure_by(self, day: Int) -> Failure? {
  if day < @subscriber.renews_on or @is_on_time_by(day) { return none }
  if day >= (declined_on(@charges) else far_off) { return @trouble() }
  if @is_due_in_outage { :outage } else { :timeout }
}

fn Fate.trouble(self) -> Failure {
  match @subscriber.luck.trouble {
    :short_of_funds(_) => :short_of_funds
    :bank_hold(_) => :bank_hold
    :expired_card(_) => :expired_card
    :closed_card => :closed_card
    :no_trouble => panic("a good card was declined")
  }
}

pub fn worth(group: [Fate]) -> Text {
  "${group.sum(it => it.subscriber.plan.price.units / 100).with_commas()}"
}

// `allowed` is how many days of grace they get if they're declined.
type Case { who: Subscriber, policy: Policy, down: [Int], allowed: Int }

fn grace_for(who: Subscriber, policy: Policy) -> Int {
  is_in_reach = policy.grace_days < who.days_to_payday <= policy.grace_days + policy.stretch_days
  is_short = who.luck.trouble is :short_of_funds(_)
  if is_short and is_in_reach { who.days_to_payday } else { policy.grace_days }
}

pub fn fate_of(subscriber: Subscriber, policy: Policy, down: [Int]) -> Fate {
  allowed = grace_for(subscriber, policy)
  case = Case { who: subscriber, policy, down, allowed }
  var charges = case.first_card_charges()
  grace = case.grace_days(charges)
  var ends_on = paid_on(charges) else grace[allowed - 1]
  var notice = case.final_notice(charges)
  quiet_from = notice?.day else ends_on + 1
  var reminders = case.reminder_days(charges).filter(day => day < quiet_from)

  new_card_on = case.new_card_days(charges, reminders, notice).filter(day => day <= ends_on).min()
  if new_card_on is some(arrival) {
    reminders.retain(day => day < arrival)
    if quiet_from >= arrival { notice = none }
    charges.retain(it => it.day < arrival)
    if paid_on(charges) is none {
      charges += case.deliver(max(arrival, charges[charges.size - 1].heard_on), true)
    }

    ends_on = charges[charges.size - 1].heard_on
  }

  Fate {
    subscriber,
    is_due_in_outage: down.has(subscriber.renews_on),
    ends_on,
    is_paid: paid_on(charges) is not none,
    charges,
    reminders,
    notice,
    grace_allowed: allowed,
    grace: grace.filter(day => day < (new_card_on else far_off)),
    new_card_on,
  }
}

// No renewal takes this many days.
const far_off = 70

fn paid_on(charges: [Sent]) -> Int? { charges.first_where(it => it.outcome == :approved)?.heard_on }

fn declined_on(charges: [Sent]) -> Int? {
  charges.first_where(it => it.outcome is :declined(_))?.heard_on
}

fn is_in_doubt(charges: [Sent], day: Int) -> Bool { charges.any(it => it.day <= day < it.heard_on) }

fn Case.days_up_from(self, first: Int) -> List<Int> {
  List.filled_by(far_off, i => first + i).filter(day => not @down.has(day))
}

// The days that end with the processor up, and the bill known to be unpaid.
fn Case.days_owing(self, charges: [Sent]) -> List<Int> {
  first = declined_on(charges) else return []
  end = paid_on(charges) else far_off
  @days_up_from(first).filter(day => day < end and not is_in_doubt(charges, day))
}

fn Case.grace_days(self, charges: [Sent]) -> List<Int> {
  var days = @days_owing(charges).filter(day => day != declined_on(charges))
  days.truncate(@allowed)
  days
}

fn Case.first_card_charges(self) -> List<Sent> {
  var charges = @deliver(@who.renews_on, false)
  for number in 1..=@policy.retries {
    is_saved = @policy.saves_last_retry and number == @policy.retries
    day = @retry_day(charges, is_saved) else break
    charges += @deliver(day, false)
  }

  charges
}

fn Case.retry_day(self, charges: [Sent], is_saved: Bool) -> Int? {
  latest = charges[charges.size - 1]
  payday = @who.renews_on + @who.days_to_payday
  planned = match latest.outcome {
    :declined(:short_of_funds | :bank_hold) if is_saved => far_off
    :declined(:short_of_funds) if @policy.waits_for_payday and latest.day < payday => payday
    :declined(:short_of_funds) => @days_up_from(latest.heard_on)[@policy.funds_gap - 1] + 1
    :declined(:bank_hold) => @days_up_from(latest.heard_on)[@policy.hold_gap - 1] + 1
    else => return none
  }

  // The last chance comes on the morning after the last day of grace but one, outage or not.
  days = [try declined_on(charges)] + @grace_days(charges)
  if latest.day == days[@allowed] { return none }
  max(latest.heard_on, min(@retry_day_from(max(latest.heard_on, planned)), days[@allowed - 1] + 1))
}

pub const weekends = [5, 6, 12, 13, 19, 20, 26, 27, 33, 34, 40, 41, 47, 48, 54, 55, 61, 62]

// A retry that waits for Monday may meet an outage there, and that may hold it until a weekend.
fn Case.retry_day_from(self, planned: Int) -> Int {
  if not @policy.retries_on_weekdays_only { return planned }
  var day = planned
  while weekends.has(day) or (@down.has(day) and @down.has(day - 1)) { day += 1 }
  day
}

// Sends a charge as soon as no outage holds it, and again each time that it's found to be lost.
fn Case.deliver(self, from: Int, is_new_card: Bool) -> List<Sent> {
  luck = @who.luck
  var charges = List<Sent>(), day = from
  loop {
    if @down.has(day - 1) { day = @days_up_from(day)[0] }
    is_very_first = from == @who.renews_on and charges.is_empty()
    is_silent = @down.has(day) or (is_very_first and luck.first_charge_times_out)
    heard_on = if is_silent { @days_up_from(day + luck.lookup_days)[0] } else { day }
    is_lost = is_silent and not luck.timeouts_arrive
    outcome = if is_lost { Outcome.not_received } else { @bank_answer(day, is_new_card) }
    charges.push(Sent { day, heard_on, outcome, is_new_card })
    if not is_lost { return charges }
    day = heard_on
  }
}

fn Case.bank_answer(self, day: Int, is_new_card: Bool) -> Outcome {
  match @who.luck.trouble {
    _ if is_new_card => :approved
    :short_of_funds(days) if day < @who.renews_on + days => :declined(:short_of_funds)
    :bank_hold(days) if day < @who.renews_on + days => :declined(:bank_hold)
    :expired_card(_) => :declined(:expired_card)
    :closed_card => :declined(:closed_card)
    else => :approved
  }
}

fn Case.reminder_days(self, charges: [Sent]) -> List<Int> {
  start = declined_on(charges) else return []
  first_wait = if @who.luck.trouble is :bank_hold(_) { @policy.reminder_gap } else { 0 }
  var days = List<Int>(), earliest = @days_up_from(start)[first_wait]
  owing = @days_owing(charges)
  for _ in 0..@policy.reminders {
    day = owing.first_where(it => it >= earliest) else break
    days.push(day)
    earliest = @days_up_from(day)[@policy.reminder_gap]
  }

  days
}

// It goes on the day that has just so many days of grace after it, unless they've paid by then.
fn Case.final_notice(self, charges: [Sent]) -> Warning? {
  if @policy.notice_days == 0 { return none }
  days_after = min(@policy.notice_days, @allowed)
  days = [try declined_on(charges)] + @grace_days(charges)
  day = try days.get(@allowed - days_after)
  if paid_on(charges) == day { none } else { Warning { day, names: day + days_after } }
}

// Banks and people go by the calendar, and don't wait for the processor.
fn Case.new_card_days(self, charges: [Sent], reminders: [Int], notice: Warning?) -> List<Int> {
  start = declined_on(charges) else return []
  var days: List<Int> = if @who.luck.trouble == :expired_card(true) { [start + 2] } else { [] }
  habit = @who.luck.habit else return days
  var noticed = reminders.filter(day => not reminders.any(it => day - habit.patience < it < day))
  if notice is some(last) { noticed.push(last.day) }
  if noticed.get(max(habit.reminders_needed, 1) - 1) is some(day) {
    days.push(day + habit.reply_days)
  }

  days
}
