// The days on which the payment processor is down.
import json { Json }
import ./calendar { Day, JuneDay, date, days_in_month }

// There's a bit for each day of June, so that thousands of renewals can each keep a copy.
pub data Outages { bits: u32 = 0 }
pub Outages is Json

// One unbroken run of days.
pub data Outage { key first: JuneDay, last: JuneDay }

pub fn Outages.is_down(self, day: Day) -> Bool {
  1 <= day <= days_in_month and ((@bits >> day) & 1) == 1
}

// A saved value may have bits for days outside June, which mean nothing.
const june_bits: u32 = 0x7fff_fffe

pub fn Outages.is_empty(self) -> Bool {
  claim result == every day: JuneDay { not @is_down(day) }

  (@bits & june_bits) == 0
}

pub fn Outages.set(edit self, day: JuneDay, is_down: Bool) {
  claim @is_down(day) == is_down
  claim every other: JuneDay { other == day or @is_down(other) == (old self).is_down(other) }

  bit = u32(1) << day
  @bits = if is_down { @bits | bit } else { @bits & ~bit }
}

pub fn Outages.set_all(edit self, outage: Outage, is_down: Bool) {
  claim every day: JuneDay {
    @is_down(day)
      == if outage.first <= day <= outage.last { is_down } else { (old self).is_down(day) }
  }

  for day in outage.first..=outage.last { @set(day, is_down) }
}

pub fn Outages.between(first: JuneDay, last: JuneDay) -> Outages {
  var outages = Outages {}
  outages.set_all(Outage { first, last }, true)
  outages
}

// Nobody is warned of an outage. On its first day, charges go out as usual and time out, and only
// from the second day does the console know to hold them back.
pub fn Outages.is_known_down(self, day: Day) -> Bool { @is_down(day) and @is_down(day - 1) }

// Counts the days on which the processor was up, from `start` until the day before `end`.
pub spec fn days_up(outages: Outages, start: Day, end: Day) -> Int {
  decreases end - start

  if end <= start { return 0 }
  days_up(outages, start, end - 1) + if outages.is_down(end - 1) { 0 } else { 1 }
}

pub fn Outages.working_days_since(self, start: Day, today: Day) -> Int {
  claim result == days_up(self, start, today)

  var count = 0
  for day in start..today {
    if not @is_down(day) { count += 1 }
  }

  count
}

pub fn Outages.list(self) -> List<Outage> {
  var runs = List<Outage>()
  for day in 1..=days_in_month {
    if not @is_down(day) { continue }
    if @is_down(day - 1) {
      runs[runs.size - 1].last = day
    } else {
      runs.push(Outage { first: day, last: day })
    }
  }

  runs
}

pub fn Outage.days(self) -> Int { @last - @first + 1 }

pub fn Outage.dates(self) -> Text {
  if @first == @last { date(@first) } else { "{date(@first)}–{@last}" }
}
