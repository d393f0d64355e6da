// What the console notes as it follows a renewal. The timelines are written from this.
import ../billing/calendar { Day }
import ../billing/renewal { Outcome }
import ../billing/schedule { Occasion, Wait }
import ../world/subscriber { CardSource }

pub data Entry { day: Day, event: Event }

pub type Event =
  | charged(Occasion, Reply)
  | looked_up(Reply)
  | reminded(number: Size)
  | gave_notice(named_day: Day)
  | card_replaced(CardSource)
  | paused
  | canceled

// What the processor said of a charge, and what followed from that. An outcome of none is one that
// it didn't report.
pub data Reply { outcome: Outcome?, wait: Wait? = none, has_stretched_grace: Bool = false }

pub fn note(edit journal: List<Entry>, day: Day, event: Event) {
  journal.push(Entry { day, event })
}
