// Tells the time that the agency spent between offices from the time that it spent within one.
import ./names { Name }
import ./timeline { Tick }
import ./waits { Wait }

pub data Handoff { from: Name, to: Name }

pub type Whereabouts =
  | between_offices(Handoff)
  | within_office
  | office_unknown  // Several offices share a timestamp, so we can't say which was first or last.

// Returns none unless the wait was the agency's and has ended.
pub fn whereabouts_of(wait: Wait) -> Whereabouts? {
  // No office is blamed for an applicant's time, or on the strength of a tie.
  claim (result is not none) == (wait.party is :agency and wait.to is not none)
  claim if result is some(:between_offices(handoff)) {
    handoff.from != handoff.to
      and wait.from.work.all(work => work.office == handoff.from)
      and wait.to is some(next)
      and next.work.all(work => work.office == handoff.to)
  }

  // And no handoff is missed, or passed off as time within an office.
  claim if result is some(found) and wait.to is some(next) {
    (found is :office_unknown) == (has_several_offices(wait.from) or has_several_offices(next))
      and if found is :within_office {
        every a in wait.from.work {
          every b in next.work { a.office == b.office }
        }
      }
  }

  if wait.party is not :agency { return none }
  next = try wait.to
  from = sole_office(wait.from) else return :office_unknown
  to = sole_office(next) else return :office_unknown
  if from == to { :within_office } else { :between_offices(Handoff { from, to }) }
}

spec fn has_several_offices(tick: Tick) -> Bool {
  any a in tick.work {
    any b in tick.work { a.office != b.office }
  }
}

pub fn of(wait: Wait) -> Handoff? {
  if whereabouts_of(wait) is some(:between_offices(handoff)) { handoff } else { none }
}

fn sole_office(tick: Tick) -> Name? {
  office = tick.work[0].office
  if tick.work.all(work => work.office == office) { office } else { none }
}

pub table Whereabouts.label(self) -> Str {
  :between_offices(_) => "between_offices"
  :within_office      => "within_office"
  :office_unknown     => "office_unknown"
}
