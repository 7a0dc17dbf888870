// Builds cases for tests, in a short notation.
import ./names { Name }
import ./roles { Role, Roles, Topic }
import ./state { State }
import ./timeline { Event, Timeline, Work }

pub const first_day = Moment.from_seconds(1_767_225_600)  // 2026-01-01
pub const now = first_day + 100 * 24h

// Reads a case such as "receive, check+ask@bodø, answer 9", which is a list of timestamps. Each is
// midnight on the day of January 2026 that's given, or else on the next day. `+` joins events with
// the same timestamp, and the office is oslo unless `@` says.
pub fn events_of(case: Str) -> List<Event> {
  var events = List<Event>(), day = 0
  for stage in case.split(',') {
    (activities, date) = stage.trim().cut(' ')
    day = if date is some(digits) {
      digits.to_int() else panic("that isn't a day")
    } else {
      day + 1
    }

    for part in activities.split('+') {
      (activity, office) = part.cut('@')
      work = Work { activity, office: office else "oslo" }
      events.push(Event { at: first_day + (day - 1) * 24h, work })
    }
  }

  events
}

pub fn timeline_of(case: Str) -> Timeline {
  events = events_of(case)
  var timeline = Timeline(events[0])
  for event in events[1..] { timeline.add(event) }
  timeline
}

// Adds events to the case with that number, which may be new.
pub fn add_events(edit state: State, number: Name, events: Str) {
  for event in events_of(events) { _ = state.record(number, event, now) }
}

// A simple agency, which has no topics and sets nothing aside.
const simple_marks: List<(Name, Role)> = [
  ("receive", :opens),
  ("ask", :asks),
  ("answer", :answers),
  ("decide", :closes),
]

pub fn simple_roles() -> Roles { Roles { marked: Map.of_pairs(simple_marks) } }

// Returns the simple agency with that many of each case, numbered from 1.
pub fn simple_agency(cases: [(Int, Str)]) -> State {
  var state = State.new()
  for (activity, role) in simple_marks { state.mark(activity, role) }
  for (count, case) in cases {
    for _ in 0..count { add_events(edit state, "{state.cases.size() + 1}", case) }
  }

  state
}

// A welfare agency, which asks about a doctor's letter and income, and sets notes and calls aside.
pub const welfare_marks: List<(Name, Role, Topic)> = [
  ("søknad", :opens, none),
  ("vedtak", :closes, none),
  ("be_lege", :asks, "lege"),
  ("purr_lege", :asks, "lege"),
  ("lege_inn", :answers, "lege"),
  ("be_inntekt", :asks, "inntekt"),
  ("inntekt_inn", :answers, "inntekt"),
  ("svar", :answers, none),
  ("notat", :aside, none),
  ("telefon", :aside, none),
]

// Returns the welfare agency with these cases, numbered from 1.
pub fn welfare_agency(cases: [Str]) -> State {
  var state = State.new()
  for (activity, role, topic) in welfare_marks { state.mark(activity, role, topic) }
  for i, case in cases { add_events(edit state, "{i + 1}", case) }
  state
}

pub const two_requests = "søknad 1, be_lege 2, be_inntekt 3, inntekt_inn 6, lege_inn 22, vedtak 25"

pub const cases_with_notes_around: [Str] = [
  "notat 1, søknad 3, vedtak 10, telefon 20",
  "søknad 1, vedtak+notat 5",
]

pub const cases_with_notes_between: [Str] = [
  "søknad 1, notat 2, vurdering 4, vedtak 6",
  "søknad 1, vurdering+telefon 3, notat 4, notat 5, vedtak 8",
  "søknad 1, vurdering 2, vedtak 3",
]

pub const cases_with_only_notes: [Str] = [
  "søknad 1, vedtak 3",
  "notat 2",
  "notat+telefon 4, notat 5",
]
