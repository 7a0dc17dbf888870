// Builds cases for tests, in a short notation.
import ./names { Name }
import ./roles { Role, Roles, Topic }
import ./state { State }
import ./timeline { Event, Timeline, Work }

pub const first_day = Moment.from_seconds(1_767_225_600)  // 2026-01-01
pub const now = first_day + 100 * 24h

pub const marks: List<(Name, Role)> = [
  ("receive", :opens),
  ("ask", :asks),
  ("answer", :answers),
  ("decide", :closes),
]

pub fn usual_roles() -> Roles { Roles { marked: Map.of_pairs(marks) } }

pub const topic_marks: List<(Name, Role, Topic)> = [
  ("søknad", :opens, none),
  ("vedtak", :closes, none),
  ("be_lege", :asks, "lege"),
  ("purr_lege", :asks, "lege"),
  ("lege_inn", :answers, "lege"),
  ("be_inntekt", :asks, "inntekt"),
  ("inntekt_inn", :answers, "inntekt"),
]

pub const aside_marks: List<(Name, Role, Topic)> = [
  ("søknad", :opens, none),
  ("vedtak", :closes, none),
  ("be_lege", :asks, "lege"),
  ("lege_inn", :answers, "lege"),
  ("notat", :aside, none),
  ("telefon", :aside, none),
]

pub const late_marks: List<(Name, Role, Topic)> = [
  ("søknad", :opens, none),
  ("vedtak", :closes, none),
  ("be_lege", :asks, "lege"),
  ("lege_inn", :answers, "lege"),
  ("svar", :answers, none),
  ("notat", :aside, none),
]

pub const cases_with_notes_around: [Str] = [
  "notat 1, søknad 3, vedtak 10, telefon 20",
  "søknad 1, vedtak+notat 5",
]

// Reads a case such as "receive, check+ask@bodø, answer 9", which is a list of timestamps. Each is
// midnight on the day of January 2026 that's given, or else on the next day. `+` joins events with
// the same timestamp, and the office is oslo unless `@` says.
pub fn events_of(case: Str) -> List<Event> {
  var events = List<Event>(), day = 0
  for stage in case.split(',') {
    (activities, date) = stage.trim().cut(' ')
    day = if date is some(digits) {
      digits.to_int() else panic("that isn't a day")
    } else {
      day + 1
    }

    for part in activities.split('+') {
      (activity, office) = part.cut('@')
      work = Work { activity, office: office else "oslo" }
      events.push(Event { at: first_day + (day - 1) * 24h, work })
    }
  }

  events
}

// Returns a State with the marks that have topics, and these cases, numbered from 1.
pub fn state_with_topics(cases: [Str]) -> State { dated_state(topic_marks, cases) }

// The same, with the marks that set notes and calls aside.
pub fn state_with_notes(cases: [Str]) -> State { dated_state(aside_marks, cases) }

// The same, with answers that have a topic and answers that have none.
pub fn state_with_answers(cases: [Str]) -> State { dated_state(late_marks, cases) }

fn dated_state(all_marks: [(Name, Role, Topic)], cases: [Str]) -> State {
  var state = State.new()
  for (activity, role, topic) in all_marks { state.mark(activity, role, topic) }
  for i, case in cases {
    for event in events_of(case) { _ = state.record("{i + 1}", event, now) }
  }

  state
}

pub fn timeline_of(case: Str) -> Timeline {
  events = events_of(case)
  var timeline = Timeline(events[0])
  for event in events[1..] { timeline.add(event) }
  timeline
}

// Returns a State with the usual marks, and that many cases of each case, numbered from 1.
pub fn state_of(cases: [(Int, Str)]) -> State {
  var state = State.new()
  for (activity, role) in marks { state.mark(activity, role) }
  for (count, case) in cases {
    for _ in 0..count {
      number: Name = "{state.cases.size() + 1}"
      for event in events_of(case) { _ = state.record(number, event, now) }
    }
  }

  state
}
