// Builds cases for tests, in a short notation.
import ./names { Name }
import ./roles { Role, Roles, Topic }
import ./state { State }
import ./timeline { Event, Timeline, Work }

pub const first_day = Moment.from_seconds(1_767_225_600)  // 2026-01-01
pub const now = first_day + 100 * 24h

pub const marks: List<(Name, Role)> = [
  ("receive", :opens),
  ("ask", :asks),
  ("answer", :answers),
  ("decide", :closes),
]

pub fn usual_roles() -> Roles { Roles { marked: Map.of_pairs(marks) } }

pub const topic_marks: List<(Name, Role, Topic)> = [
  ("søknad", :opens, none),
  ("vedtak", :closes, none),
  ("be_lege", :asks, "lege"),
  ("purr_lege", :asks, "lege"),
  ("lege_inn", :answers, "lege"),
  ("be_inntekt", :asks, "inntekt"),
  ("inntekt_inn", :answers, "inntekt"),
]

pub const aside_marks: List<(Name, Role, Topic)> = [
  ("søknad", :opens, none),
  ("vedtak", :closes, none),
  ("be_lege", :asks, "lege"),
  ("lege_inn", :answers, "lege"),
  ("notat", :aside, none),
  ("telefon", :aside, none),
]

pub const late_marks: List<(Name, Role, Topic)> = [
  ("søknad", :opens, none),
  ("vedtak", :closes, none),
  ("be_lege", :asks, "lege"),
  ("lege_inn", :answers, "lege"),
  ("svar", :answers, none),
  ("notat", :aside, none),
]

pub const cases_with_notes_around: [Str] = [
  "notat 1, søknad 3, vedtak 10, telefon 20",
  "søknad 1, vedtak+notat 5",
]

// Reads a case such as "søknad 1, be_lege+be_inntekt@bodø 2", whose numbers are days of January
// 2026. The office is oslo unless `@` says.
pub fn dated_events(case: Str) -> List<Event> {
  var events = List<Event>()
  for stage in case.split(',') {
    [activities, day] = stage.words().list() else panic("that isn't a stage")
    at = first_day + ((day.to_int() else panic("that isn't a day")) - 1) * 24h
    for part in activities.split('+') {
      (activity, office) = part.cut('@')
      events.push(Event { at, work: Work { activity, office: office else "oslo" } })
    }
  }

  events
}

// Returns a State with the marks that have topics, and these cases, numbered from 1.
pub fn state_with_topics(cases: [Str]) -> State { dated_state(topic_marks, cases) }

// The same, with the marks that set notes and calls aside.
pub fn state_with_notes(cases: [Str]) -> State { dated_state(aside_marks, cases) }

// The same, with answers that have a topic and answers that have none.
pub fn state_with_answers(cases: [Str]) -> State { dated_state(late_marks, cases) }

fn dated_state(all_marks: [(Name, Role, Topic)], cases: [Str]) -> State {
  var state = State.new()
  for (activity, role, topic) in all_marks { state.mark(activity, role, topic) }
  for i, case in cases {
    for event in dated_events(case) { _ = state.record("{i + 1}", event, now) }
  }

  state
}

// Reads a story such as "receive check+ask@bodø - answer", in which each word is one day. `+` joins
// events with the same timestamp, `-` is a day with none, and the office is oslo unless `@` says.
pub fn events_of(story: Str) -> List<Event> {
  var events = List<Event>()
  for day, word in story.words().list() {
    if word == "-" { continue }
    for part in word.split('+') {
      (activity, office) = part.cut('@')
      work = Work { activity, office: office else "oslo" }
      events.push(Event { at: first_day + day * 24h, work })
    }
  }

  events
}

pub fn timeline_of(story: Str) -> Timeline {
  events = events_of(story)
  var timeline = Timeline(events[0])
  for event in events[1..] { timeline.add(event) }
  timeline
}

// Returns a State with the usual marks, and that many cases of each story, numbered from 1.
pub fn state_of(stories: [(Int, Str)]) -> State {
  var state = State.new()
  for (activity, role) in marks { state.mark(activity, role) }
  for (count, story) in stories {
    for _ in 0..count {
      case: Name = "{state.cases.size() + 1}"
      for event in events_of(story) { _ = state.record(case, event, now) }
    }
  }

  state
}
