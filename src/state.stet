// The saved data, and the changes that can be made to it.
import server/saved_state
import server/store
import ./names { Name }
import ./rejection { Rejection }
import ./roles { Role, Roles, Topic }
import ./steps { Steps }
import ./timeline { Event, Timeline }

// How far a sender's clock may be ahead of ours. Anything later hasn't happened yet.
const max_clock_skew = 5m

// The start of 1971. A system that has no date tends to send the first day of the year 1, 1900 or
// 1970.
const earliest = Moment.epoch() + 365 * 24h

// These quotas bound the time and the memory that a report takes.
const max_events = 10_000_000
const max_activities = 1_000
pub const max_case_events = 1_000
const max_tied_events = 50

// An activity is listed while it has events or a mark.
pub data Activity { role: Role = :work, events: Int = 0, topic: Topic = none }

pub type State {
  pub readonly cases: store.Table<Name, Timeline> = store.Table(),
  pub readonly activities: store.Table<Name, Activity> = store.Table(),
  event_count: Int = 0,
}

pub State is store.Tables

pub State is saved_state.Stored {
  // This runs after every change, and nothing is saved if a rule is broken.
  fn rules(before: State, after: State, edit tx: saved_state.Tx) {
    added = after.cases.total_change(before.cases, timeline => timeline.event_count())
    counts_match = added == after.event_count - before.event_count
      and added == after.activities.total_change(before.activities, activity => activity.events)
    tx.guard_rule("the counts of events match the cases", counts_match)

    // No change drops an event from a case, short of forgetting the whole case.
    if not tx.skips_proof {
      proved require every case: Name {
        every event: Event {
          if before.has_event(case, event) and after.cases.has(case) {
            after.has_event(case, event)
          }
        }
      }
    }

    // No change adds an event from before 1971, though older data may have some.
    if not tx.skips_proof {
      proved require every case: Name {
        every event: Event {
          if after.has_event(case, event) and is_before_1971(event) {
            before.has_event(case, event)
          }
        }
      }
    }
  }
}

pub const database = saved_state.Database<State>.new()

pub fn State.new() -> State { State {} }

pub type Recorded = new | duplicate

pub fn Recorded.reply(self) -> Text { "OK {@name}" }

pub spec fn State.has_event(self, case: Name, event: Event) -> Bool {
  @cases.row(case) is some(timeline) and timeline.has(event)
}

// 1970 had 365 days.
spec fn is_before_1971(event: Event) -> Bool { event.at.micros() < 365 * 86_400 * 1_000_000 }

pub spec fn State.has_events_of(self, earlier: State) -> Bool {
  every case: Name {
    every event: Event {
      if earlier.has_event(case, event) { @has_event(case, event) }
    }
  }
}

// Every case, in alphabetical order of their numbers.
pub spec fn State.timelines(self) -> [Timeline] { @cases.entries().map(entry => entry.1) }

// The steps of each of those cases. The reports' claims are about this list.
pub spec fn State.steps(self) -> [Steps] { @timelines().map(case => steps.of(case, @roles())) }

fn State.is_duplicate(self, case: Name, event: Event) -> Bool {
  claim result == @has_event(case, event)

  @cases.read(case, timeline => timeline.has(event)) == true
}

pub fn State.event_count_of(self, case: Name) -> Int {
  @cases.read(case, timeline => timeline.event_count()) else 0
}

// An event that was stored before there was an earliest time stays, and is a duplicate if it's sent
// again.
fn State.is_too_old(self, case: Name, event: Event) -> Bool {
  claim result == (is_before_1971(event) and not @has_event(case, event))

  event.at < earliest and not @is_duplicate(case, event)
}

pub fn State.record(edit self, case: Name, event: Event, now: Moment) -> Recorded {
  // An event that's accepted is kept, and no other event is lost or made up.
  claim if succeeds { @has_event(case, event) }
  claim every other: Event {
    other == event or @has_event(case, other) == (old self).has_event(case, other)
  }

  claim @cases.differs_only_at(old @cases, case)

  // Sending an event again changes nothing, and nor does one that's refused.
  claim (old self).has_event(case, event) == (succeeds and result is :duplicate)
  claim if fails or result is :duplicate { identical(self, old self) }

  // A new event is refused only if it's from before 1971 or from the future, or a quota is used up.
  claim fails
    == (not (old self).has_event(case, event)
      and (is_before_1971(event) or event.at > now + 5m or (old self).lacks_room(case, event)))
  claim @has_same_marks(old self)

  // One from before 1971 is told so, even if a quota is used up too.
  claim (fails Rejection.too_old)
    == (not (old self).has_event(case, event) and is_before_1971(event))

  if @admit(case, event, now) is :duplicate { return :duplicate }

  var known = @cases.get(case)
  if edit known is some(timeline) { timeline.add(event) }
  @cases.put(case, known else Timeline(event))
  @change_activity(event.work.activity, activity => { activity.events += 1 })
  @event_count += 1
  :new
}

// Decides what `record` would do. It doesn't copy the case, since there may be no memory for that.
pub fn State.admit(self, case: Name, event: Event, now: Moment) -> Recorded {
  if @is_too_old(case, event) { fail Rejection.too_old }

  (is_known, is_case_full) = @cases.read(
    case,
    timeline => (timeline.has(event), is_full(timeline, event.at)),
  ) else (false, false)
  if is_known { return :duplicate }
  if event.at > now + max_clock_skew { fail Rejection.future }
  if @event_count >= max_events { fail Rejection.full }
  @check_room_for_activity(event.work.activity)
  if is_case_full { fail Rejection.case_full }
  :new
}

// The limits are written out, as README.md gives them.
spec fn State.lacks_room(self, case: Name, event: Event) -> Bool {
  @event_count >= 10_000_000
    or (@activities.size() >= 1_000 and @activities.row(event.work.activity) is none)
    or (@cases.row(case) is some(timeline)
      and (timeline.ticks.sum(tick => tick.work.size) >= 1_000
        or timeline.ticks.any(tick => tick.at == event.at and tick.work.size >= 50)))
}

fn is_full(timeline: Timeline, at: Moment) -> Bool {
  timeline.event_count() >= max_case_events or timeline.event_count_at(at) >= max_tied_events
}

// Removes a case with all of its events.
pub fn State.forget(edit self, case: Name) {
  claim succeeds == (old @cases).has(case)
  claim not @cases.has(case) and @cases.differs_only_at(old @cases, case)
  claim @has_same_marks(old self)

  timeline = @cases.get(case) else fail Rejection.no_such_case
  for tick in timeline.ticks {
    invariant @has_same_marks(old self)

    for work in tick.work {
      @change_activity(work.activity, activity => { activity.events -= 1 })
    }
  }

  @cases.remove(case)
  @event_count -= timeline.event_count()
}

pub fn State.mark(edit self, name: Name, role: Role, topic: Topic = none) {
  claim succeeds == ((old @activities).has(name) or (old @activities).size() < 1_000)
  claim identical(@cases, old @cases)
  claim every other: Name {
    @mark_of(other) == if succeeds and other == name { role } else { (old self).mark_of(other) }
  }

  claim every other: Name {
    @topic_of(other) == if succeeds and other == name { topic } else { (old self).topic_of(other) }
  }

  @check_room_for_activity(name)
  @change_activity(name, activity => { activity = Activity { ..activity, role, topic } })
}

pub fn State.roles(self) -> Roles {
  claim every name: Name { result.of(name) == @mark_of(name) }
  claim every name: Name { result.topic_of(name) == @topic_of(name) }

  all = @activities.all().to_list()
  Roles {
    marked: Map.of(all, ((name, activity)) => (name, activity.role)),
    topics: Map.of_pairs(all.filter_map(((name, activity)) => (name, try activity.topic))),
  }
}

spec fn State.mark_of(self, name: Name) -> Role { @activities.row(name)?.role else :work }
spec fn State.topic_of(self, name: Name) -> Topic { (try @activities.row(name)).topic }

spec fn State.has_same_marks(self, other: State) -> Bool {
  every name: Name {
    @mark_of(name) == other.mark_of(name) and @topic_of(name) == other.topic_of(name)
  }
}

fn State.check_room_for_activity(self, name: Name) {
  if @activities.size() >= max_activities and not @activities.has(name) {
    fail Rejection.many_activities
  }
}

fn State.change_activity(edit self, name: Name, change: fn(edit Activity)) {
  var activity = @activities.get(name) else Activity {}
  change(edit activity)
  if activity == Activity {} { @activities.remove(name) } else { @activities.put(name, activity) }
}
