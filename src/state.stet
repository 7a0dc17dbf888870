// The saved data, and the changes that can be made to it.
import server/saved_state
import server/store
import ./names { Name }
import ./rejection { Rejection }
import ./roles { Role }
import ./timeline { Event, Timeline }

// How far a sender's clock may be ahead of ours. Anything later hasn't happened yet.
const max_clock_skew = 5m

// An activity is listed while it has events or a mark.
pub data Activity { role: Role = :work, events: Int = 0 }

pub type State {
  pub readonly cases: store.Table<Name, Timeline> = store.Table(),
  pub readonly activities: store.Table<Name, Activity> = store.Table(),
}

pub State is store.Tables

pub State is saved_state.Stored {
  fn rules(_before: State, _after: State, edit _tx: saved_state.Tx) {}
}

pub const database = saved_state.Database<State>.new()

pub fn State.new() -> State { State {} }

pub type Recorded = new | duplicate

pub spec fn State.has_event(self, case: Name, event: Event) -> Bool {
  @cases.row(case) is some(timeline) and timeline.has(event)
}

pub fn State.record(edit self, case: Name, event: Event, now: Moment) -> Recorded {
  // An event that's accepted is kept, and no other event is lost or made up.
  claim if succeeds { @has_event(case, event) }
  claim every other: Event {
    other == event or @has_event(case, other) == (old self).has_event(case, other)
  }

  claim @cases.differs_only_at(old @cases, case)

  // Sending an event again changes nothing, and nor does one that's refused.
  claim (old self).has_event(case, event) == (succeeds and result is :duplicate)
  claim if fails or result is :duplicate { identical(self, old self) }

  var known = @cases.get(case)
  if known is some(timeline) and timeline.has(event) { return :duplicate }
  if event.at > now + max_clock_skew { fail Rejection.future }

  if edit known is some(timeline) { timeline.add(event) }
  @cases.put(case, known else Timeline(event))
  @change_activity(event.work.activity, activity => { activity.events += 1 })
  :new
}

pub fn State.mark(edit self, name: Name, role: Role) {
  @change_activity(name, activity => { activity.role = role })
}

fn State.change_activity(edit self, name: Name, change: fn(edit Activity)) {
  var activity = @activities.get(name) else Activity {}
  change(edit activity)
  if activity == Activity {} { @activities.remove(name) } else { @activities.put(name, activity) }
}
