// What has happened in one case. Events with the same timestamp share a Tick, so no code can
// mistake their position for an order.
import server/store
import ./names { Name }

pub data Work { activity: Name, office: Name }
pub data Event { at: Moment, work: Work }

// All that happened at one timestamp. `work` is in alphabetical order, whichever arrived first.
pub type Tick { pub readonly at: Moment, pub readonly work: List<Work> }
  claim every j in 1..@work.size { @work[j - 1].is_before(@work[j]) }

pub fn Work.is_before(self, other: Work) -> Bool {
  @activity < other.activity or (@activity == other.activity and @office < other.office)
}

fn Tick.add(edit self, work: Work) {
  proved require not @work.has(work)
  claim @at == old @at
  claim every other: Work {
    @work.has(other) == (other == work or (old @work).has(other))
  }

  @work.insert(@work.find_where(other => work.is_before(other)) else @work.size, work)
}

fn Tick.retain(edit self, keep: pure fn(Work) -> Bool) {
  claim @at == old @at
  claim every work: Work { @work.has(work) == ((old @work).has(work) and keep(work)) }

  @work.retain(keep)
}

pub type Timeline { pub readonly ticks: List<Tick> }
  claim @ticks.size > 0
  claim every tick in @ticks { tick.work.size > 0 }
  claim every i in 1..@ticks.size { @ticks[i - 1].at < @ticks[i].at }

pub Tick is store.Row
pub Timeline is store.Row

pub fn Timeline.new(first: Event) -> Timeline {
  claim every event: Event { result.has(event) == (event == first) }

  Timeline { ticks: [Tick { at: first.at, work: [first.work] }] }
}

pub fn Timeline.has(self, event: Event) -> Bool {
  @ticks.any(tick => tick.at == event.at and tick.work.has(event.work))
}

pub fn Timeline.first(self) -> read Tick {
  claim @ticks.has(result) and every tick in @ticks { result.at <= tick.at }

  @ticks[0]
}

pub fn Timeline.last(self) -> read Tick {
  claim @ticks.has(result) and every tick in @ticks { tick.at <= result.at }

  @ticks[@ticks.size - 1]
}

// An open case has run until now, or a little longer if a sender's clock is ahead of ours.
pub fn Timeline.open_until(self, now: Moment) -> Moment { max(now, @last().at) }

pub fn Timeline.event_count(self) -> Int { @ticks.sum(tick => tick.work.size) }

pub fn Timeline.event_count_at(self, at: Moment) -> Int {
  @ticks.first_where(tick => tick.at == at)?.work.size else 0
}

pub fn Timeline.add(edit self, event: Event) {
  proved require not @has(event)

  // The event is added, and no other is lost or made up.
  claim every other: Event { @has(other) == (other == event or (old self).has(other)) }

  index = @ticks.find_where(tick => tick.at >= event.at) else @ticks.size
  if index < @ticks.size and @ticks[index].at == event.at {
    @ticks[index].add(event.work)
  } else {
    @ticks.insert(index, Tick { at: event.at, work: [event.work] })
  }
}

// Returns just the events whose work passes the test, or none if there aren't any.
pub fn Timeline.only(take self, keep: pure fn(Work) -> Bool) -> Timeline? {
  claim every event: Event {
    (result is some(kept) and kept.has(event)) == ((old self).has(event) and keep(event.work))
  }

  var ticks = take @ticks
  for edit tick in ticks { tick.retain(keep) }
  prove every j in 0..ticks.size {
    every i in 0..j { ticks[i].at < ticks[j].at }
  }

  ticks.retain(tick => not tick.work.is_empty())
  prove every j in 0..ticks.size {
    every i in 0..j { ticks[i].at < ticks[j].at }
  }

  if ticks.is_empty() { none } else { Timeline { ticks } }
}

// Drops all that happened after the tick at `index`.
pub fn Timeline.end_at(edit self, index: Int) {
  require 0 <= index < @ticks.size

  claim every event: Event {
    @has(event) == ((old self).has(event) and event.at <= (old @ticks)[index].at)
  }

  @ticks.truncate(index + 1)
}

// A timeline keeps no trace of the order in which its events arrived.
pub proof fn arrival_order_is_lost(a: Timeline, b: Timeline) {
  require every event: Event { a.has(event) == b.has(event) }

  claim a == b

  prove every x in a.ticks {
    any y in b.ticks { x.at == y.at }
  } by {
    prove a.has(Event { at: x.at, work: x.work[0] })
  }

  prove every y in b.ticks {
    any x in a.ticks { x.at == y.at }
  } by {
    prove b.has(Event { at: y.at, work: y.work[0] })
  }

  prove every x in a.ticks {
    every y in b.ticks {
      if x.at == y.at { identical(x, y) }
    }
  } by {
    same_tick(a, b, x, y)
  }

  same_members_sorted(a.ticks, b.ticks, (x, y) => x.at < y.at)
}

proof fn same_tick(a: Timeline, b: Timeline, x: Tick, y: Tick) {
  require every event: Event { a.has(event) == b.has(event) }
  require a.ticks.has(x), b.ticks.has(y)

  claim if x.at == y.at { identical(x, y) }

  if x.at == y.at {
    prove every work in x.work { y.work.has(work) } by { prove a.has(Event { at: x.at, work }) }
    prove every work in y.work { x.work.has(work) } by { prove b.has(Event { at: y.at, work }) }
    same_members_sorted(x.work, y.work, (p, q) => p.is_before(q))
  }
}
