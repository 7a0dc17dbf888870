// What has happened in one case. Events with the same timestamp share a Tick, so no code can
// mistake their position for an order.
import server/store
import ./names { Name }

pub data Work { activity: Name, office: Name }
pub data Event { at: Moment, work: Work }

// All that happened at one timestamp. `work` is in alphabetical order, whichever arrived first.
pub data Tick { at: Moment, work: List<Work> }

pub type Timeline { pub readonly ticks: List<Tick> }
  claim @ticks.size > 0
  claim every tick in @ticks { tick.work.size > 0 }
  claim every i in 1..@ticks.size { @ticks[i - 1].at < @ticks[i].at }

pub Timeline is store.Row

pub fn Timeline.new(first: Event) -> Timeline {
  claim every event: Event { result.has(event) == (event == first) }

  Timeline { ticks: [Tick { at: first.at, work: [first.work] }] }
}

pub fn Timeline.has(self, event: Event) -> Bool {
  @ticks.any(tick => tick.at == event.at and tick.work.has(event.work))
}

pub fn Timeline.first(self) -> read Tick {
  claim @ticks.has(result) and every tick in @ticks { result.at <= tick.at }

  @ticks[0]
}

pub fn Timeline.last(self) -> read Tick {
  claim @ticks.has(result) and every tick in @ticks { tick.at <= result.at }

  @ticks[@ticks.size - 1]
}

// An open case has run until now, or a little longer if a sender's clock is ahead of ours.
pub fn Timeline.open_until(self, now: Moment) -> Moment { max(now, @last().at) }

pub fn Timeline.event_count(self) -> Int { @ticks.sum(tick => tick.work.size) }

pub fn Timeline.event_count_at(self, at: Moment) -> Int {
  @ticks.first_where(tick => tick.at == at)?.work.size else 0
}

pub fn Timeline.add(edit self, event: Event) {
  require not @has(event)

  // The event is added, and no other is lost or made up.
  claim every other: Event { @has(other) == (other == event or (old self).has(other)) }

  index = @ticks.find_where(tick => tick.at >= event.at) else @ticks.size
  if index < @ticks.size and @ticks[index].at == event.at {
    @ticks[index].work.push(event.work)
    @ticks[index].work.sort_by(work => (work.activity[..], work.office[..]))
  } else {
    @ticks.insert(index, Tick { at: event.at, work: [event.work] })
  }
}
