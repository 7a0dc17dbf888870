// How long cases take. An open case has only an age so far, which is kept apart from the times that
// completed cases took.
import ./roles { Roles }
import ./state { State }
import ./status
import ./timeline { Timeline }

pub data Durations {
  completed: List<Duration> = [],
  open_ages: List<Duration> = [],
  unclear: Int = 0,
  partial: Int = 0,
}

pub data Spread { shortest: Duration, median: Duration, p90: Duration, longest: Duration }

spec fn Durations.cases(self) -> Int { @completed.size + @open_ages.size + @unclear + @partial }

fn Durations.add(edit self, timeline: Timeline, roles: Roles, now: Moment) {
  claim @cases() == (old self).cases() + 1

  // Only a completed case adds a completion time, and that covers all of its events.
  claim @completed
    == if status.of(timeline, roles) is :completed {
      old @completed + [timeline.last().at - timeline.first().at]
    } else {
      old @completed
    }

  match status.of(timeline, roles) {
    :completed => @completed.push(timeline.last().at - timeline.first().at)
    :open => @open_ages.push(timeline.open_until(now) - timeline.first().at)
    :unclear => @unclear += 1
    :partial => @partial += 1
  }
}

pub fn measure(state: State, now: Moment) -> Durations {
  claim result.cases() == state.cases.size()

  roles = state.roles()
  var durations = Durations {}
  for row in state.cases.all() {
    invariant durations.cases() + _rest.rows_left().size() == state.cases.size()

    durations.add(row.value(), roles, now)
  }

  durations
}

// Each percentile is the shortest of the times that so many percent of them don't exceed.
pub fn spread_of(times: [Duration]) -> Spread? {
  if times.is_empty() { return none }
  sorted = times.sorted()
  Spread {
    shortest: sorted[0],
    median: percentile(sorted, 50),
    p90: percentile(sorted, 90),
    longest: percentile(sorted, 100),
  }
}

fn percentile(sorted: [Duration], percent: Int) -> Duration {
  sorted[(sorted.size * percent).ceil_div(100) - 1]
}
