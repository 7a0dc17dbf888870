// How long cases take. An open case has only an age so far, which is kept apart from the times that
// completed cases took.
import ./roles { Roles }
import ./state { State }
import ./status { Status }
import ./steps { Steps }
import ./timeline { Timeline }
import ./walk

pub data Durations {
  completed: List<Duration> = [],
  open_ages: List<Duration> = [],
  unclear: Int = 0,
  partial: Int = 0,
  no_steps: Int = 0,  // These are open too, but have no first step to take an age from.
}

pub data Spread { shortest: Duration, median: Duration, p90: Duration, longest: Duration }

spec fn Durations.cases(self) -> Int {
  @completed.size + @open_ages.size + @unclear + @partial + @no_steps
}

spec fn Durations.is_of(self, cases: [Steps], roles: Roles, now: Moment) -> Bool {
  @completed == with_status(cases, roles, :completed).map(case => case.last().at - case.first().at)
    and @open_ages
      == with_status(cases, roles, :open).map(case => max(now, case.last().at) - case.first().at)
    and @unclear == with_status(cases, roles, :unclear).size
    and @partial == with_status(cases, roles, :partial).size
    and @no_steps == cases.count(steps => steps is none)
}

spec fn with_status(cases: [Steps], roles: Roles, wanted: Status) -> [Timeline] {
  cases.filter_map(steps => steps).filter(timeline => status.of(timeline, roles) == wanted)
}

fn Durations.add(edit self, steps: Steps, roles: Roles, now: Moment) {
  claim @cases() == (old self).cases() + 1

  // Only a completed case adds a completion time, and that covers all of its steps.
  claim @completed
    == if steps is some(timeline) and status.of(timeline, roles) is :completed {
      old @completed + [timeline.last().at - timeline.first().at]
    } else {
      old @completed
    }

  timeline = steps else {
    @no_steps += 1
    return
  }

  match status.of(timeline, roles) {
    :completed => @completed.push(timeline.last().at - timeline.first().at)
    :open => @open_ages.push(timeline.open_until(now) - timeline.first().at)
    :unclear => @unclear += 1
    :partial => @partial += 1
  }
}

pub fn measure(state: State, now: Moment) -> Durations {
  spec cases = state.steps()

  claim result.cases() == state.cases.size()

  // Each case is counted under its own status, with its own time.
  claim result.is_of(cases, state.roles(), now)

  roles = state.roles()
  var durations = Durations {}
  for done, case in walk.over(state, roles) {
    invariant _rest.is_at(done, state) and durations.cases() == done
    invariant durations.is_of(cases[..done], roles, now)

    durations.add(case, roles, now)
    prove every wanted: Status {
      with_status(cases[..done + 1], roles, wanted)
        == with_status(cases[..done], roles, wanted) + with_status([case], roles, wanted)
    }
  }

  durations
}

// Each percentile is the shortest of the times that so many percent of them don't exceed.
pub fn spread_of(times: [Duration]) -> Spread? {
  claim (result is none) == times.is_empty()
  claim if result is some(spread) {
    times.has(spread.shortest) and every time in times { spread.shortest <= time <= spread.longest }
  }

  claim if result is some(spread) {
    is_percentile(spread.median, times, 50)
      and is_percentile(spread.p90, times, 90)
      and times.has(spread.longest)
  }

  if times.is_empty() { return none }
  sorted = times.sorted()
  Spread {
    shortest: sorted[0],
    median: percentile(sorted, 50),
    p90: percentile(sorted, 90),
    longest: percentile(sorted, 100),
  }
}

spec fn is_percentile(found: Duration, times: [Duration], percent: Int) -> Bool {
  times.has(found)
    and times.count(time => time <= found) * 100 >= times.size * percent
    and times.count(time => time < found) * 100 < times.size * percent
}

fn percentile(sorted: [Duration], percent: Int) -> Duration {
  proved require sorted.size > 0 and sorted.is_sorted() and 0 < percent <= 100
  claim is_percentile(result, sorted, percent)

  sorted[(sorted.size * percent).ceil_div(100) - 1]
}
