// Adds up the waits of all cases by where they happened, and picks the places that cost most time.
import ./elapsed { Elapsed }
import ./roles { Roles }
import ./state { State }
import ./steps { Steps }
import ./waits { Wait }
import ./walk

// A wait, with the place that it's counted at.
data Stop<P: Copy + Owned> { place: P, length: Duration }

// Waits for which `place_of` returns none aren't counted.
fn stops_of<P: Key + Copy + Owned>(
  steps: Steps,
  roles: Roles,
  now: Moment,
  place_of: pure fn(Wait) -> P?,
) -> List<Stop<P>> {
  claim if steps is some(timeline) {
    counted = waits.of(timeline, roles, now).filter(wait => place_of(wait) is not none)
    result.size == counted.size and every i, stop in result {
      place_of(counted[i]) == stop.place and stop.length == counted[i].length
    }
  } else {
    result.is_empty()
  }

  timeline = steps else return []
  waits.of(timeline, roles, now)
    .filter_map(wait => Stop { place: try place_of(wait), length: wait.length })
}

pub data Total { cases: Int = 0, waits: Int = 0, time: Elapsed = Elapsed {} }

// Returns a total for each place.
pub fn add_up<P: Key + Copy + Owned>(
  state: State,
  now: Moment,
  place_of: pure fn(Wait) -> P?,
) -> Map<P, Total> {
  spec cases = state.steps().map(case => stops_of(case, state.roles(), now, place_of))

  // Each wait is counted once, at its own place.
  claim every place: P { (result.get(place) else Total {}).is_of(cases, place) }

  roles = state.roles()
  var totals = Map<P, Total>()
  for done, case in walk.over(state, roles) {
    invariant _rest.is_at(done, state)
    invariant every place: P {
      (totals.get(place) else Total {}).is_of(cases[..done], place)
    }

    stops = stops_of(case, roles, now, place_of)
    prove identical(cases[done], stops)
    add_case(edit totals, stops)
  }

  totals
}

fn add_case<P: Key + Copy + Owned>(edit totals: Map<P, Total>, stops: [Stop<P>]) {
  claim every place: P {
    (totals.get(place) else Total {}).adds(stops, place, (old totals).get(place) else Total {})
  }

  var visited = Set<P>()
  for at, stop in stops {
    invariant every place: P { visited.has(place) == (waits_at(stops[..at], place) > 0) }
    invariant every place: P {
      (totals.get(place) else Total {}).adds(
        stops[..at],
        place,
        (old totals).get(place) else Total {},
      )
    }

    edit total = totals.get_or_insert(stop.place, Total {})
    total.waits += 1
    total.time.add(stop.length)
    if visited.add(stop.place) { total.cases += 1 }
  }
}

spec fn Total.is_of<P: Key + Copy + Owned>(self, cases: [List<Stop<P>>], place: P) -> Bool {
  @cases == cases.count(stops => waits_at(stops, place) > 0)
    and @waits == cases.sum(stops => waits_at(stops, place))
    and @time.micros == cases.sum(stops => micros_at(stops, place))
}

spec fn Total.adds<P: Key + Copy + Owned>(self, stops: [Stop<P>], place: P, before: Total) -> Bool {
  @cases == before.cases + Int(waits_at(stops, place) > 0)
    and @waits == before.waits + waits_at(stops, place)
    and @time.micros == before.time.micros + micros_at(stops, place)
}

spec fn waits_at<P: Key + Copy + Owned>(stops: [Stop<P>], place: P) -> Int {
  stops.count(stop => stop.place == place)
}

spec fn micros_at<P: Key + Copy + Owned>(stops: [Stop<P>], place: P) -> Int {
  stops.sum(stop => if stop.place == place { stop.length.micros() } else { 0 })
}

// The cases, by how many of the places that they waited at are shown.
pub data Coverage {
  shown: Int = 0,         // all
  partly_shown: Int = 0,  // some
  left_out: Int = 0,      // none
  unaffected: Int = 0,    // They didn't wait at any place of this kind.
}

spec fn Coverage.cases(self) -> Int { @shown + @partly_shown + @left_out + @unaffected }

pub data Ranking<P: Copy + Owned> { shown: List<(P, Total)>, coverage: Coverage }

pub fn longest<P: Key + Copy + Owned>(
  state: State,
  now: Moment,
  limit: Size,
  place_of: pure fn(Wait) -> P?,
) -> Ranking<P> {
  spec totals = add_up(state, now, place_of)

  claim result.coverage.cases() == state.cases.size()
  claim result.coverage.is_of(
    state.steps()
      .map(case => seen_of(stops_of(case, state.roles(), now, place_of), places_in(result.shown)))
  )

  // What's listed has its true total, from the longest, and nothing that's left out took longer.
  claim every (place, total) in result.shown { totals.get(place) == total }
  claim result.shown.size == min(limit, totals.size)
  claim every i, (place, total) in result.shown {
    every (other, earlier) in result.shown[..i] {
      other != place and earlier.time.micros >= total.time.micros
    }
  }

  claim every place, total in totals {
    result.shown.any(entry => entry.0 == place)
      or result.shown.all(entry => entry.1.time.micros >= total.time.micros)
  }

  var shown = add_up(state, now, place_of).map((place, total) => (place, total))
  shown.sort_by(((_, total)) => -total.time.micros)
  shown.truncate(limit)

  coverage = coverage_of(state, now, places_in(shown), place_of)
  Ranking { shown, coverage }
}

fn places_in<P: Key + Copy + Owned>(shown: [(P, Total)]) -> Set<P> {
  claim every place: P { result.has(place) == shown.any(entry => entry.0 == place) }

  Set.of(shown.map(((place, _)) => place))
}

// One case can wait at several hidden places, so their own counts of cases can't be added up.
fn coverage_of<P: Key + Copy + Owned>(
  state: State,
  now: Moment,
  listed: Set<P>,
  place_of: pure fn(Wait) -> P?,
) -> Coverage {
  spec all =
    state.steps().map(case => seen_of(stops_of(case, state.roles(), now, place_of), listed))

  claim result.cases() == state.cases.size()
  claim result.is_of(all)

  roles = state.roles()
  var coverage = Coverage {}
  for done, case in walk.over(state, roles) {
    invariant _rest.is_at(done, state) and coverage.cases() == done
    invariant coverage.is_of(all[..done])

    coverage.add(stops_of(case, roles, now, place_of), listed)
  }

  coverage
}

spec type Seen = shown | partly_shown | left_out | unaffected

spec fn seen_of<P: Key + Copy + Owned>(stops: [Stop<P>], listed: Set<P>) -> Seen {
  opaque
  if stops.size == 0 { return :unaffected }
  if every stop in stops { listed.has(stop.place) } { return :shown }
  if any stop in stops { listed.has(stop.place) } { :partly_shown } else { :left_out }
}

spec fn Coverage.is_of(self, cases: [Seen]) -> Bool {
  @shown == cases.count(seen => seen is :shown)
    and @partly_shown == cases.count(seen => seen is :partly_shown)
    and @left_out == cases.count(seen => seen is :left_out)
    and @unaffected == cases.count(seen => seen is :unaffected)
}

fn Coverage.add<P: Key + Copy + Owned>(edit self, stops: [Stop<P>], listed: Set<P>) {
  spec seen = seen_of(stops, listed)

  claim @shown == old @shown + Int(seen is :shown)
  claim @partly_shown == old @partly_shown + Int(seen is :partly_shown)
  claim @left_out == old @left_out + Int(seen is :left_out)
  claim @unaffected == old @unaffected + Int(seen is :unaffected)

  shown_waits = stops.count(stop => listed.has(stop.place))
  if stops.is_empty() {
    @unaffected += 1
  } else if shown_waits == 0 {
    @left_out += 1
  } else if shown_waits < stops.size {
    @partly_shown += 1
  } else {
    @shown += 1
  }
}
