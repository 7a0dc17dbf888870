// Adds up the waits of all cases by where they happened, and picks the places that cost most time.
import ./elapsed { Elapsed }
import ./roles { Roles }
import ./state { State }
import ./timeline { Timeline }
import ./waits { Wait }

pub data Total { cases: Int = 0, waits: Int = 0, time: Elapsed = Elapsed {} }

// Returns a total for each place. Waits for which `place_of` returns none aren't counted.
pub fn add_up<P: Key + Copy + Owned>(
  state: State,
  now: Moment,
  place_of: pure fn(Wait) -> P?,
) -> Map<P, Total> {
  roles = state.roles()
  var totals = Map<P, Total>()
  for row in state.cases.all() {
    var visited = Set<P>()
    for wait in waits.of(row.value(), roles, now) {
      place = place_of(wait) else continue
      edit total = totals.get_or_insert(place, Total {})
      total.waits += 1
      total.time.add(wait.length)
      if visited.add(place) { total.cases += 1 }
    }
  }

  totals
}

// The cases, by how many of the places that they waited at are shown.
pub data Coverage {
  shown: Int = 0,         // all
  partly_shown: Int = 0,  // some
  left_out: Int = 0,      // none
  unaffected: Int = 0,    // They didn't wait at any place of this kind.
}

spec fn Coverage.cases(self) -> Int { @shown + @partly_shown + @left_out + @unaffected }

pub data Ranking<P: Copy + Owned> { shown: List<(P, Total)>, coverage: Coverage }

pub fn longest<P: Key + Copy + Owned>(
  state: State,
  now: Moment,
  limit: Size,
  place_of: pure fn(Wait) -> P?,
) -> Ranking<P> {
  claim result.coverage.cases() == state.cases.size()
  claim result.coverage.is_of(
    state.timelines()
      .map(case => seen_of(places_of(case, state.roles(), now, place_of), places_in(result.shown)))
  )

  var shown = add_up(state, now, place_of).map((place, total) => (place, total))
  shown.sort_by(((_, total)) => -total.time.micros)
  shown.truncate(limit)

  coverage = coverage_of(state, now, places_in(shown), place_of)
  Ranking { shown, coverage }
}

fn places_in<P: Key + Copy + Owned>(shown: [(P, Total)]) -> Set<P> {
  claim every place: P { result.has(place) == shown.any(entry => entry.0 == place) }

  Set.of(shown.map(((place, _)) => place))
}

// One case can wait at several hidden places, so their own counts of cases can't be added up.
fn coverage_of<P: Key + Copy + Owned>(
  state: State,
  now: Moment,
  listed: Set<P>,
  place_of: pure fn(Wait) -> P?,
) -> Coverage {
  spec all =
    state.timelines().map(case => seen_of(places_of(case, state.roles(), now, place_of), listed))

  claim result.cases() == state.cases.size()
  claim result.is_of(all)

  roles = state.roles()
  var coverage = Coverage {}
  for row in state.cases.all() {
    invariant state.has_walked(coverage.cases(), _rest.rows_left())
    invariant coverage.is_of(all[..coverage.cases()])

    spec done = coverage.cases()
    prove state.cases.entries()[done].0 == row.key()
    prove identical(state.timelines()[done], row.value())

    places = places_of(row.value(), roles, now, place_of)
    prove all[done] == seen_of(places, listed)
    coverage.add(places, listed)
    prove all[..done + 1] == all[..done] + [all[done]]
  }

  coverage
}

fn places_of<P: Key + Copy + Owned>(
  timeline: Timeline,
  roles: Roles,
  now: Moment,
  place_of: pure fn(Wait) -> P?,
) -> List<P> {
  waits.of(timeline, roles, now).filter_map(place_of)
}

spec type Seen = shown | partly_shown | left_out | unaffected

spec fn seen_of<P: Key + Copy + Owned>(places: [P], listed: Set<P>) -> Seen {
  opaque
  if places.size == 0 { return :unaffected }
  if every place in places { listed.has(place) } { return :shown }
  if any place in places { listed.has(place) } { :partly_shown } else { :left_out }
}

spec fn Coverage.is_of(self, cases: [Seen]) -> Bool {
  @shown == cases.count(seen => seen is :shown)
    and @partly_shown == cases.count(seen => seen is :partly_shown)
    and @left_out == cases.count(seen => seen is :left_out)
    and @unaffected == cases.count(seen => seen is :unaffected)
}

fn Coverage.add<P: Key + Copy + Owned>(edit self, places: [P], listed: Set<P>) {
  spec seen = seen_of(places, listed)

  claim @shown == old @shown + Int(seen is :shown)
  claim @partly_shown == old @partly_shown + Int(seen is :partly_shown)
  claim @left_out == old @left_out + Int(seen is :left_out)
  claim @unaffected == old @unaffected + Int(seen is :unaffected)

  shown_waits = places.count(place => listed.has(place))
  if places.is_empty() {
    @unaffected += 1
  } else if shown_waits == 0 {
    @left_out += 1
  } else if shown_waits < places.size {
    @partly_shown += 1
  } else {
    @shown += 1
  }
}
