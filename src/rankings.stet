// Adds up the waits of all cases by where they happened, and picks the places that cost most time.
import ./elapsed { Elapsed }
import ./state { State }
import ./waits { Wait }

pub data Total { cases: Int = 0, waits: Int = 0, time: Elapsed = Elapsed {} }

// Returns a total for each place. Waits for which `place_of` returns none aren't counted.
pub fn add_up<P: Key + Copy + Owned>(
  state: State,
  now: Moment,
  place_of: pure fn(Wait) -> P?,
) -> Map<P, Total> {
  roles = state.roles()
  var totals = Map<P, Total>()
  for row in state.cases.all() {
    var visited = Set<P>()
    for wait in waits.of(row.value(), roles, now) {
      place = place_of(wait) else continue
      edit total = totals.get_or_insert(place, Total {})
      total.waits += 1
      total.time.add(wait.length)
      if visited.add(place) { total.cases += 1 }
    }
  }

  totals
}

// `left_out` is the number of cases that waited at any place that isn't shown.
pub data Ranking<P: Copy + Owned> { shown: List<(P, Total)>, left_out: Int }

pub fn longest<P: Key + Copy + Owned>(
  state: State,
  now: Moment,
  limit: Size,
  place_of: pure fn(Wait) -> P?,
) -> Ranking<P> {
  var shown = add_up(state, now, place_of).map((place, total) => (place, total))
  shown.sort_by(((_, total)) => -total.time.micros)
  shown.truncate(limit)

  // One case can wait at several hidden places, so their own counts of cases can't be added up.
  shown_places = Set.of(shown.map(((place, _)) => place))
  roles = state.roles()
  var left_out = 0
  for row in state.cases.all() {
    places = waits.of(row.value(), roles, now).filter_map(place_of)
    if not places.all(place => shown_places.has(place)) { left_out += 1 }
  }

  Ranking { shown, left_out }
}
