// Adds up the waits of all cases by where they happened, and picks the places that cost most time.
import ./elapsed { Elapsed }
import ./state { State }
import ./waits { Wait }

pub data Total { cases: Int = 0, waits: Int = 0, time: Elapsed = Elapsed {} }

// Returns a total for each place. Waits for which `place_of` returns none aren't counted.
pub fn add_up<P: Key + Copy + Owned>(
  state: State,
  now: Moment,
  place_of: pure fn(Wait) -> P?,
) -> Map<P, Total> {
  roles = state.roles()
  var totals = Map<P, Total>()
  for row in state.cases.all() {
    var visited = Set<P>()
    for wait in waits.of(row.value(), roles, now) {
      place = place_of(wait) else continue
      edit total = totals.get_or_insert(place, Total {})
      total.waits += 1
      total.time.add(wait.length)
      if visited.add(place) { total.cases += 1 }
    }
  }

  totals
}

// The cases, by how many of the places that they waited at are shown.
pub data Coverage {
  shown: Int = 0,         // all
  partly_shown: Int = 0,  // some
  left_out: Int = 0,      // none
  unaffected: Int = 0,    // They didn't wait at any place of this kind.
}

spec fn Coverage.cases(self) -> Int { @shown + @partly_shown + @left_out + @unaffected }

pub data Ranking<P: Copy + Owned> { shown: List<(P, Total)>, coverage: Coverage }

pub fn longest<P: Key + Copy + Owned>(
  state: State,
  now: Moment,
  limit: Size,
  place_of: pure fn(Wait) -> P?,
) -> Ranking<P> {
  claim result.coverage.cases() == state.cases.size()

  var shown = add_up(state, now, place_of).map((place, total) => (place, total))
  shown.sort_by(((_, total)) => -total.time.micros)
  shown.truncate(limit)

  // One case can wait at several hidden places, so their own counts of cases can't be added up.
  shown_places = Set.of(shown.map(((place, _)) => place))
  roles = state.roles()
  var coverage = Coverage {}
  for row in state.cases.all() {
    invariant coverage.cases() + _rest.rows_left().size() == state.cases.size()

    places = waits.of(row.value(), roles, now).filter_map(place_of)
    coverage.add(places.size, shown_waits: places.count(place => shown_places.has(place)))
  }

  Ranking { shown, coverage }
}

fn Coverage.add(edit self, all_waits: Int, shown_waits: Int) {
  if all_waits == 0 {
    @unaffected += 1
  } else if shown_waits == 0 {
    @left_out += 1
  } else if shown_waits < all_waits {
    @partly_shown += 1
  } else {
    @shown += 1
  }
}
