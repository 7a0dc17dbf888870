// Sorts cases into variations. Two cases are in the same one if they took the same route.
import ./roles { Roles }
import ./routes { Route }
import ./state { State }
import ./status { Status }
import ./steps { Steps }
import ./walk

pub data Variation { route: Route, status: Status }
pub data Group { variation: Variation, cases: Int }

pub spec fn cases_where(groups: [Group], test: fn(Variation) -> Bool) -> Int {
  groups.sum(group => if test(group.variation) { group.cases } else { 0 })
}

// Some of the variations, and the number of cases that are in none of those.
pub data Selection { shown: List<Group>, left_out: Int }

pub type Census { pub readonly counts: Map<Variation, Int> = Map(), pub readonly cases: Int = 0 }
  claim @cases == @counts.values().sum()
  claim every _, count in @counts { count > 0 }

pub fn variation_of(steps: Steps, roles: Roles) -> Variation {
  claim if steps is some(timeline) {
    result.route == routes.of(timeline) and result.status == status.of(timeline, roles)
  } else {
    result.route.stages.is_empty() and result.status is :open
  }

  // A case with no steps needs a variation too, and nothing has closed it.
  timeline = steps else return Variation { route: Route { stages: [] }, status: :open }
  Variation { route: routes.of(timeline), status: status.of(timeline, roles) }
}

pub fn Census.add(edit self, take variation: Variation) {
  // The case is counted in its own variation, and in no other.
  claim @cases == old @cases + 1
  claim every other: Variation {
    (@counts.get(other) else 0)
      == ((old @counts).get(other) else 0) + if other == variation { 1 } else { 0 }
  }

  @counts.get_or_insert(variation, 0) += 1
  @cases += 1
}

pub fn count_all(state: State) -> Census {
  claim result.cases == state.cases.size()

  // A variation's count is the number of cases that took it, so each case is in exactly one.
  claim every variation: Variation {
    (result.counts.get(variation) else 0) == takers(state.steps(), state.roles(), variation)
  }

  claim every variation, _ in result.counts {
    state.steps().any(steps => variation_of(steps, state.roles()) == variation)
  }

  count_where(state, _ => true)
}

pub spec fn takers(cases: [Steps], roles: Roles, variation: Variation) -> Int {
  cases.count(steps => variation_of(steps, roles) == variation)
}

// Counts just the cases that `keep` accepts, so that the others take no memory.
pub fn count_where(state: State, keep: pure fn(Steps) -> Bool) -> Census {
  spec kept = state.steps().filter(keep)

  claim result.cases == kept.size
  claim every variation: Variation {
    (result.counts.get(variation) else 0) == takers(kept, state.roles(), variation)
  }

  claim every variation, _ in result.counts {
    kept.any(steps => variation_of(steps, state.roles()) == variation)
  }

  roles = state.roles()
  var census = Census {}
  for done, case in walk.over(state, roles) {
    invariant _rest.is_at(done, state)
    invariant census.cases == state.steps()[..done].count(keep)
    invariant every variation: Variation {
      (census.counts.get(variation) else 0)
        == takers(state.steps()[..done].filter(keep), roles, variation)
    }

    if keep(case) { census.add(variation_of(case, roles)) }
  }

  prove every variation, _ in census.counts { takers(kept, roles, variation) > 0 }

  census
}

pub fn Census.commonest(self, limit: Size) -> Selection {
  claim result.shown.sum(group => group.cases) + result.left_out == @cases
  claim result.shown.size == min(limit, @counts.size)
  claim every group in result.shown { @counts.get(group.variation) == group.cases }
  claim every i in 0..result.shown.size {
    every j in 0..i { result.shown[i].variation != result.shown[j].variation }
  }

  // They're listed from the commonest, and none that's left out is commoner than one that's shown.
  claim every i in 1..result.shown.size { result.shown[i - 1].cases >= result.shown[i].cases }
  claim every variation, cases in @counts {
    result.shown.any(group => group.variation == variation)
      or result.shown.all(group => group.cases >= cases)
  }

  var shown = @counts.map((variation, cases) => Group { variation, cases })
  shown.sort_by(group => -group.cases)
  hidden = shown.split_off(min(limit, shown.size))
  Selection { shown, left_out: hidden.sum(group => group.cases) }
}

pub fn Census.select(self, keep: pure fn(Variation) -> Bool) -> Selection {
  claim result.shown.sum(group => group.cases) + result.left_out == @cases
  claim every group in result.shown { @counts.get(group.variation) == group.cases }
  claim every variation, _ in @counts {
    result.shown.any(group => group.variation == variation) == keep(variation)
  }

  claim every i in 0..result.shown.size {
    every j in 0..i { result.shown[i].variation != result.shown[j].variation }
  }

  var shown = List<Group>(), left_out = 0
  for variation, cases in @counts {
    invariant shown.sum(group => group.cases)
        + left_out
        + _rest.entry_list().sum(entry => entry.value)
      == @cases
    invariant every group in shown { not _rest.has(group.variation) }

    if keep(variation) { shown.push(Group { variation, cases }) } else { left_out += cases }
  }

  Selection { shown, left_out }
}
