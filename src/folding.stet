// Folds rare routes away. A case is left out whole if any of its links is rare, so what's left is
// the true workflow of a known number of cases, and has no loose ends.
//
// Rarity goes by link and not by variation, since a loop that many cases take is spread over many
// variations, each of which may be rare.
import ./moves { Link }
import ./names { Name }
import ./routes { Route }
import ./variations { Census, Selection, Variation }

pub type Hundredths = Decimal(2)
pub type Percent = Hundredths where 0 <= it <= 100

pub fn read_percent(word: Str) -> Percent? { Percent.of(try Hundredths.read(word)) }

// A way of reaching a step: from another step, or with none before it.
data Entrance { from: Name?, to: Name }

// A link is rare if less than `threshold` of the census's cases took it.
pub fn fold(census: Census, threshold: Percent) -> Selection {
  claim result.shown.sum(group => group.cases) + result.left_out == census.cases
  claim every group in result.shown { census.counts.get(group.variation) == group.cases }
  claim every i in 0..result.shown.size {
    every j in 0..i { result.shown[i].variation != result.shown[j].variation }
  }

  // A case is left out exactly when it took a rare link.
  claim every variation, _ in census.counts {
    result.shown.any(group => group.variation == variation) == every entrance: Entrance {
      if entrance.is_in(variation.route) { is_common(census, entrance, threshold) }
    }
  }

  takers = count_takers(census)
  fewest = (census.cases * threshold.units).ceil_div(100_00)

  // Cases are whole, so rounding up makes the same links rare as the exact percentage does.
  prove every entrance: Entrance {
    ((takers.get(entrance) else 0) >= fewest) == is_common(census, entrance, threshold)
  }

  census.select(variation => is_usual(variation.route, takers, fewest))
}

spec fn is_common(census: Census, entrance: Entrance, threshold: Percent) -> Bool {
  takers_of(census.counts.entry_list(), entrance) * 100_00 >= census.cases * threshold.units
}

fn is_usual(route: Route, takers: Map<Entrance, Int>, fewest: Int) -> Bool {
  claim result == every entrance: Entrance {
    if entrance.is_in(route) { (takers.get(entrance) else 0) >= fewest }
  }

  entrances_of(route).all(entrance => takers[entrance] >= fewest)
}

spec fn Entrance.is_in(self, route: Route) -> Bool {
  from = @from else return route.has_at(0, @to)
  Link { from, to: @to }.is_in(route)
}

spec fn takers_of(counts: [MapEntry<Variation, Int>], entrance: Entrance) -> Int {
  counts.sum(entry => if entrance.is_in(entry.key.route) { entry.value } else { 0 })
}

fn count_takers(census: Census) -> Map<Entrance, Int> {
  claim every entrance: Entrance {
    (result.get(entrance) else 0) == takers_of(census.counts.entry_list(), entrance)
  }

  var takers = Map<Entrance, Int>()
  for variation, cases in census.counts {
    invariant every entrance: Entrance {
      (takers.get(entrance) else 0) + takers_of(_rest.entry_list(), entrance)
        == takers_of(census.counts.entry_list(), entrance)
    }

    add_takers(edit takers, entrances_of(variation.route), cases)
  }

  takers
}

fn add_takers(edit takers: Map<Entrance, Int>, entrances: Set<Entrance>, cases: Int) {
  claim every entrance: Entrance {
    (takers.get(entrance) else 0)
      == ((old takers).get(entrance) else 0) + if entrances.has(entrance) { cases } else { 0 }
  }

  for entrance in entrances { takers.get_or_insert(entrance, 0) += cases }
}

fn entrances_of(route: Route) -> Set<Entrance> {
  claim every entrance: Entrance { result.has(entrance) == entrance.is_in(route) }

  var entrances = Set<Entrance>()
  if route.stages.is_empty() { return entrances }
  for at, to in route.stages[0].activities {
    invariant every entrance: Entrance {
      entrances.has(entrance)
        == (entrance.from is none and route.stages[0].activities[..at].has(entrance.to))
    }

    entrances.add(Entrance { from: none, to })
  }

  all = moves.of(route)
  for at, move in all {
    invariant every entrance: Entrance {
      entrances.has(entrance)
        == if entrance.from is some(from) {
          all[..at].any(each => each.link() == Link { from, to: entrance.to })
        } else {
          route.has_at(0, entrance.to)
        }
    }

    entrances.add(Entrance { from: move.from.activity, to: move.to.activity })
  }

  prove every link: Link {
    every stage in 1..route.stages.size {
      if link.arrives_at(route, stage) {
        moves.times_made(all, stage, link) > 0 and all.any(move => move.link() == link)
      }
    }
  }

  entrances
}
