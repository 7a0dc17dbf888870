// Folds rare routes away. A case is left out whole if any of its links is rare, so what's left is
// the true workflow of a known number of cases, and has no loose ends.
//
// Rarity goes by link and not by variation, since a loop that many cases take is spread over many
// variations, each of which may be rare.
import ./moves
import ./names { Name }
import ./routes { Route }
import ./variations { Census, Selection }

pub type Hundredths = Decimal(2)
pub type Percent = Hundredths where 0 <= it <= 100

pub fn read_percent(word: Str) -> Percent? { Percent.of(try Hundredths.read(word)) }

// A way of reaching a step: from another step, or with none before it.
data Entrance { from: Name?, to: Name }

// A link is rare if less than `threshold` of all cases took it.
pub fn fold(census: Census, threshold: Percent) -> Selection {
  claim result.shown.sum(group => group.cases) + result.left_out == census.cases
  claim every group in result.shown { census.counts.get(group.variation) == group.cases }

  var takers = Map<Entrance, Int>()
  for variation, cases in census.counts {
    for entrance in entrances_of(variation.route) { takers.get_or_insert(entrance, 0) += cases }
  }

  fewest = (census.cases * threshold.units).ceil_div(100_00)
  census.select(variation => {
    entrances_of(variation.route).all(entrance => takers[entrance] >= fewest)
  })
}

fn entrances_of(route: Route) -> Set<Entrance> {
  var entrances = Set<Entrance>()
  for to in route.stages[0].activities { entrances.add(Entrance { from: none, to }) }
  for move in moves.of(route) {
    entrances.add(Entrance { from: move.from.activity, to: move.to.activity })
  }

  entrances
}
