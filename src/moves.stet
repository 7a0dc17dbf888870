// The moves that a case made from one step straight to another. All that the workflow says about
// order comes from these.
import ./names { Name }
import ./routes { Route }
import ./timeline { Timeline }

// One time that a case took a step. `round` counts from 1, and `first_stage` is where round 1 was.
pub data Visit { activity: Name, round: Int, first_stage: Int }

// `to` is in the stage numbered `stage`, and `from` is in the one before it.
pub data Move { from: Visit, to: Visit, stage: Int }

pub data Link { from: Name, to: Name }

pub fn Move.link(self) -> Link { Link { from: @from.activity, to: @to.activity } }
pub fn Link.reversed(self) -> Link { Link { from: @to, to: @from } }

// Only such a move shows which of two steps a case began with. One that goes from A to B and back
// to A has made both moves, but that's rework, and not a free choice of order.
pub fn Move.is_first_pass(self) -> Bool { @from.round == 1 and @to.round == 1 }

// Whether the case repeats a step, or returns to one that it first took before the one it's
// leaving.
pub fn Move.goes_back(self) -> Bool {
  @to.activity == @from.activity or @to.first_stage < @from.first_stage
}

// Returns a list of visits for each stage.
pub fn visits_of(route: Route) -> List<List<Visit>> {
  claim result.size == route.stages.size
  claim every i in 0..result.size {
    every visit in result[i] { route.stages[i].activities.has(visit.activity) }
  }

  var latest = Map<Name, Visit>(), stages = List<List<Visit>>()
  for index, stage in route.stages {
    var visits = List<Visit>()
    for activity in stage.activities {
      previous = latest.get(activity) else Visit { activity, round: 0, first_stage: index }
      visit = Visit { activity, round: previous.round + 1, first_stage: previous.first_stage }
      latest[activity] = visit
      visits.push(visit)
    }

    stages.push(visits)
  }

  stages
}

// Any step of a stage may have been its first or its last, so each has a move to each in the next.
pub fn of(route: Route) -> List<Move> {
  claim every move in result { crosses_stages(move, route) }

  stages = visits_of(route)
  var moves = List<Move>()
  for stage in 1..stages.size {
    for from in stages[stage - 1] {
      for to in stages[stage] { moves.push(Move { from, to, stage }) }
    }
  }

  moves
}

spec fn crosses_stages(move: Move, route: Route) -> Bool {
  1 <= move.stage < route.stages.size
    and route.stages[move.stage - 1].activities.has(move.from.activity)
    and route.stages[move.stage].activities.has(move.to.activity)
}

// Behind every move are two events of the case, of which the second is strictly later.
pub proof fn ties_prove_no_order(timeline: Timeline) {
  claim every move in of(routes.of(timeline)) {
    timeline.ticks[move.stage - 1].at < timeline.ticks[move.stage].at
      and timeline.ticks[move.stage - 1].work.any(work => work.activity == move.from.activity)
      and timeline.ticks[move.stage].work.any(work => work.activity == move.to.activity)
  }
}
