// The moves that a case made from one step straight to another. All that the workflow says about
// order comes from these.
part proofs/moves

import ./names { Name }
import ./routes { Route }
import ./timeline { Timeline }

// One time that a case took a step. `occurrence` is 1 the first time, and `first_stage` is where
// that was.
pub data Visit { activity: Name, occurrence: Int, first_stage: Int }

// `to` is in the stage numbered `stage`, and `from` is in the one before it.
pub data Move { from: Visit, to: Visit, stage: Int }

pub data Link { from: Name, to: Name }

pub fn Move.link(self) -> Link { Link { from: @from.activity, to: @to.activity } }
pub fn Link.reversed(self) -> Link { Link { from: @to, to: @from } }

// Only such a move shows which of two steps a case began with. One that goes from A to B and back
// to A has made both moves, but that's rework, and not a free choice of order.
pub fn Move.is_first_pass(self) -> Bool { @from.occurrence == 1 and @to.occurrence == 1 }

// Whether the case repeats a step, or returns to one that it first took before the one it's
// leaving.
pub fn Move.goes_back(self) -> Bool {
  @to.activity == @from.activity or @to.first_stage < @from.first_stage
}

// Returns a list of visits for each stage.
pub fn visits_of(route: Route) -> List<List<Visit>> {
  claim result.size == route.stages.size
  claim every i in 0..result.size { are_visits_at(result[i], route, i) }
  claim every i in 0..result.size {
    every step: Name { times_in(result[i], step) == Int(route.has_at(i, step)) }
  }

  var latest = Map<Name, Visit>(), stages = List<List<Visit>>()
  for index, stage in route.stages {
    invariant stages.size == index
    invariant every i in 0..index { are_visits_at(stages[i], route, i) }
    invariant every i in 0..index {
      every step: Name { times_in(stages[i], step) == Int(route.has_at(i, step)) }
    }

    invariant every step: Name { is_latest(latest.get(step), step, route, index) }

    var visits = List<Visit>()
    for at, activity in stage.activities {
      invariant visits.size == at
      invariant every step: Name {
        times_in(visits, step) == Int(stage.activities[..at].has(step))
      }

      invariant every j in 0..at {
        visits[j].activity == stage.activities[j] and visits[j].is_at(route, index)
      }

      invariant every step: Name {
        is_latest(latest.get(step), step, route, index + Int(stage.activities[..at].has(step)))
      }

      prove not stage.activities[..at].has(activity)
      previous = latest.get(activity) else Visit { activity, occurrence: 0, first_stage: index }
      visit = Visit {
        activity,
        occurrence: previous.occurrence + 1,
        first_stage: previous.first_stage,
      }

      latest[activity] = visit
      visits.push(visit)
    }

    stages.push(visits)
  }

  stages
}

pub spec fn are_visits_at(visits: [Visit], route: Route, stage: Int) -> Bool {
  0 <= stage < route.stages.size
    and visits.size == route.stages[stage].activities.size
    and every j, visit in visits {
      visit.activity == route.stages[stage].activities[j] and visit.is_at(route, stage)
    }
}

pub spec fn Visit.is_at(self, route: Route, stage: Int) -> Bool {
  @occurrence == route.times_within(@activity, stage + 1)
    and route.has_at(@first_stage, @activity)
    and route.times_within(@activity, @first_stage) == 0
}

spec fn is_latest(visit: Visit?, step: Name, route: Route, stages: Int) -> Bool {
  if visit is some(found) {
    found.activity == step and found.is_at(route, stages - 1)
  } else {
    route.times_within(step, stages) == 0
  }
}

// Any step of a stage may have been its first or its last, so each has a move to each in the next.
pub fn of(route: Route) -> List<Move> {
  claim every move in result { crosses_stages(move, route) }
  claim every move in result {
    move.from.is_at(route, move.stage - 1) and move.to.is_at(route, move.stage)
  }

  // No move is missed, or made twice.
  claim every stage: Int {
    every link: Link {
      times_made(result, stage, link) == Int(link.arrives_at(route, stage))
    }
  }

  stages = visits_of(route)
  var moves = List<Move>()
  for stage in 1..stages.size {
    // The prover can find this by itself, but only by a long search.
    invariant every move in moves { crosses_stages(move, route) }
    invariant every at: Int {
      every link: Link {
        times_made(moves, at, link) == Int(at < stage and link.arrives_at(route, at))
      }
    }

    add_moves(edit moves, stages[stage - 1], stages[stage], stage)
  }

  moves
}

fn add_moves(edit moves: List<Move>, before: [Visit], after: [Visit], stage: Int) {
  claim adds_pairs(moves, old moves, stage, before, after)

  for i, from in before {
    invariant adds_pairs(moves, old moves, stage, before[..i], after)

    spec earlier = moves
    for j, to in after {
      invariant adds_pairs(moves, earlier, stage, [from], after[..j])

      moves.push(Move { from, to, stage })
    }
  }
}

spec fn adds_pairs(
  moves: [Move],
  earlier: [Move],
  stage: Int,
  before: [Visit],
  after: [Visit],
) -> Bool {
  every at: Int {
    every link: Link {
      times_made(moves, at, link) - times_made(earlier, at, link)
        == if at == stage { times_in(before, link.from) * times_in(after, link.to) } else { 0 }
    }
  }
}

pub spec fn times_in(visits: [Visit], step: Name) -> Int {
  visits.count(visit => visit.activity == step)
}

pub spec fn times_made(moves: [Move], stage: Int, link: Link) -> Int {
  moves.count(
    move => move.stage == stage and move.from.activity == link.from and move.to.activity == link.to
  )
}

// Whether the route has the link's second step at this stage, and its first at the one before.
pub spec fn Link.arrives_at(self, route: Route, stage: Int) -> Bool {
  route.has_at(stage - 1, @from) and route.has_at(stage, @to)
}

spec fn crosses_stages(move: Move, route: Route) -> Bool {
  1 <= move.stage < route.stages.size
    and route.stages[move.stage - 1].activities.has(move.from.activity)
    and route.stages[move.stage].activities.has(move.to.activity)
}

pub spec fn Link.is_in(self, route: Route) -> Bool {
  any stage in 1..route.stages.size { @arrives_at(route, stage) }
}

// Whether this is the first time that the route has either of the link's steps.
pub spec fn Link.begins_at(self, route: Route, stage: Int) -> Bool {
  @arrives_at(route, stage)
    and route.times_within(@from, stage) == 1
    and route.times_within(@to, stage + 1) == 1
}

pub spec fn Link.is_first_pass_of(self, route: Route) -> Bool {
  any stage in 1..route.stages.size { @begins_at(route, stage) }
}

// Whether the route has the link's second step strictly before it ever has the first.
pub spec fn Link.is_backward_in(self, route: Route) -> Bool {
  any stage in 0..route.stages.size {
    route.has_at(stage, @to) and route.times_within(@from, stage + 1) == 0
  }
}

// Behind every move are two events of the case, of which the second is strictly later.
pub proof fn ties_prove_no_order(timeline: Timeline) {
  claim every move in of(routes.of(timeline)) {
    timeline.ticks[move.stage - 1].at < timeline.ticks[move.stage].at
      and timeline.ticks[move.stage - 1].work.any(work => work.activity == move.from.activity)
      and timeline.ticks[move.stage].work.any(work => work.activity == move.to.activity)
  }
}
