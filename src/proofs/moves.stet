// Lemmas about counting a route's moves.
part of moves

// Counting a link's moves is the same as counting the stages that it arrives at.
pub proof fn count_by_stage(
  all: [Move],
  route: Route,
  link: Link,
  test: fn(Int) -> Bool,
  stages: Int,
) {
  require stages >= 0,
    every stage: Int {
      times_made(all, stage, link) == Int(link.arrives_at(route, stage))
    }

  require stages <= route.stages.size

  claim all.count(move => move.link() == link and 0 <= move.stage < stages and test(move.stage))
    == range_list(0, stages).count(stage => link.arrives_at(route, stage) and test(stage))

  if stages > 0 {
    count_by_stage(all, route, link, test, stages - 1)
    prove all.count(move => move.link() == link and 0 <= move.stage < stages and test(move.stage))
      == all.count(
        move => move.link() == link and 0 <= move.stage < stages - 1 and test(move.stage)
      ) + if test(stages - 1) { times_made(all, stages - 1, link) } else { 0 }
  }
}

pub spec fn first_passes(all: [Move], link: Link) -> Int {
  all.count(move => move.link() == link and move.is_first_pass())
}

// A route takes a link for the first time at most once.
pub proof fn passes_once(all: [Move], route: Route, link: Link) {
  require every stage: Int {
    times_made(all, stage, link) == Int(link.arrives_at(route, stage))
  }

  require every move in all {
    move.link().arrives_at(route, move.stage)
      and move.from.is_at(route, move.stage - 1)
      and move.to.is_at(route, move.stage)
  }

  claim first_passes(all, link) == Int(link.is_first_pass_of(route))

  count_by_stage(all, route, link, stage => link.begins_at(route, stage), route.stages.size)
  prove first_passes(all, link) == all.count(
    move => move.link() == link
      and 0 <= move.stage < route.stages.size
      and link.begins_at(route, move.stage)
  )
  begins_once(route, link, route.stages.size)
}

proof fn begins_once(route: Route, link: Link, stages: Int) {
  require 0 <= stages <= route.stages.size

  claim range_list(0, stages).count(stage => link.begins_at(route, stage))
    == Int(any stage in 0..stages { link.begins_at(route, stage) })
  claim range_list(0, stages).count(stage => link.begins_at(route, stage))
    <= route.rounds(link.to, stages)

  if stages > 0 { begins_once(route, link, stages - 1) }
}
