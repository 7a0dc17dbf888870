// Lemmas about counting a route's moves.
part of moves

// Counting a link's moves is the same as counting the stages that it arrives at.
pub proof fn count_by_stage(all: [Move], route: Route, link: Link, test: fn(Int) -> Bool) {
  require every stage: Int {
    times_made(all, stage, link) == Int(link.arrives_at(route, stage))
  }

  claim all.count(
    move => move.link() == link and 0 <= move.stage < route.stages.size and test(move.stage)
  )
    == range_list(0, route.stages.size)
      .count(stage => link.arrives_at(route, stage) and test(stage))

  count_wanted(all, route, link, range_list(0, route.stages.size).map(test), route.stages.size)
}

proof fn count_wanted(all: [Move], route: Route, link: Link, wanted: [Bool], stages: Int) {
  require 0 <= stages <= wanted.size <= route.stages.size
  require every stage: Int {
    times_made(all, stage, link) == Int(link.arrives_at(route, stage))
  }

  claim all.count(
    move => move.link() == link and 0 <= move.stage < stages and wanted.get(move.stage) == true
  )
    == range_list(0, stages)
      .count(stage => link.arrives_at(route, stage) and wanted.get(stage) == true)

  if stages > 0 {
    count_wanted(all, route, link, wanted, stages - 1)
    prove all.count(
      move => move.link() == link and 0 <= move.stage < stages and wanted.get(move.stage) == true
    )
      == all.count(
        move => move.link() == link
          and 0 <= move.stage < stages - 1
          and wanted.get(move.stage) == true
      ) + if wanted[stages - 1] { times_made(all, stages - 1, link) } else { 0 }
  }
}

pub spec fn first_passes(all: [Move], link: Link) -> Int {
  all.count(move => move.link() == link and move.is_first_pass())
}

// A route takes a link for the first time at most once.
pub proof fn passes_once(all: [Move], route: Route, link: Link) {
  require every stage: Int {
    times_made(all, stage, link) == Int(link.arrives_at(route, stage))
  }

  require every move in all {
    move.link().arrives_at(route, move.stage)
      and move.from.is_at(route, move.stage - 1)
      and move.to.is_at(route, move.stage)
  }

  claim first_passes(all, link) == Int(link.is_first_pass_of(route))

  count_by_stage(all, route, link, stage => link.begins_at(route, stage))
  prove first_passes(all, link) == all.count(
    move => move.link() == link
      and 0 <= move.stage < route.stages.size
      and link.begins_at(route, move.stage)
  )
  begins_once(route, link, route.stages.size)
}

proof fn begins_once(route: Route, link: Link, stages: Int) {
  require 0 <= stages <= route.stages.size

  claim range_list(0, stages).count(stage => link.begins_at(route, stage))
    == Int(any stage in 0..stages { link.begins_at(route, stage) })
  claim range_list(0, stages).count(stage => link.begins_at(route, stage))
    <= route.times_within(link.to, stages)

  if stages > 0 { begins_once(route, link, stages - 1) }
}
