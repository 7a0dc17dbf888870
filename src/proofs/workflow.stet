// What the proofs of the workflow's counts need along the way.
part of workflow

// What a group's first `stages` stages add to a step's counts.
spec fn share_of(group: Group, name: Name, stages: Int) -> StepCounts {
  Variation { route, status } = group.variation
  is_last = stages == route.stages.size and route.has_last(name)
  StepCounts {
    cases: if route.times_within(name, stages) >= 1 { group.cases } else { 0 },
    starts: if stages > 0 and route.has_at(0, name) { group.cases } else { 0 },
    ends: if is_last and status is :completed | :partial { group.cases } else { 0 },
    stands: if is_last and status is :open | :unclear { group.cases } else { 0 },
    repeats: if route.times_within(name, stages) >= 2 { group.cases } else { 0 },
  }
}

spec fn has_grown(now: StepCounts?, before: StepCounts?, share: StepCounts) -> Bool {
  (step, earlier) = (now else StepCounts {}, before else StepCounts {})
  step.cases == earlier.cases + share.cases
    and step.starts == earlier.starts + share.starts
    and step.ends == earlier.ends + share.ends
    and step.stands == earlier.stands + share.stands
    and step.repeats == earlier.repeats + share.repeats
}

spec fn has_used(now: Usage?, before: Usage?, times: Int, cases: Int) -> Bool {
  if times == 0 { return now == before }
  earlier = before else Usage {}
  now is some(usage)
    and usage.cases == earlier.cases + cases
    and usage.times == earlier.times + times * cases
}

spec fn classed(all: [Move], key: (Relation, Link), is_parallel: Bool) -> Int {
  all.count(move => move.link() == key.1 and classify(move, is_parallel) == key.0)
}

proof fn classed_by_stage(all: [Move], route: Route, key: (Relation, Link), is_parallel: Bool) {
  require every stage: Int {
    moves.times_made(all, stage, key.1) == Int(key.1.arrives_at(route, stage))
  }

  require every move in all {
    move.link().arrives_at(route, move.stage)
      and move.from.is_at(route, move.stage - 1)
      and move.to.is_at(route, move.stage)
  }

  claim key.0 is :tied or classed(all, key, is_parallel) == times_shown(route, key, is_parallel)

  if key.0 is not :tied {
    moves.count_by_stage(all, route, key.1, stage => shows(route, stage, key, is_parallel))
    prove every move in all {
      (move.to.first_stage < move.from.first_stage) == move.link().is_backward_in(route)
    }
  }
}

proof fn links_follow_moves(workflow: Workflow, groups: [Group], link: Link) {
  spec is_parallel = workflow.either_order.has(link)

  require workflow.either_order.has(link) == is_either_order(groups, link)
  require is_usage(
    workflow.relations.get((:next, link)),
    groups,
    (:next, link),
    workflow.either_order.has(link),
  )
  require is_usage(
    workflow.relations.get((:rework, link)),
    groups,
    (:rework, link),
    workflow.either_order.has(link),
  )

  claim workflow.suggests_order(link) == groups.any(group => link.is_in(group.variation.route))

  prove every group in groups {
    (times_shown(group.variation.route, (:next, link), is_parallel) > 0
        or times_shown(group.variation.route, (:rework, link), is_parallel) > 0
        or (is_parallel and link.is_in(group.variation.route)))
      == link.is_in(group.variation.route)
  }
}

// What the workflow reads from a case's route is true of the case's own events.
spec fn route_stands_for(steps: Steps, roles: Roles) -> Bool {
  route = variations.variation_of(steps, roles).route
  (if steps is some(timeline) { route == routes.of(timeline) } else { route.stages.is_empty() })
    and every link: Link {
      if link.is_in(route) { went_straight(steps, link) }
    }
}

proof fn route_matches_case(steps: Steps, roles: Roles) { claim route_stands_for(steps, roles) }

// Behind each group that's shown is a stored case that has its opening, and its route is true of
// it.
proof fn shown_routes_were_taken(state: State, census: Census, shown: [Group]) {
  require every variation, _ in census.counts { has_opened_case(state, variation) }
  require every group in shown { census.counts.get(group.variation) == group.cases }

  claim every group in shown { has_opened_case(state, group.variation) }
  claim every steps in state.steps() { route_stands_for(steps, state.roles()) } by {
    route_matches_case(steps, state.roles())
  }
}
