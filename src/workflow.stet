// Discovers a workflow from the variations that cases took.
part proofs/workflow

import ./folding { Percent }
import ./moves { Link, Move }
import ./names { Name }
import ./roles { Roles }
import ./routes { Route }
import ./state { State }
import ./steps { Steps }
import ./variations { Census, Group, Variation, cases_where }

// What WORKFLOW says of one step. Each field but the last is a number of cases.
pub data StepCounts {
  cases: Int = 0,
  starts: Int = 0,         // It was among the first things to happen.
  ends: Int = 0,           // It was among the last, and the case is closed.
  stands: Int = 0,         // It was among the last, and the case is open or unclear.
  repeats: Int = 0,        // It happened more than once.
  stages_before: Int = 0,  // The total over its cases, which places it in the workflow.
}

pub type Relation =
  | next    // The second step came straight after the first.
  | rework  // The same, but the case was circling back.
  | tied    // They had the same timestamp, which says nothing about their order.

pub data Usage { cases: Int = 0, times: Int = 0 }

pub type Workflow {
  pub readonly steps: Map<Name, StepCounts> = Map(),
  pub readonly relations: Map<(Relation, Link), Usage> = Map(),

  // For steps that happen in either order, the cases that took each order. It has both directions.
  pub readonly either_order: Map<Link, Int>,
}

// The cases that a workflow leaves out. One that has no opening is never counted as rare.
pub data LeftOut { no_opening: Int, rare: Int }

// Returns the workflow of the cases that have their opening, without its rare routes.
pub fn of(state: State, threshold: Percent) -> (Workflow, LeftOut) {
  spec opened = state.steps().filter(steps => has_its_opening(steps, state.roles()))

  // No order is taken from a tie, or from a case whose opening is missing. Behind each link that
  // suggests one is a stored case that has its opening, in which the second step came straight
  // after the first, at a strictly later time.
  claim every link: Link {
    if result.0.suggests_order(link) {
      any steps in state.steps() {
        has_its_opening(steps, state.roles()) and went_straight(steps, link)
      }
    }
  }

  // Steps are called parallel only if each order was taken by a case that has its opening.
  claim every link, _ in result.0.either_order {
    any steps in state.steps() {
      has_its_opening(steps, state.roles())
        and steps is some(timeline)
        and link.is_first_pass_of(routes.of(timeline))
    }
  }

  // What's rare and what's shown go by all the cases that have their opening, and no others.
  claim before folding.fold(counted, _) {
    every variation: Variation {
      (counted.counts.get(variation) else 0) == variations.takers(opened, state.roles(), variation)
    }
  }

  // Each case whose opening is missing is counted as such, and each other is shown or rare.
  claim result.1.no_opening == state.cases.size() - opened.size
  claim any folding.fold(_, percent) returned selection {
    percent == threshold
      and result.1.rare == selection.left_out
      and selection.shown.sum(group => group.cases) + result.1.rare + result.1.no_opening
        == state.cases.size()
  }

  census = count_opened(state)
  selection = folding.fold(census, threshold)
  proof shown_routes_were_taken(state, census, selection.shown)

  left_out = LeftOut { no_opening: state.cases.size() - census.cases, rare: selection.left_out }
  (discover(selection.shown), left_out)
}

// Counts the variations of just the cases that have their opening. Any other may be first seen
// inside a loop, where going back would look like going on.
fn count_opened(state: State) -> Census {
  spec opened = state.steps().filter(steps => has_its_opening(steps, state.roles()))

  claim result.cases == opened.size
  claim every variation: Variation {
    (result.counts.get(variation) else 0) == variations.takers(opened, state.roles(), variation)
  }

  claim every variation, _ in result.counts { has_opened_case(state, variation) }

  roles = state.roles()
  needs_opening = roles.is_used(:opens)
  prove every steps in state.steps() {
    has_its_opening(steps, roles) == (not needs_opening or was_opened(steps, roles))
  }

  variations.count_where(state, steps => not needs_opening or was_opened(steps, roles))
}

// A stored case that has its opening took the variation.
spec fn has_opened_case(state: State, variation: Variation) -> Bool {
  any steps in state.steps() {
    has_its_opening(steps, state.roles())
      and variations.variation_of(steps, state.roles()) == variation
  }
}

fn was_opened(steps: Steps, roles: Roles) -> Bool {
  steps is some(timeline) and roles.any_has(timeline.first(), :opens)
}

spec fn Workflow.suggests_order(self, link: Link) -> Bool {
  @relations.has((:next, link)) or @relations.has((:rework, link)) or @either_order.has(link)
}

spec fn went_straight(steps: Steps, link: Link) -> Bool {
  timeline = steps else return false
  any i in 1..timeline.ticks.size {
    timeline.ticks[i - 1].at < timeline.ticks[i].at
      and timeline.ticks[i - 1].work.any(work => work.activity == link.from)
      and timeline.ticks[i].work.any(work => work.activity == link.to)
  }
}

// Until staff have marked an activity that opens a case, nothing shows that an opening is missing.
spec fn has_its_opening(steps: Steps, roles: Roles) -> Bool {
  (steps is some(timeline)
      and timeline.ticks[0].work.any(work => roles.of(work.activity) is :opens))
    or every name: Name { roles.of(name) is not :opens }
}

fn discover(groups: [Group]) -> Workflow {
  // No link is made up, and no move is left without one.
  claim every link: Link {
    result.suggests_order(link) == groups.any(group => link.is_in(group.variation.route))
  }

  claim every name: Name {
    (result.steps.get(name) else StepCounts {}).is_of(groups, name)
  }

  claim every link: Link {
    result.either_order.has(link) == is_either_order(groups, link)
  }

  claim every link, cases in result.either_order {
    cases == cases_where(groups, it => link.is_first_pass_of(it.route))
  }

  claim every key: (Relation, Link) {
    is_usage(result.relations.get(key), groups, key, result.either_order.has(key.1))
  }

  var workflow = Workflow { either_order: find_either_order(groups) }
  for done, group in groups {
    invariant every name: Name {
      (workflow.steps.get(name) else StepCounts {}).is_of(groups[..done], name)
    }

    invariant every key: (Relation, Link) {
      is_usage(workflow.relations.get(key), groups[..done], key, workflow.either_order.has(key.1))
    }

    add_steps(edit workflow.steps, group)
    add_relations(edit workflow.relations, group, workflow.either_order)
  }

  prove every link: Link {
    workflow.suggests_order(link) == groups.any(group => link.is_in(group.variation.route))
  } by {
    links_follow_moves(workflow, groups, link)
  }

  workflow
}

// Two steps happen in either order if some cases began with one and went straight to the other, and
// some did the opposite.
fn find_either_order(groups: [Group]) -> Map<Link, Int> {
  claim every link: Link { result.has(link) == is_either_order(groups, link) }
  claim every link, cases in result {
    cases == cases_where(groups, it => link.is_first_pass_of(it.route))
  }

  var first_passes = Map<Link, Int>()
  for done, group in groups {
    invariant every link: Link {
      first_passes.has(link)
        == groups[..done].any(each => link.is_first_pass_of(each.variation.route))
    }

    invariant every link: Link {
      (first_passes.get(link) else 0)
        == cases_where(groups[..done], it => link.is_first_pass_of(it.route))
    }

    add_first_passes(edit first_passes, group)
  }

  Map.of_pairs(first_passes.filter_map((link, cases) => {
    if first_passes.has(link.reversed()) { (link, cases) } else { none }
  }))
}

spec fn is_either_order(groups: [Group], link: Link) -> Bool {
  groups.any(group => link.is_first_pass_of(group.variation.route))
    and groups.any(group => link.reversed().is_first_pass_of(group.variation.route))
}

fn add_first_passes(edit counts: Map<Link, Int>, group: Group) {
  spec route = group.variation.route

  claim every link: Link {
    counts.get(link)
      == if link.is_first_pass_of(route) {
        some(((old counts).get(link) else 0) + group.cases)
      } else {
        (old counts).get(link)
      }
  }

  all = moves.of(group.variation.route)
  for done, move in all {
    invariant every link: Link {
      (counts.get(link) else 0)
          == ((old counts).get(link) else 0) + group.cases * moves.first_passes(all[..done], link)
        and counts.has(link)
          == ((old counts).has(link) or moves.first_passes(all[..done], link) > 0)
    }

    if move.is_first_pass() { counts.get_or_insert(move.link(), 0) += group.cases }
  }

  prove every link: Link {
    moves.first_passes(all, link) == Int(link.is_first_pass_of(route))
  } by {
    moves.passes_once(all, route, link)
  }
}

// Every step of a tie counts alike, and a case has ended only if it's closed beyond doubt.
spec fn StepCounts.is_of(self, groups: [Group], name: Name) -> Bool {
  @cases == cases_where(groups, it => it.route.times_taken(name) >= 1)
    and @starts == cases_where(groups, it => it.route.has_at(0, name))
    and @ends
      == cases_where(groups, it => it.route.has_last(name) and it.status is :completed | :partial)
    and @stands
      == cases_where(groups, it => it.route.has_last(name) and it.status is :open | :unclear)
    and @repeats == cases_where(groups, it => it.route.times_taken(name) >= 2)
}

fn add_steps(edit steps: Map<Name, StepCounts>, group: Group) {
  spec route = group.variation.route

  claim every name: Name {
    has_grown(steps.get(name), (old steps).get(name), share_of(group, name, route.stages.size))
  }

  stages = moves.visits_of(group.variation.route)
  is_closed = group.variation.status is :completed | :partial
  for index, visits in stages {
    invariant every name: Name {
      has_grown(steps.get(name), (old steps).get(name), share_of(group, name, index))
    }

    for at, visit in visits {
      invariant every name: Name {
        has_grown(
          steps.get(name),
          (old steps).get(name),
          share_of(group, name, index + Int(route.stages[index].activities[..at].has(name))),
        )
      }

      prove not route.stages[index].activities[..at].has(visit.activity)
      prove route.has_at(index, visit.activity)
      prove visit.occurrence == route.times_within(visit.activity, index) + 1
      edit step = steps.get_or_insert(visit.activity, StepCounts {})
      if visit.occurrence == 1 {
        step.cases += group.cases
        step.stages_before += index * group.cases
      }

      if visit.occurrence == 2 { step.repeats += group.cases }
      if index == 0 { step.starts += group.cases }
      if index == stages.size - 1 {
        if is_closed { step.ends += group.cases } else { step.stands += group.cases }
      }
    }
  }
}

// Whether a route shows the relation at this stage. Only `tied` is ever read from a single stage.
spec fn shows(route: Route, stage: Int, key: (Relation, Link), is_parallel: Bool) -> Bool {
  (relation, link) = key
  is_rework = if is_parallel {
    route.times_within(link.to, stage + 1) > route.times_within(link.from, stage)
  } else {
    link.from == link.to or link.is_backward_in(route)
  }

  match relation {
    :next => link.arrives_at(route, stage) and not is_parallel and not is_rework
    :rework => link.arrives_at(route, stage) and is_rework
    :tied => route.has_at(stage, link.from) and route.has_at(stage, link.to) and link.from < link.to
  }
}

spec fn times_shown(route: Route, key: (Relation, Link), is_parallel: Bool) -> Int {
  range_list(0, route.stages.size).count(stage => shows(route, stage, key, is_parallel))
}

spec fn is_usage(usage: Usage?, groups: [Group], key: (Relation, Link), is_parallel: Bool) -> Bool {
  found = usage else Usage {}
  (usage is not none)
      == groups.any(group => times_shown(group.variation.route, key, is_parallel) > 0)
    and found.cases == cases_where(groups, it => times_shown(it.route, key, is_parallel) > 0)
    and found.times
      == groups.sum(group => times_shown(group.variation.route, key, is_parallel) * group.cases)
}

fn add_relations(
  edit relations: Map<(Relation, Link), Usage>,
  group: Group,
  either_order: Map<Link, Int>,
) {
  claim every key: (Relation, Link) {
    has_used(
      relations.get(key),
      (old relations).get(key),
      times_shown(group.variation.route, key, either_order.has(key.1)),
      group.cases,
    )
  }

  times = count_relations(group.variation.route, either_order)
  for key, count in times {
    invariant every other: (Relation, Link) {
      has_used(
        relations.get(other),
        (old relations).get(other),
        if _rest.has(other) { 0 } else { times.get(other) else 0 },
        group.cases,
      )
    }

    edit usage = relations.get_or_insert(key, Usage {})
    usage.cases += group.cases
    usage.times += count * group.cases
  }
}

fn count_relations(route: Route, either_order: Map<Link, Int>) -> Map<(Relation, Link), Int> {
  claim every _, count in result { count > 0 }
  claim every key: (Relation, Link) {
    (result.get(key) else 0) == times_shown(route, key, either_order.has(key.1))
  }

  var times = Map<(Relation, Link), Int>()
  ties = tied_pairs(route)
  for done, link in ties {
    invariant every key: (Relation, Link) {
      (times.get(key) else 0)
        == if key.0 is :tied { ties[..done].count(tie => tie == key.1) } else { 0 }
    }

    times.increment((:tied, link))
  }

  all = moves.of(route)
  for done, move in all {
    invariant every key: (Relation, Link) {
      (times.get(key) else 0)
        == if key.0 is :tied {
          ties.count(tie => tie == key.1)
        } else {
          classed(all[..done], key, either_order.has(key.1))
        }
    }

    if classify(move, either_order.has(move.link())) is some(relation) {
      times.increment((relation, move.link()))
    }
  }

  prove every key: (Relation, Link) {
    key.0 is :tied
      or classed(all, key, either_order.has(key.1))
        == times_shown(route, key, either_order.has(key.1))
  } by {
    classed_by_stage(all, route, key, either_order.has(key.1))
  }

  times
}

// Returns none for a move between parallel steps, unless it begins to repeat them.
fn classify(move: Move, is_parallel: Bool) -> Relation? {
  if is_parallel {
    return if move.to.occurrence > move.from.occurrence { :rework } else { none }
  }

  if move.goes_back() { :rework } else { :next }
}

fn tied_pairs(route: Route) -> List<Link> {
  claim every link: Link {
    result.count(pair => pair == link)
      == route.stages.count(stage => is_tie(stage.activities, link))
  }

  var pairs = List<Link>()
  for stage in route.stages {
    spec earlier = pairs
    for index, from in stage.activities {
      invariant every link: Link {
        pairs.count(pair => pair == link)
          == earlier.count(pair => pair == link)
            + Int(is_tie(stage.activities, link) and stage.activities[..index].has(link.from))
      }

      spec before = pairs
      later = stage.activities[index + 1..]
      for at, to in later {
        invariant every link: Link {
          pairs.count(pair => pair == link)
            == before.count(pair => pair == link)
              + Int(link.from == from and later[..at].has(link.to))
        }

        pairs.push(Link { from, to })
      }
    }
  }

  pairs
}

spec fn is_tie(names: [Name], link: Link) -> Bool {
  names.has(link.from) and names.has(link.to) and link.from < link.to
}

// Returns the steps' names, from the one that tends to come earliest.
pub fn Workflow.step_order(self) -> List<Name> {
  @steps.keys()
    .sorted_by(name => (F64(@steps[name].stages_before) / F64(@steps[name].cases), name[..]))
}
