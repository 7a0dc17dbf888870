// Discovers a workflow from the variations that cases took.
import ./moves { Link, Move }
import ./names { Name }
import ./routes { Route }
import ./variations { Group, Variation, cases_where }

// Each field but the last is a number of cases.
pub data Step {
  cases: Int = 0,
  starts: Int = 0,         // It was among the first things to happen.
  ends: Int = 0,           // It was among the last, and the case is closed.
  stands: Int = 0,         // It was among the last, and the case is open or unclear.
  repeats: Int = 0,        // It happened more than once.
  stages_before: Int = 0,  // The total over its cases, which places it in the workflow.
}

pub type Relation =
  | next    // The second step came straight after the first.
  | rework  // The same, but the case was circling back.
  | tied    // They had the same timestamp, which says nothing about their order.

pub data Usage { cases: Int = 0, times: Int = 0 }

pub type Workflow {
  pub readonly steps: Map<Name, Step> = Map(),
  pub readonly relations: Map<(Relation, Link), Usage> = Map(),

  // For steps that happen in either order, the cases that took each order. It has both directions.
  pub readonly either_order: Map<Link, Int>,
}

pub fn discover(groups: [Group]) -> Workflow {
  claim every name: Name { (result.steps.get(name) else Step {}).is_of(groups, name) }

  claim every link: Link {
    result.either_order.has(link) == is_either_order(groups, link)
  }

  claim every link, cases in result.either_order {
    cases == cases_where(groups, it => link.is_first_pass_of(it.route))
  }

  var workflow = Workflow { either_order: find_either_order(groups) }
  for done, group in groups {
    invariant every name: Name {
      (workflow.steps.get(name) else Step {}).is_of(groups[..done], name)
    }

    add_steps(edit workflow.steps, group)
    workflow.add_relations(group)
  }

  workflow
}

// Two steps happen in either order if some cases began with one and went straight to the other, and
// some did the opposite.
fn find_either_order(groups: [Group]) -> Map<Link, Int> {
  claim every link: Link { result.has(link) == is_either_order(groups, link) }
  claim every link, cases in result {
    cases == cases_where(groups, it => link.is_first_pass_of(it.route))
  }

  var first_passes = Map<Link, Int>()
  for done, group in groups {
    invariant every link: Link {
      first_passes.has(link)
        == groups[..done].any(each => link.is_first_pass_of(each.variation.route))
    }

    invariant every link: Link {
      (first_passes.get(link) else 0)
        == cases_where(groups[..done], it => link.is_first_pass_of(it.route))
    }

    add_first_passes(edit first_passes, group)
  }

  Map.of_pairs(first_passes.filter_map((link, cases) => {
    if first_passes.has(link.reversed()) { (link, cases) } else { none }
  }))
}

spec fn is_either_order(groups: [Group], link: Link) -> Bool {
  groups.any(group => link.is_first_pass_of(group.variation.route))
    and groups.any(group => link.reversed().is_first_pass_of(group.variation.route))
}

fn add_first_passes(edit counts: Map<Link, Int>, group: Group) {
  spec route = group.variation.route

  claim every link: Link {
    counts.get(link)
      == if link.is_first_pass_of(route) {
        some(((old counts).get(link) else 0) + group.cases)
      } else {
        (old counts).get(link)
      }
  }

  all = moves.of(group.variation.route)
  for done, move in all {
    invariant every link: Link {
      (counts.get(link) else 0)
          == ((old counts).get(link) else 0) + group.cases * moves.first_passes(all[..done], link)
        and counts.has(link)
          == ((old counts).has(link) or moves.first_passes(all[..done], link) > 0)
    }

    if move.is_first_pass() { counts.get_or_insert(move.link(), 0) += group.cases }
  }

  prove every link: Link {
    moves.first_passes(all, link) == Int(link.is_first_pass_of(route))
  } by {
    moves.passes_once(all, route, link)
  }
}

// Every step of a tie counts alike, and a case has ended only if it's closed beyond doubt.
spec fn Step.is_of(self, groups: [Group], name: Name) -> Bool {
  @cases == cases_where(groups, it => it.route.times_taken(name) >= 1)
    and @starts == cases_where(groups, it => it.route.has_at(0, name))
    and @ends
      == cases_where(groups, it => it.route.has_last(name) and it.status is :completed | :partial)
    and @stands
      == cases_where(groups, it => it.route.has_last(name) and it.status is :open | :unclear)
    and @repeats == cases_where(groups, it => it.route.times_taken(name) >= 2)
}

// What a group's first `stages` stages add to a step's counts.
spec fn share_of(group: Group, name: Name, stages: Int) -> Step {
  Variation { route, status } = group.variation
  is_last = stages == route.stages.size and route.has_last(name)
  Step {
    cases: if route.rounds(name, stages) >= 1 { group.cases } else { 0 },
    starts: if stages > 0 and route.has_at(0, name) { group.cases } else { 0 },
    ends: if is_last and status is :completed | :partial { group.cases } else { 0 },
    stands: if is_last and status is :open | :unclear { group.cases } else { 0 },
    repeats: if route.rounds(name, stages) >= 2 { group.cases } else { 0 },
  }
}

spec fn has_grown(now: Step?, before: Step?, share: Step) -> Bool {
  (step, earlier) = (now else Step {}, before else Step {})
  step.cases == earlier.cases + share.cases
    and step.starts == earlier.starts + share.starts
    and step.ends == earlier.ends + share.ends
    and step.stands == earlier.stands + share.stands
    and step.repeats == earlier.repeats + share.repeats
}

fn add_steps(edit steps: Map<Name, Step>, group: Group) {
  spec route = group.variation.route

  claim every name: Name {
    has_grown(steps.get(name), (old steps).get(name), share_of(group, name, route.stages.size))
  }

  stages = moves.visits_of(group.variation.route)
  is_closed = group.variation.status is :completed | :partial
  for index, visits in stages {
    invariant every name: Name {
      has_grown(steps.get(name), (old steps).get(name), share_of(group, name, index))
    }

    for at, visit in visits {
      invariant every name: Name {
        has_grown(
          steps.get(name),
          (old steps).get(name),
          share_of(group, name, index + Int(route.stages[index].activities[..at].has(name))),
        )
      }

      prove not route.stages[index].activities[..at].has(visit.activity)
      prove route.has_at(index, visit.activity)
      prove visit.round == route.rounds(visit.activity, index) + 1
      edit step = steps.get_or_insert(visit.activity, Step {})
      if visit.round == 1 {
        step.cases += group.cases
        step.stages_before += index * group.cases
      }

      if visit.round == 2 { step.repeats += group.cases }
      if index == 0 { step.starts += group.cases }
      if index == stages.size - 1 {
        if is_closed { step.ends += group.cases } else { step.stands += group.cases }
      }
    }
  }
}

fn Workflow.add_relations(edit self, group: Group) {
  var times = Map<(Relation, Link), Int>()
  for link in tied_pairs(group.variation.route) { times.increment((:tied, link)) }
  for move in moves.of(group.variation.route) {
    if @classify(move) is some(relation) { times.increment((relation, move.link())) }
  }

  for key, count in times {
    edit usage = @relations.get_or_insert(key, Usage {})
    usage.cases += group.cases
    usage.times += count * group.cases
  }
}

// Returns none for a move between parallel steps, unless it begins a new round of them.
fn Workflow.classify(self, move: Move) -> Relation? {
  if @either_order.has(move.link()) {
    return if move.to.round > move.from.round { :rework } else { none }
  }

  if move.goes_back() { :rework } else { :next }
}

fn tied_pairs(route: Route) -> List<Link> {
  var pairs = List<Link>()
  for stage in route.stages {
    for index, from in stage.activities {
      for to in stage.activities[index + 1..] { pairs.push(Link { from, to }) }
    }
  }

  pairs
}

// Returns the steps' names, from the one that tends to come earliest.
pub fn Workflow.step_order(self) -> List<Name> {
  @steps.keys()
    .sorted_by(name => (F64(@steps[name].stages_before) / F64(@steps[name].cases), name[..]))
}
