// Discovers a workflow from the variations that cases took.
import ./moves { Link, Move }
import ./names { Name }
import ./routes { Route }
import ./variations { Group }

// Each field but the last is a number of cases.
pub data Step {
  cases: Int = 0,
  starts: Int = 0,         // It was among the first things to happen.
  ends: Int = 0,           // It was among the last, and the case is closed.
  stands: Int = 0,         // It was among the last, and the case is open or unclear.
  repeats: Int = 0,        // It happened more than once.
  stages_before: Int = 0,  // The total over its cases, which places it in the workflow.
}

pub type Relation =
  | next    // The second step came straight after the first.
  | rework  // The same, but the case was circling back.
  | tied    // They had the same timestamp, which says nothing about their order.

pub data Usage { cases: Int = 0, times: Int = 0 }

pub type Workflow {
  pub readonly steps: Map<Name, Step> = Map(),
  pub readonly relations: Map<(Relation, Link), Usage> = Map(),

  // For steps that happen in either order, the cases that took each order. It has both directions.
  pub readonly either_order: Map<Link, Int>,
}

pub fn discover(groups: [Group]) -> Workflow {
  var workflow = Workflow { either_order: find_either_order(groups) }
  for group in groups {
    workflow.add_steps(group)
    workflow.add_relations(group)
  }

  workflow
}

// Two steps happen in either order if some cases began with one and went straight to the other, and
// some did the opposite.
fn find_either_order(groups: [Group]) -> Map<Link, Int> {
  var first_passes = Map<Link, Int>()
  for group in groups {
    for move in moves.of(group.variation.route) {
      if move.is_first_pass() { first_passes.get_or_insert(move.link(), 0) += group.cases }
    }
  }

  Map.of_pairs(first_passes.filter_map((link, cases) => {
    if first_passes.has(link.reversed()) { (link, cases) } else { none }
  }))
}

fn Workflow.add_steps(edit self, group: Group) {
  stages = moves.visits_of(group.variation.route)
  is_closed = group.variation.status is :completed | :partial
  for index, visits in stages {
    for visit in visits {
      edit step = @steps.get_or_insert(visit.activity, Step {})
      if visit.round == 1 {
        step.cases += group.cases
        step.stages_before += index * group.cases
      }

      if visit.round == 2 { step.repeats += group.cases }
      if index == 0 { step.starts += group.cases }
      if index == stages.size - 1 {
        if is_closed { step.ends += group.cases } else { step.stands += group.cases }
      }
    }
  }
}

fn Workflow.add_relations(edit self, group: Group) {
  var times = Map<(Relation, Link), Int>()
  for link in tied_pairs(group.variation.route) { times.increment((:tied, link)) }
  for move in moves.of(group.variation.route) {
    if @classify(move) is some(relation) { times.increment((relation, move.link())) }
  }

  for key, count in times {
    edit usage = @relations.get_or_insert(key, Usage {})
    usage.cases += group.cases
    usage.times += count * group.cases
  }
}

// Returns none for a move between parallel steps, unless it begins a new round of them.
fn Workflow.classify(self, move: Move) -> Relation? {
  if @either_order.has(move.link()) {
    return if move.to.round > move.from.round { :rework } else { none }
  }

  if move.goes_back() { :rework } else { :next }
}

fn tied_pairs(route: Route) -> List<Link> {
  var pairs = List<Link>()
  for stage in route.stages {
    for index, from in stage.activities {
      for to in stage.activities[index + 1..] { pairs.push(Link { from, to }) }
    }
  }

  pairs
}

// Returns the steps' names, from the one that tends to come earliest.
pub fn Workflow.step_order(self) -> List<Name> {
  @steps.keys()
    .sorted_by(name => (F64(@steps[name].stages_before) / F64(@steps[name].cases), name[..]))
}
