// The commands that only read. Each returns lines of the form `kind key=value …`.
import ./durations
import ./elapsed { Elapsed }
import ./folding { Percent }
import ./handoffs
import ./moves { Link }
import ./names { Name }
import ./protocol { Query }
import ./rankings { Coverage, Total }
import ./rejection { Rejection }
import ./routes { Stage }
import ./state { State }
import ./steps
import ./topics { Tally }
import ./variations { Variation }
import ./waits { Party, Wait }
import ./workflow { Relation, StepCounts }

pub fn run(state: State, query: Query, now: Moment) -> List<Text> {
  match query {
    :activities => list_activities(state)
    :case(number) => show_case(state, number)
    :variations(limit) => list_variations(state, limit)
    :workflow(threshold) => show_workflow(state, threshold)
    :durations => show_durations(state, now)
    :delays(limit) => list_delays(state, now, limit)
    :handoffs(limit) => list_handoffs(state, now, limit)
    :requests => list_requests(state, now)
  }
}

fn list_activities(state: State) -> List<Text> {
  state.activities.all().map(row => {
    activity = row.value()
    line = "activity name={row.key()} role={activity.role.name} events={activity.events}"
    if activity.topic is some(topic) { "{line} topic={topic}" } else { line }
  })
}

fn show_case(state: State, number: Name) -> List<Text> {
  timeline = state.cases.get(number) else fail Rejection.no_such_case
  roles = state.roles()
  Variation { route, status } = variations.variation_of(steps.of(timeline, roles), roles)
  var lines: List<Text> = ["case number={number} status={status.name} route={route.text()}"]
  for tick in timeline.ticks {
    for work in tick.work {
      lines.push("event at={tick.at} activity={work.activity} office={work.office}")
    }
  }

  lines
}

// A view that leaves out whole cases begins with this line.
fn coverage_line(total: Int, left_out: Int) -> Text {
  "cases total={total} shown={total - left_out} left_out={left_out}"
}

fn list_variations(state: State, limit: Size) -> List<Text> {
  census = variations.count_all(state)
  selection = census.commonest(limit)
  var lines: List<Text> = [coverage_line(census.cases, selection.left_out)]
  for group in selection.shown {
    Variation { route, status } = group.variation
    lines.push("variation cases={group.cases} status={status.name} route={route.text()}")
  }

  lines
}

fn show_workflow(state: State, threshold: Percent) -> List<Text> {
  (found, left_out) = workflow.of(state, threshold)
  order = found.step_order()
  coverage = coverage_line(state.cases.size(), left_out.no_opening + left_out.rare)
  var lines: List<Text> = ["{coverage} no_opening={left_out.no_opening}"]
  for name in order { lines.push(step_line(name, found.steps[name])) }

  // Links are listed in the order of their steps, so that they read from start to finish.
  positions = Map.of_pairs(List.filled_by(order.size, i => (order[i], i)))
  for link in found.either_order.keys().sorted_by(link => position_of(link, positions)) {
    if positions[link.from] > positions[link.to] { continue }
    counts = "a_first={found.either_order[link]} b_first={found.either_order[link.reversed()]}"
    lines.push("either a={link.from} b={link.to} {counts}")
  }

  keys =
    found.relations.keys().sorted_by(((kind, link)) => (Int(kind), position_of(link, positions)))
  for (kind, link) in keys {
    usage = found.relations[(kind, link)]
    lines.push("{describe(kind, link)} cases={usage.cases} times={usage.times}")
  }

  lines
}

fn position_of(link: Link, positions: Map<Name, Int>) -> (Int, Int) {
  (positions[link.from], positions[link.to])
}

fn step_line(name: Name, step: StepCounts) -> Text {
  StepCounts { cases, starts, ends, stands, repeats, .. } = step
  "step name={name} cases={cases} starts={starts} ends={ends} stands={stands} repeats={repeats}"
}

fn describe(relation: Relation, link: Link) -> Text {
  match relation {
    :next | :rework => "{relation.name} from={link.from} to={link.to}"
    :tied => "tied a={link.from} b={link.to}"
  }
}

fn show_durations(state: State, now: Moment) -> List<Text> {
  found = durations.measure(state, now)
  ages = spread_fields(found.open_ages, "_so_far")
  no_steps = if found.no_steps > 0 { " no_steps={found.no_steps}" } else { "" }
  [
    "completed cases={found.completed.size}{spread_fields(found.completed, "")}",
    "open cases={found.open_ages.size + found.no_steps}{ages}{no_steps}",
    "unclear cases={found.unclear}",
    "partial cases={found.partial}",
  ]
}

// Each field begins with a space, and there are none if there are no times.
fn spread_fields(times: [Duration], key_suffix: Str) -> Text {
  spread = durations.spread_of(times) else return ""
  var fields = ""
  for (key, time) in [
    ("shortest", spread.shortest),
    ("median", spread.median),
    ("p90", spread.p90),
    ("longest", spread.longest),
  ] {
    fields.add(" {key}{key_suffix}={elapsed.of(time).text()}")
  }

  fields
}

// Where in the workflow a wait was. One that's still going on has no `to`.
data Delay { from: Stage, to: Stage?, party: Party }

// The time for which a case was closed delayed nobody.
fn delay_of(wait: Wait) -> Delay? {
  if wait.party is :nobody { return none }
  Delay {
    from: routes.stage_of(wait.from),
    to: wait.to.map(tick => routes.stage_of(tick)),
    party: wait.party,
  }
}

fn list_delays(state: State, now: Moment, limit: Size) -> List<Text> {
  ranking = rankings.longest(state, now, limit, delay_of)
  var lines: List<Text> = [ranking_coverage_line(state.cases.size(), ranking.coverage)]

  by_party = rankings.add_up(state, now, wait => some((wait.party, wait.to is none)))
  for (kind, is_ongoing) in [("waited", false), ("waiting", true)] {
    for party in Party.all {
      total = by_party.get((party, is_ongoing)) else continue
      lines.push("{kind} on={party.name} {total_fields(total)}")
    }
  }

  for (delay, total) in ranking.shown {
    place = if delay.to is some(to) {
      "delay from={delay.from.text()} to={to.text()}"
    } else {
      "pending after={delay.from.text()}"
    }

    lines.push("{place} on={delay.party.name} {total_fields(total)}")
  }

  lines
}

fn list_handoffs(state: State, now: Moment, limit: Size) -> List<Text> {
  ranking = rankings.longest(state, now, limit, handoffs.of)
  var lines: List<Text> = [ranking_coverage_line(state.cases.size(), ranking.coverage)]

  by_label = rankings.add_up<Text>(state, now, wait => (try handoffs.whereabouts_of(wait)).label())
  for label in by_label.keys().sorted() { lines.push("{label} {total_fields(by_label[label])}") }

  for (handoff, total) in ranking.shown {
    lines.push("handoff from={handoff.from} to={handoff.to} {total_fields(total)}")
  }

  lines
}

fn list_requests(state: State, now: Moment) -> List<Text> {
  tallies = topics.measure(state, now)
  holdups = rankings.add_up(state, now, waits.finished_holdup)
  var lines: List<Text> = ["cases total={state.cases.size()} asked={tallies.asked}"]
  for topic in state.roles().all_topics() {
    name = topic else "*"
    lines += tally_lines(name, tallies.by_topic.get(topic) else Tally {})
    if holdups.get(:alone(topic)) is some(total) {
      lines.push("alone topic={name} {total_fields(total)}")
    }
  }

  if holdups.get(:shared) is some(total) { lines.push("shared {total_fields(total)}") }
  lines
}

fn tally_lines(topic: Str, tally: Tally) -> List<Text> {
  Tally { cases, answered, waiting, closed, unclear } = tally
  counts = "answered={answered.size} closed={closed} waiting={waiting.size} unclear={unclear}"
  var lines: List<Text> = ["topic name={topic} cases={cases} {counts}"]
  if not answered.is_empty() {
    lines.push("answered topic={topic}{spread_fields(answered, "")}")
  }

  if not waiting.is_empty() {
    lines.push("waiting topic={topic}{spread_fields(waiting, "_so_far")}")
  }

  lines
}

fn ranking_coverage_line(total: Int, coverage: Coverage) -> Text {
  Coverage { shown, partly_shown, left_out, unaffected } = coverage
  "cases total={total} shown={shown} partly_shown={partly_shown} left_out={left_out} unaffected={unaffected}"
}

fn total_fields(total: Total) -> Text {
  mean = Elapsed { micros: total.time.micros / total.waits }
  "cases={total.cases} waits={total.waits} time={total.time.text()} mean={mean.text()}"
}
