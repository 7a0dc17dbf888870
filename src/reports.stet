// The commands that only read. Each returns lines of the form `kind key=value …`.
import ./names { Name }
import ./protocol { Query }
import ./rejection { Rejection }
import ./state { State }
import ./variations { Variation }

pub fn run(state: State, query: Query) -> List<Text> {
  match query {
    :activities => list_activities(state)
    :case(number) => show_case(state, number)
    :variations(limit) => list_variations(state, limit)
  }
}

fn list_activities(state: State) -> List<Text> {
  state.activities.all().map(row => {
    "activity name={row.key()} role={row.value().role.name} events={row.value().events}"
  })
}

fn show_case(state: State, number: Name) -> List<Text> {
  timeline = state.cases.get(number) else fail Rejection.no_such_case
  Variation { route, status } = variations.variation_of(timeline, state.roles())
  var lines: List<Text> = ["case number={number} status={status.name} route={route.text()}"]
  for tick in timeline.ticks {
    for work in tick.work {
      lines.push("event at={tick.at} activity={work.activity} office={work.office}")
    }
  }

  lines
}

// Every simplified view begins with this line.
fn coverage_line(total: Int, left_out: Int) -> Text {
  "cases total={total} shown={total - left_out} left_out={left_out}"
}

fn list_variations(state: State, limit: Size) -> List<Text> {
  census = variations.count_all(state)
  selection = census.commonest(limit)
  var lines: List<Text> = [coverage_line(census.cases, selection.left_out)]
  for group in selection.shown {
    Variation { route, status } = group.variation
    lines.push("variation cases={group.cases} status={status.name} route={route.text()}")
  }

  lines
}
