// The commands that only read. Each returns lines of the form `kind key=value …`.
import ./names { Name }
import ./protocol { Query }
import ./rejection { Rejection }
import ./state { State }
import ./status

pub fn run(state: State, query: Query) -> List<Text> {
  match query {
    :activities => list_activities(state)
    :case(number) => show_case(state, number)
  }
}

fn list_activities(state: State) -> List<Text> {
  state.activities.all().map(row => {
    "activity name={row.key()} role={row.value().role.name} events={row.value().events}"
  })
}

fn show_case(state: State, number: Name) -> List<Text> {
  timeline = state.cases.get(number) else fail Rejection.no_such_case
  var lines: List<Text> = ["case number={number} status={status.of(timeline, state.roles()).name}"]
  for tick in timeline.ticks {
    for work in tick.work {
      lines.push("event at={tick.at} activity={work.activity} office={work.office}")
    }
  }

  lines
}
