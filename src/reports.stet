// The commands that only read. Each returns lines of the form `kind key=value …`.
import ./protocol { Query }
import ./state { State }

pub fn run(state: State, query: Query) -> List<Text> {
  match query {
    :activities => list_activities(state)
  }
}

fn list_activities(state: State) -> List<Text> {
  state.activities.all().map(row => {
    "activity name={row.key()} role={row.value().role.name} events={row.value().events}"
  })
}
