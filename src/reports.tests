import ./samples { state_of }

// Returns the report for a request.
fn ask(state: State, line: Str) -> Text {
  :query(query) = protocol.parse(line) else panic("that isn't a query")
  run(state, query).join("\n")
}

test "a case is shown in order of time, with its status" {
  state = state_of([(1, "receive medical@bodø+income decide")])
  expect ask(state, "CASE 2") fails Rejection.no_such_case
  expect ask(state, "CASE 1") == """
    case number=1 status=completed
    event at=1970-01-01T00:00:00.000Z activity=receive office=oslo
    event at=1970-01-02T00:00:00.000Z activity=income office=oslo
    event at=1970-01-02T00:00:00.000Z activity=medical office=bodø
    event at=1970-01-03T00:00:00.000Z activity=decide office=oslo
    """
}
