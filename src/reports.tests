import ./samples { state_of }

// Returns the report for a request.
fn ask(state: State, line: Str) -> Text {
  :query(query) = protocol.parse(line) else panic("that isn't a query")
  run(state, query).join("\n")
}

test "a case is shown in order of time, with its status" {
  state = state_of([(1, "receive medical@bodø+income decide")])
  expect ask(state, "CASE 2") fails Rejection.no_such_case
  expect ask(state, "CASE 1") == """
    case number=1 status=completed route=receive>income+medical>decide
    event at=1970-01-01T00:00:00.000Z activity=receive office=oslo
    event at=1970-01-02T00:00:00.000Z activity=income office=oslo
    event at=1970-01-02T00:00:00.000Z activity=medical office=bodø
    event at=1970-01-03T00:00:00.000Z activity=decide office=oslo
    """
}

test "the commonest variations come first, and the cases in the rest are counted" {
  state = state_of([
    (1, "receive income medical decide"),
    (2, "receive medical+income decide"),
    (2, "receive income+medical@bodø+medical - decide"),
    (3, "receive income"),
    (2, "receive medical income decide"),
  ])
  expect ask(state, "VARIATIONS 2") == """
    cases total=10 shown=7 left_out=3
    variation cases=4 status=completed route=receive>income+medical>decide
    variation cases=3 status=open route=receive>income
    """
  expect ask(state, "VARIATIONS").starts_with("cases total=10 shown=10 left_out=0\n")
  expect ask(state, "VARIATIONS 0") == "cases total=10 shown=0 left_out=10"
  expect ask(State.new(), "VARIATIONS") == "cases total=0 shown=0 left_out=0"
}

expect protocol.parse("VARIATIONS {each("-1", "x", "99999999999999999999")}")
  == :invalid(:bad_limit)
