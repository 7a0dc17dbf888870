// What the tests in report_tests/ share, and the rules that several reports have in common.
import ./samples { add_events, simple_agency }

pub const first_of_february = samples.first_day + 31 * 24h

// Returns the report for a request.
pub fn ask(state: State, line: Str, now: Moment = samples.now) -> Text {
  :query(query) = protocol.parse(line) else panic("that isn't a query")
  run(state, query, now).join("\n")
}

test "what ranks equally is listed by its alphabetically first case number, whichever came first" {
  var state = simple_agency([])
  for (number, case) in [
    ("9", "receive, a@alta+decide@alta"),
    ("b", "receive, b@bodø+decide@bodø"),
    ("10", "receive, c@førde+decide@førde"),
    ("C", "receive, d@drammen+decide@drammen"),
  ] {
    add_events(edit state, number, case)
  }

  expect ask(state, "VARIATIONS 3") == """
    cases total=4 shown=3 left_out=1
    variation cases=1 status=unclear route=receive>c+decide
    variation cases=1 status=unclear route=receive>a+decide
    variation cases=1 status=unclear route=receive>d+decide
    """
  expect ask(state, "DELAYS 3").lines()[2..].map(line => "{line.words().list()[2]}")
    == ["to=c+decide", "to=a+decide", "to=d+decide"]
  expect ask(state, "HANDOFFS 3").lines()[2..].map(line => "{line.words().list()[2]}")
    == ["to=førde", "to=alta", "to=drammen"]
}

test "ten of each are listed unless the request says how many" {
  cases = List.filled_by(11, i => "receive, step-{i}@office-{i}")
  state = simple_agency(cases.map(case => (1, case[..])))
  for request in ["VARIATIONS", "DELAYS", "HANDOFFS"] {
    expect ask(state, request) == ask(state, "{request} 10")
    expect ask(state, request) != ask(state, "{request} 11")
  }
}
