// DELAYS: whose time each wait was. requests.tests has the waits that depend on topics.
import ../protocol
import ../reports { ask, first_of_february }
import ../samples { add_events, simple_agency, welfare_agency }
import ../state { State }

test "delays are split between applicant and agency, and waits that go on are kept apart" {
  state = simple_agency([
    (2, "receive, ask, answer 5, ask, answer 11, decide 14"),
    (1, "receive, ask"),
    (1, "receive, decide 8, appeal 10, decide"),
    (1, "receive, ask+answer, decide"),
  ])
  expect ask(state, "DELAYS 3") == """
    cases total=5 shown=0 partly_shown=4 left_out=1 unaffected=0
    waited on=applicant cases=2 waits=4 time=16d mean=4d
    waited on=agency cases=5 waits=10 time=20d mean=2d
    waited on=unknown cases=1 waits=1 time=1d mean=1d
    waited on=nobody cases=1 waits=1 time=2d mean=2d
    waiting on=applicant cases=1 waits=1 time=99d mean=99d
    pending after=ask on=applicant cases=1 waits=1 time=99d mean=99d
    delay from=ask to=answer on=applicant cases=2 waits=4 time=16d mean=4d
    delay from=receive to=decide on=agency cases=1 waits=1 time=7d mean=7d
    """
  expect ask(state, "DELAYS 5")
    .starts_with("cases total=5 shown=1 partly_shown=3 left_out=1 unaffected=0\n")
  expect ask(state, "DELAYS")
    .starts_with("cases total=5 shown=5 partly_shown=0 left_out=0 unaffected=0\n")
  expect ask(State.new(), "DELAYS")
    == "cases total=0 shown=0 partly_shown=0 left_out=0 unaffected=0"
}

test "an event with a missing date doesn't swamp the delays" {
  var state = simple_agency([(1_000, "receive, draft, review, decide")])
  at = each("0001-01-01T00:00:00Z", "1900-01-01T00:00:00Z", "1970-01-01T00:00:00Z")
  :event(sent) = protocol.parse("EVENT 1 call oslo {at}") else panic("that isn't an event")
  _ = state.record(sent.case, sent.event, samples.now) catch _ {}
  expect ask(state, "DELAYS").lines()[1]
    == "waited on=agency cases=1000 waits=3000 time=3000d mean=1d"
}

// Returns the lines of DELAYS that split all of the waiting between the parties.
fn party_lines(state: State) -> List<Text> {
  ask(state, "DELAYS 0").lines()[1..].map(line => "{line}")
}

test "the time between two steps is one wait, and a note outside them adds none" {
  expect party_lines(welfare_agency(samples.cases_with_notes_between))
    == ["waited on=agency cases=3 waits=6 time=14d mean=2d8h"]
  expect party_lines(welfare_agency(samples.cases_with_notes_around))
    == ["waited on=agency cases=2 waits=2 time=11d mean=5d12h"]
}

test "a case that's reopened has waited since its last step, and not since a later note" {
  var state = welfare_agency(samples.cases_with_notes_around)
  add_events(edit state, "1", "klage 15")
  delays = ask(state, "DELAYS", first_of_february).lines()
  expect delays.has("waited on=nobody cases=1 waits=1 time=5d mean=5d")
  expect delays.has("pending after=klage on=agency cases=1 waits=1 time=17d mean=17d")
}

test "a case with only notes is counted, and has no waits or requests" {
  state = welfare_agency(samples.cases_with_only_notes)
  expect party_lines(state) == ["waited on=agency cases=1 waits=1 time=2d mean=2d"]
  for (request, line) in [
    ("DELAYS", "cases total=3 shown=1 partly_shown=0 left_out=0 unaffected=2"),
    ("HANDOFFS", "cases total=3 shown=0 partly_shown=0 left_out=0 unaffected=3"),
    ("REQUESTS", "cases total=3 asked=0"),
  ] {
    expect ask(state, request).lines()[0] == line
  }
}
