// Every report leaves out the events that aren't steps.
import ../reports { ask, first_of_february }
import ../samples { add_events, welfare_agency }
import ../state { State }
import ../timeline { Event }

// ## Events that are set aside

fn every_report(state: State) -> List<Text> {
  [
    "ACTIVITIES", "CASE 1", "VARIATIONS", "WORKFLOW", "DURATIONS", "DELAYS", "HANDOFFS", "REQUESTS",
  ].map(request => ask(state, request, first_of_february))
}

test "a request that's set aside asks nothing, until it has its old mark back" {
  var state = welfare_agency(["søknad 1, be_lege 2, telefon 5, lege_inn 12, notat 20"])
  at_first = every_report(state)
  for line in [
    "delay from=be_lege to=lege_inn on=applicant cases=1 waits=1 time=10d mean=10d",
    "pending after=lege_inn on=agency cases=1 waits=1 time=20d mean=20d",
  ] {
    expect ask(state, "DELAYS", first_of_february).lines().has(line)
  }

  expect ask(state, "REQUESTS").lines().has("alone topic=lege cases=1 waits=1 time=10d mean=10d")

  state.mark("be_lege", :aside)
  expect ask(state, "ACTIVITIES").lines().has("activity name=be_lege role=aside events=1")
  expect ask(state, "DELAYS")
    .lines()
    .has("delay from=søknad to=lege_inn on=agency cases=1 waits=1 time=11d mean=11d")
  expect ask(state, "REQUESTS").lines()[0] == "cases total=1 asked=0"

  state.mark("be_lege", :asks, "lege")
  expect every_report(state) == at_first
}

test "a note from a clock that's ahead of ours doesn't make an open case wait longer" {
  var state = welfare_agency(["søknad 1, be_lege 2"])
  without = every_report(state)[2..]
  note = samples.events_of("notat 1")[0]
  _ = state.record("1", Event { ..note, at: first_of_february + 4m }, first_of_february)
  expect every_report(state)[2..] == without
}

// ## Late answers

const decided_without_letter = "søknad 1, be_lege 2, vedtak 20, lege_inn 22"

const delays_without_letter = """
  cases total=1 shown=1 partly_shown=0 left_out=0 unaffected=0
  waited on=applicant cases=1 waits=1 time=18d mean=18d
  waited on=agency cases=1 waits=1 time=1d mean=1d
  delay from=be_lege to=vedtak on=applicant cases=1 waits=1 time=18d mean=18d
  delay from=søknad to=be_lege on=agency cases=1 waits=1 time=1d mean=1d
  """

test "an answer that comes after the decision is listed, and doesn't reopen the case" {
  state = welfare_agency([decided_without_letter])
  expect ask(state, "CASE 1") == """
    case number=1 status=completed route=søknad>be_lege>vedtak
    event at=2026-01-01T00:00:00.000Z activity=søknad office=oslo
    event at=2026-01-02T00:00:00.000Z activity=be_lege office=oslo
    event at=2026-01-20T00:00:00.000Z activity=vedtak office=oslo
    event at=2026-01-22T00:00:00.000Z activity=lege_inn office=oslo
    """
  for (request, line) in [
    ("DURATIONS", "completed cases=1 shortest=19d median=19d p90=19d longest=19d"),
    ("DURATIONS", "open cases=0"),
    ("REQUESTS", "topic name=lege cases=1 answered=0 closed=1 waiting=0 unclear=0"),
    ("ACTIVITIES", "activity name=lege_inn role=answers events=1 topic=lege"),
  ] {
    expect ask(state, request).lines().has(line)
  }

  expect not ask(state, "WORKFLOW 0").contains("lege_inn")
  expect ask(state, "DELAYS") == delays_without_letter
}

// Returns a case's status and route.
fn variation_in(state: State, number: Int) -> Text {
  copy ask(state, "CASE {number}").lines()[0].trim_prefix("case number={number} ")
}

test "late answers are steps again once another kind of step comes after the closing" {
  var state = welfare_agency([decided_without_letter])
  add_events(edit state, "1", "notat 23, svar 25")
  expect variation_in(state, 1) == "status=completed route=søknad>be_lege>vedtak"
  expect ask(state, "DELAYS") == delays_without_letter

  add_events(edit state, "1", "vurdering 24")
  reopened = "søknad>be_lege>vedtak>lege_inn>vurdering>svar"
  expect variation_in(state, 1) == "status=open route={reopened}"
  expect ask(state, "DELAYS").lines().has("waited on=nobody cases=1 waits=1 time=2d mean=2d")

  add_events(edit state, "1", "vedtak 28, lege_inn 30")
  expect variation_in(state, 1) == "status=completed route={reopened}>vedtak"
  expect ask(state, "DURATIONS").starts_with("completed cases=1 shortest=27d ")
}

test "an answer is late only after a closing that ties with no other step, and before any other" {
  cases = [
    ("søknad 1, notat+vedtak 5, lege_inn+svar 7", "completed", "søknad>vedtak"),
    ("vedtak 5, lege_inn 7", "partial", "vedtak"),
    ("lege_inn 7", "open", "lege_inn"),
    ("søknad 1, lege_inn+vedtak 5", "unclear", "søknad>lege_inn+vedtak"),
    ("søknad 1, vedtak+vurdering 5, lege_inn 7", "open", "søknad>vedtak+vurdering>lege_inn"),
    ("søknad 1, vedtak 5, klage+lege_inn 7", "open", "søknad>vedtak>klage+lege_inn"),
    ("søknad 1, vedtak 5, be_lege 6, lege_inn 7", "open", "søknad>vedtak>be_lege>lege_inn"),
    ("søknad 1, svar+vedtak 5, lege_inn 7", "open", "søknad>svar+vedtak>lege_inn"),
    ("søknad 1, vedtak 3, svar+vedtak 5", "unclear", "søknad>vedtak>svar+vedtak"),
  ]
  var state = welfare_agency(cases.map(case => case.0))
  for i, (_, status, route) in cases {
    expect variation_in(state, i + 1) == "status={status} route={route}"
  }

  state.mark("lege_inn", :work)
  expect variation_in(state, 1) == "status=open route=søknad>vedtak>lege_inn+svar"
  expect variation_in(state, 2) == "status=open route=vedtak>lege_inn"
}
