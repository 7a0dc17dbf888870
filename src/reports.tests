import ./roles { Role }
import ./samples { add_events, simple_agency, welfare_agency }
import ./timeline { Event }

const first_of_february = samples.first_day + 31 * 24h

// Returns the report for a request.
fn ask(state: State, line: Str, now: Moment = samples.now) -> Text {
  :query(query) = protocol.parse(line) else panic("that isn't a query")
  run(state, query, now).join("\n")
}

test "a case is shown in order of time, with its status" {
  state = simple_agency([(1, "receive, medical@bodø+income, decide")])
  expect ask(state, "CASE 2") fails Rejection.no_such_case
  expect ask(state, "CASE 1") == """
    case number=1 status=completed route=receive>income+medical>decide
    event at=2026-01-01T00:00:00.000Z activity=receive office=oslo
    event at=2026-01-02T00:00:00.000Z activity=income office=oslo
    event at=2026-01-02T00:00:00.000Z activity=medical office=bodø
    event at=2026-01-03T00:00:00.000Z activity=decide office=oslo
    """
}

test "the commonest variations come first, and the cases in the rest are counted" {
  state = simple_agency([
    (1, "receive, income, medical, decide"),
    (2, "receive, medical+income, decide"),
    (2, "receive, income+medical@bodø+medical, decide 4"),
    (3, "receive, income"),
    (2, "receive, medical, income, decide"),
  ])
  expect ask(state, "VARIATIONS 2") == """
    cases total=10 shown=7 left_out=3
    variation cases=4 status=completed route=receive>income+medical>decide
    variation cases=3 status=open route=receive>income
    """
  expect ask(state, "VARIATIONS").starts_with("cases total=10 shown=10 left_out=0\n")
  expect ask(state, "VARIATIONS 0") == "cases total=10 shown=0 left_out=10"
  expect ask(State.new(), "VARIATIONS") == "cases total=0 shown=0 left_out=0"
}

expect protocol.parse("VARIATIONS {each("-1", "x", "99999999999999999999")}")
  == :invalid(:bad_limit)

// Returns the lines of the whole workflow that begin with one of these words.
fn workflow_lines(cases: [(Int, Str)], kinds: [Str]) -> Text {
  report = ask(simple_agency(cases), "WORKFLOW 0")
  report.lines().filter(line => kinds.has(line.cut(' ').0)).join("\n")
}

test "a workflow has its steps, parallel steps, links, loops and ties" {
  state = simple_agency([
    (4, "receive, income, medical, decide"),
    (2, "receive, medical, income, decide"),
    (1, "receive, income+medical, decide"),
    (1, "receive, income, ask, answer, income, ask, answer, income, medical"),
  ])
  expect ask(state, "WORKFLOW") == """
    cases total=8 shown=8 left_out=0 no_opening=0
    step name=receive cases=8 starts=8 ends=0 stands=0 repeats=0
    step name=income cases=8 starts=0 ends=0 stands=0 repeats=1
    step name=ask cases=1 starts=0 ends=0 stands=0 repeats=1
    step name=medical cases=8 starts=0 ends=0 stands=1 repeats=0
    step name=decide cases=7 starts=0 ends=7 stands=0 repeats=0
    step name=answer cases=1 starts=0 ends=0 stands=0 repeats=1
    either a=income b=medical a_first=4 b_first=2
    next from=receive to=income cases=6 times=6
    next from=receive to=medical cases=3 times=3
    next from=income to=ask cases=1 times=2
    next from=income to=decide cases=3 times=3
    next from=ask to=answer cases=1 times=2
    next from=medical to=decide cases=5 times=5
    rework from=answer to=income cases=1 times=2
    tied a=income b=medical cases=1 times=1
    """
}

test "each step of a tie starts or ends the case, and only a closed case has ended" {
  var state = simple_agency([
    (1, "receive+check, decide"),
    (2, "check, decide"),
    (4, "receive, decide+check"),
    (8, "receive, check"),
  ])
  state.mark("receive", :work)  // so that the cases with no opening are shown too
  steps = ask(state, "WORKFLOW 0").lines().filter(line => line.starts_with("step "))
  expect steps.join("\n") == """
    step name=receive cases=13 starts=13 ends=0 stands=0 repeats=0
    step name=check cases=15 starts=3 ends=0 stands=12 repeats=0
    step name=decide cases=7 starts=0 ends=3 stands=4 repeats=0
    """
}

test "going back and forth is rework, and not either order" {
  cases: [(Int, Str)] = [(3, "receive, draft, review, draft, review")]
  expect workflow_lines(cases, ["either", "next", "rework"]) == """
    next from=receive to=draft cases=3 times=3
    next from=draft to=review cases=3 times=6
    rework from=review to=draft cases=3 times=3
    """
}

test "ties don't make steps parallel, however they're sent" {
  cases: [(Int, Str)] = [(5, "receive, a+b"), (5, "receive, b+a"), (1, "receive, a, b")]
  expect workflow_lines(cases, ["either", "next", "rework", "tied"]) == """
    next from=receive to=a cases=11 times=11
    next from=receive to=b cases=10 times=10
    next from=a to=b cases=1 times=1
    tied a=a b=b cases=10 times=10
    """
}

test "redoing parallel steps in the other order is one loop" {
  cases: [(Int, Str)] = [(1, "receive, a, b, review, b, a, review"), (1, "receive, b, a, review")]
  expect workflow_lines(cases, ["rework"]) == "rework from=review to=b cases=1 times=1"
}

test "a loop between parallel steps is still rework" {
  expect workflow_lines([(1, "receive, a, b, a"), (1, "receive, b, a")], ["rework"])
    == "rework from=b to=a cases=1 times=1"
}

test "branches of two steps that swap are neither parallel nor rework" {
  state = welfare_agency([
    "søknad 1, be_lege 2, lege_inn 3, be_inntekt 4, inntekt_inn 5, vedtak 6",
    "søknad 1, be_inntekt 2, inntekt_inn 3, be_lege 4, lege_inn 5, vedtak 6",
  ])
  lines = ask(state, "WORKFLOW 0").lines()
  expect not lines.any(line => line.starts_with("either ") or line.starts_with("rework "))
  expect lines.has("next from=lege_inn to=be_inntekt cases=1 times=1")
  expect lines.has("next from=inntekt_inn to=be_lege cases=1 times=1")
}

test "rare routes are folded away, and their cases are counted" {
  state = simple_agency([
    (96, "receive, decide"),
    (1, "receive, check, decide"),
    (1, "receive, check, check, decide"),
    (1, "receive, lose"),
    (1, "receive+decide"),
  ])
  expect ask(state, "WORKFLOW") == """
    cases total=100 shown=97 left_out=3 no_opening=0
    step name=receive cases=97 starts=97 ends=0 stands=0 repeats=0
    step name=check cases=1 starts=0 ends=0 stands=0 repeats=0
    step name=decide cases=97 starts=0 ends=97 stands=0 repeats=0
    next from=receive to=check cases=1 times=1
    next from=receive to=decide cases=96 times=96
    next from=check to=decide cases=1 times=1
    """
  expect ask(state, "WORKFLOW 1").starts_with("cases total=100 shown=100 left_out=0 no_opening=0\n")
  expect ask(state, "WORKFLOW 2.01")
    .starts_with("cases total=100 shown=96 left_out=4 no_opening=0\n")
  expect ask(state, "WORKFLOW 100") == "cases total=100 shown=0 left_out=100 no_opening=0"
  expect ask(State.new(), "WORKFLOW") == "cases total=0 shown=0 left_out=0 no_opening=0"
}

test "one stray case doesn't make two steps parallel" {
  state = simple_agency([(99, "receive, a, b"), (1, "receive, b, a")])
  expect not ask(state, "WORKFLOW").contains("either")
  expect ask(state, "WORKFLOW 0").contains("either a=a b=b a_first=99 b_first=1")
}

// Collection began while the last two kinds of case were under way.
test "a case that's first seen in the middle of a loop doesn't make the loop's steps parallel" {
  state = simple_agency([
    (80, "receive, draft, review, decide"),
    (15, "receive, draft, review, draft, review, decide"),
    (4, "review, decide"),
    (1, "review, draft, review{each(", decide", "")}"),
  ])
  report = ask(state, "WORKFLOW")
  expect report.starts_with("cases total=100 shown=95 left_out=5 no_opening=5\n")
  expect not report.contains("either")
  expect report.contains("\nnext from=draft to=review cases=95 times=110\n")
}

// The last five cases were under way before collection began.
fn state_as_collection_begins() -> State {
  simple_agency([(95, "receive, draft, review, decide"), (5, "review 3, draft, review, decide")])
}

test "cases that were already under way are left out, and don't turn a loop backwards" {
  expect ask(state_as_collection_begins(), each("WORKFLOW", "WORKFLOW 0")) == """
    cases total=100 shown=95 left_out=5 no_opening=5
    step name=receive cases=95 starts=95 ends=0 stands=0 repeats=0
    step name=draft cases=95 starts=0 ends=0 stands=0 repeats=0
    step name=review cases=95 starts=0 ends=0 stands=0 repeats=0
    step name=decide cases=95 starts=0 ends=95 stands=0 repeats=0
    next from=receive to=draft cases=95 times=95
    next from=draft to=review cases=95 times=95
    next from=review to=decide cases=95 times=95
    """
}

test "a case joins the workflow when its opening arrives, and all do if no opening is marked" {
  var state = state_as_collection_begins()
  add_events(edit state, "96", "receive, draft")
  whole = ask(state, "WORKFLOW 0").lines()
  expect whole[0] == "cases total=100 shown=96 left_out=4 no_opening=4"
  expect whole.has("next from=draft to=review cases=96 times=97")
  expect whole.has("rework from=review to=draft cases=1 times=1")
  expect ask(state, "WORKFLOW").lines()[0] == "cases total=100 shown=95 left_out=5 no_opening=4"

  state.mark("receive", :work)
  unmarked = ask(state, "WORKFLOW").lines()
  expect unmarked[0] == "cases total=100 shown=100 left_out=0 no_opening=0"
  expect unmarked.has("either a=draft b=review a_first=96 b_first=4")
}

test "cases with no opening don't make a link rare, and stay in the other reports" {
  state = simple_agency([(9, "receive, draft, decide"), (1, "receive, decide"), (10, "draft")])
  expect ask(state, "WORKFLOW 10").lines()[0] == "cases total=20 shown=10 left_out=10 no_opening=10"
  expect ask(state, "WORKFLOW 10.01").lines()[0]
    == "cases total=20 shown=9 left_out=11 no_opening=10"
  expect ask(state, "VARIATIONS").lines()[0] == "cases total=20 shown=20 left_out=0"
  expect ask(state, "DURATIONS").contains("\nopen cases=10 ")
}

test "a case with an event before its opening is left out, and one with an event beside it isn't" {
  expect ask(simple_agency([(1, "call, receive, decide")]), "WORKFLOW")
    == "cases total=1 shown=0 left_out=1 no_opening=1"

  lines = ask(
    simple_agency([(1, "call, receive, decide"), (1, "draft+receive, decide")]),
    "WORKFLOW",
  ).lines()
  expect lines[0] == "cases total=2 shown=1 left_out=1 no_opening=1"
  expect lines.has("tied a=draft b=receive cases=1 times=1")
}

test "any case can show parallel steps until an activity is marked as opening one" {
  var state = simple_agency([(2, "a, b"), (1, "b, a")])
  expect not ask(state, "WORKFLOW").contains("either")
  state.mark("receive", :work)
  expect ask(state, "WORKFLOW").contains("either a=a b=b a_first=2 b_first=1")
}

expect protocol.parse("WORKFLOW {each("-1", "100.01", "0.001", "5%")}") == :invalid(:bad_percent)

test "only completed cases count toward the time that a case takes" {
  state = simple_agency([
    (5, "receive, decide 3"),
    (4, "receive, decide 4"),
    (1, "receive, decide, appeal, decide 6"),
    (20, "receive, check"),
    (1, "receive 3, decide, appeal"),
    (2, "receive, decide+appeal"),
    (3, "decide"),
  ])
  expect ask(state, "DURATIONS") == """
    completed cases=10 shortest=2d median=2d p90=3d longest=5d
    open cases=21 shortest_so_far=98d median_so_far=100d p90_so_far=100d longest_so_far=100d
    unclear cases=2
    partial cases=3
    """
  expect ask(State.new(), "DURATIONS").starts_with("completed cases=0\nopen cases=0\n")
}

test "a second application under one number is the same case, whose time includes the closed days" {
  state = welfare_agency(["søknad 1, vedtak 5, søknad 20, vedtak 24"])
  for (request, line) in [
    ("DURATIONS", "completed cases=1 shortest=23d median=23d p90=23d longest=23d"),
    ("DELAYS", "waited on=agency cases=1 waits=2 time=8d mean=4d"),
    ("DELAYS", "waited on=nobody cases=1 waits=1 time=15d mean=15d"),
    ("WORKFLOW", "next from=søknad to=vedtak cases=1 times=2"),
    ("WORKFLOW", "rework from=vedtak to=søknad cases=1 times=1"),
  ] {
    expect ask(state, request).lines().has(line)
  }
}

test "a case from a clock that's ahead of ours doesn't have a negative age" {
  var state = State.new()
  event = samples.events_of("receive")[0]
  _ = state.record("1", event, event.at - 1m)
  expect durations.measure(state, event.at - 1m).open_ages == [0s]
}

test "delays are split between applicant and agency, and waits that go on are kept apart" {
  state = simple_agency([
    (2, "receive, ask, answer 5, ask, answer 11, decide 14"),
    (1, "receive, ask"),
    (1, "receive, decide 8, appeal 10, decide"),
    (1, "receive, ask+answer, decide"),
  ])
  expect ask(state, "DELAYS 3") == """
    cases total=5 shown=0 partly_shown=4 left_out=1 unaffected=0
    waited on=applicant cases=2 waits=4 time=16d mean=4d
    waited on=agency cases=5 waits=10 time=20d mean=2d
    waited on=unknown cases=1 waits=1 time=1d mean=1d
    waited on=nobody cases=1 waits=1 time=2d mean=2d
    waiting on=applicant cases=1 waits=1 time=99d mean=99d
    pending after=ask on=applicant cases=1 waits=1 time=99d mean=99d
    delay from=ask to=answer on=applicant cases=2 waits=4 time=16d mean=4d
    delay from=receive to=decide on=agency cases=1 waits=1 time=7d mean=7d
    """
  expect ask(state, "DELAYS 5")
    .starts_with("cases total=5 shown=1 partly_shown=3 left_out=1 unaffected=0\n")
  expect ask(state, "DELAYS")
    .starts_with("cases total=5 shown=5 partly_shown=0 left_out=0 unaffected=0\n")
  expect ask(State.new(), "DELAYS")
    == "cases total=0 shown=0 partly_shown=0 left_out=0 unaffected=0"
}

test "an event with a missing date doesn't swamp the delays" {
  var state = simple_agency([(1_000, "receive, draft, review, decide")])
  at = each("0001-01-01T00:00:00Z", "1900-01-01T00:00:00Z", "1970-01-01T00:00:00Z")
  :event(sent) = protocol.parse("EVENT 1 call oslo {at}") else panic("that isn't an event")
  _ = state.record(sent.case, sent.event, samples.now) catch _ {}
  expect ask(state, "DELAYS").lines()[1]
    == "waited on=agency cases=1000 waits=3000 time=3000d mean=1d"
}

test "time between offices leaves out the applicant's, and any that a tie makes unclear" {
  state = simple_agency([
    (2, "receive, check@bodø+file@bodø 4, check@bodø, decide"),
    (1, "receive, decide@alta 6"),
    (1, "receive, ask, answer@bodø 5, decide@bodø"),
    (1, "receive, check@bodø+check@alta, decide"),
  ])
  expect ask(state, "HANDOFFS 2") == """
    cases total=5 shown=1 partly_shown=2 left_out=0 unaffected=2
    between_offices cases=3 waits=5 time=13d mean=2d14h24m
    office_unknown cases=1 waits=2 time=2d mean=1d
    within_office cases=3 waits=4 time=4d mean=1d
    handoff from=oslo to=bodø cases=2 waits=2 time=6d mean=3d
    handoff from=oslo to=alta cases=1 waits=1 time=5d mean=5d
    """
  expect ask(state, "HANDOFFS")
    .starts_with("cases total=5 shown=3 partly_shown=0 left_out=0 unaffected=2\n")
  expect ask(state, "HANDOFFS 0")
    .starts_with("cases total=5 shown=0 partly_shown=0 left_out=3 unaffected=2\n")
}

test "what ranks equally is listed by its alphabetically first case number, whichever came first" {
  var state = simple_agency([])
  for (number, case) in [
    ("9", "receive, a@alta+decide@alta"),
    ("b", "receive, b@bodø+decide@bodø"),
    ("10", "receive, c@førde+decide@førde"),
    ("C", "receive, d@drammen+decide@drammen"),
  ] {
    add_events(edit state, number, case)
  }

  expect ask(state, "VARIATIONS 3") == """
    cases total=4 shown=3 left_out=1
    variation cases=1 status=unclear route=receive>c+decide
    variation cases=1 status=unclear route=receive>a+decide
    variation cases=1 status=unclear route=receive>d+decide
    """
  expect ask(state, "DELAYS 3").lines()[2..].map(line => "{line.words().list()[2]}")
    == ["to=c+decide", "to=a+decide", "to=d+decide"]
  expect ask(state, "HANDOFFS 3").lines()[2..].map(line => "{line.words().list()[2]}")
    == ["to=førde", "to=alta", "to=drammen"]
}

test "one case's equal handoffs are listed in the order that they happened" {
  expect ask(simple_agency([(1, "a@oslo, b@bodø, c@alta")]), "HANDOFFS 1")
    .ends_with("\nhandoff from=oslo to=bodø cases=1 waits=1 time=1d mean=1d")
}

test "ten of each are listed unless the request says how many" {
  cases = List.filled_by(11, i => "receive, step-{i}@office-{i}")
  state = simple_agency(cases.map(case => (1, case[..])))
  for request in ["VARIATIONS", "DELAYS", "HANDOFFS"] {
    expect ask(state, request) == ask(state, "{request} 10")
    expect ask(state, request) != ask(state, "{request} 11")
  }
}

test "the first of two answers doesn't end the applicant's wait" {
  state = welfare_agency([samples.two_requests])
  delays = ask(state, "DELAYS").lines()
  expect delays.has("waited on=applicant cases=1 waits=3 time=20d mean=6d16h")
  expect delays.has(
    "delay from=inntekt_inn to=lege_inn on=applicant cases=1 waits=1 time=16d mean=16d"
  )
  expect ask(state, "HANDOFFS").lines().has("within_office cases=1 waits=2 time=4d mean=2d")
  expect ask(state, "REQUESTS") == """
    cases total=1 asked=1
    topic name=inntekt cases=1 answered=1 closed=0 waiting=0 unclear=0
    answered topic=inntekt shortest=3d median=3d p90=3d longest=3d
    topic name=lege cases=1 answered=1 closed=0 waiting=0 unclear=0
    answered topic=lege shortest=20d median=20d p90=20d longest=20d
    alone topic=lege cases=1 waits=2 time=17d mean=8d12h
    shared cases=1 waits=1 time=3d mean=3d
    """
}

test "an answer that ties with a request about something else leaves no doubt" {
  var state = welfare_agency(["søknad 1, be_inntekt 2, inntekt_inn+be_lege 5, vedtak 10"])
  expect ask(state, "DELAYS").lines().has("waited on=applicant cases=1 waits=2 time=8d mean=4d")
  expect not ask(state, "DELAYS").contains("unknown")
  expect ask(state, "REQUESTS")
    .lines()
    .has("topic name=lege cases=1 answered=0 closed=1 waiting=0 unclear=0")

  add_events(edit state, "1", "lege_inn 9")
  expect ask(state, "DELAYS").lines().has("waited on=applicant cases=1 waits=2 time=7d mean=3d12h")
  expect ask(state, "REQUESTS") == """
    cases total=1 asked=1
    topic name=inntekt cases=1 answered=1 closed=0 waiting=0 unclear=0
    answered topic=inntekt shortest=3d median=3d p90=3d longest=3d
    alone topic=inntekt cases=1 waits=1 time=3d mean=3d
    topic name=lege cases=1 answered=1 closed=0 waiting=0 unclear=0
    answered topic=lege shortest=4d median=4d p90=4d longest=4d
    alone topic=lege cases=1 waits=1 time=4d mean=4d
    """
}

test "a request that's in doubt makes a wait unknown only while no other is out" {
  state = welfare_agency([
    "søknad 1, be_lege 2, be_inntekt+inntekt_inn 4, lege_inn 8, vedtak 13",
    "søknad 1, be_lege 2, lege_inn+vedtak 3",
  ])
  delays = ask(state, "DELAYS").lines()
  expect delays.has("waited on=applicant cases=2 waits=3 time=7d mean=2d8h")
  expect delays.has("waited on=unknown cases=1 waits=1 time=5d mean=5d")
  expect ask(state, "REQUESTS") == """
    cases total=2 asked=2
    topic name=inntekt cases=1 answered=0 closed=0 waiting=0 unclear=1
    topic name=lege cases=2 answered=1 closed=0 waiting=0 unclear=1
    answered topic=lege shortest=6d median=6d p90=6d longest=6d
    alone topic=lege cases=2 waits=2 time=3d mean=1d12h
    shared cases=1 waits=1 time=4d mean=4d
    """
}

test "a reminder that ties with its answer is in doubt" {
  state = welfare_agency([
    "søknad 1, be_lege 2, purr_lege+lege_inn 5, be_lege 7, lege_inn 11, be_lege 12, lege_inn 13, vedtak 14",
  ])
  expect ask(state, "DELAYS").lines().has("waited on=unknown cases=1 waits=1 time=2d mean=2d")
  expect ask(state, "REQUESTS").lines().last_items(3).join("\n") == """
    topic name=lege cases=1 answered=1 closed=0 waiting=0 unclear=1
    answered topic=lege shortest=1d median=1d p90=1d longest=1d
    alone topic=lege cases=1 waits=3 time=8d mean=2d16h
    """
}

test "a round that's closed or waiting isn't among the answered ones" {
  state = welfare_agency([
    "søknad 1, be_lege 2, purr_lege 9, lege_inn 12, be_lege 14, lege_inn 16, vedtak 20",
    "søknad 1, be_lege 2, vedtak 5, klage 10, lege_inn 12",
    "søknad 1, be_lege 2, purr_lege 20",
    "søknad 1, lege_inn 2, vedtak 3",
  ])
  expect ask(state, "REQUESTS", first_of_february) == """
    cases total=4 asked=3
    topic name=inntekt cases=0 answered=0 closed=0 waiting=0 unclear=0
    topic name=lege cases=3 answered=2 closed=1 waiting=1 unclear=0
    answered topic=lege shortest=2d median=2d p90=10d longest=10d
    waiting topic=lege shortest_so_far=30d median_so_far=30d p90_so_far=30d longest_so_far=30d
    alone topic=lege cases=3 waits=5 time=33d mean=6d14h24m
    """
}

test "any answer settles a request with no topic, and an answer with none settles any request" {
  var state = welfare_agency(["søknad 1, etterspør+be_lege 2, inntekt_inn 4, svar 7, vedtak 8"])
  state.mark("etterspør", :asks)
  expect ask(state, "REQUESTS") == """
    cases total=1 asked=1
    topic name=* cases=1 answered=1 closed=0 waiting=0 unclear=0
    answered topic=* shortest=2d median=2d p90=2d longest=2d
    topic name=inntekt cases=0 answered=0 closed=0 waiting=0 unclear=0
    topic name=lege cases=1 answered=1 closed=0 waiting=0 unclear=0
    answered topic=lege shortest=5d median=5d p90=5d longest=5d
    alone topic=lege cases=1 waits=1 time=3d mean=3d
    shared cases=1 waits=1 time=2d mean=2d
    """
}

test "every marked topic is listed once, by code point, even if only an answer has it" {
  var state = State.new()
  expect ask(state, "REQUESTS") == "cases total=0 asked=0"

  for i, topic in ["ø", "å", "a", "9", "Z", "10", "-", "a"] {
    state.mark("svar-{i}", :answers, topic)
  }

  state.mark("etterspør", :asks)
  expect ask(state, "REQUESTS").lines()[1..].map(line => "{line.words().list()[1]}").join(" ")
    == "name=* name=- name=10 name=9 name=Z name=a name=å name=ø"
}

const cases_with_notes_between: [Str] = [
  "søknad 1, notat 2, vurdering 4, vedtak 6",
  "søknad 1, vurdering+telefon 3, notat 4, notat 5, vedtak 8",
  "søknad 1, vurdering 2, vedtak 3",
]

test "the steps before and after a note follow straight on each other, and it ties with nothing" {
  state = welfare_agency(cases_with_notes_between)
  expect ask(state, "VARIATIONS") == """
    cases total=3 shown=3 left_out=0
    variation cases=3 status=completed route=søknad>vurdering>vedtak
    """
  expect ask(state, "WORKFLOW 0") == """
    cases total=3 shown=3 left_out=0 no_opening=0
    step name=søknad cases=3 starts=3 ends=0 stands=0 repeats=0
    step name=vurdering cases=3 starts=0 ends=0 stands=0 repeats=0
    step name=vedtak cases=3 starts=0 ends=3 stands=0 repeats=0
    next from=søknad to=vurdering cases=3 times=3
    next from=vurdering to=vedtak cases=3 times=3
    """
}

test "a note before the opening or after the closing is listed, and doesn't change the status" {
  state = welfare_agency(samples.cases_with_notes_around)
  expect ask(state, "WORKFLOW").lines()[0] == "cases total=2 shown=2 left_out=0 no_opening=0"
  expect ask(state, "CASE 1") == """
    case number=1 status=completed route=søknad>vedtak
    event at=2026-01-01T00:00:00.000Z activity=notat office=oslo
    event at=2026-01-03T00:00:00.000Z activity=søknad office=oslo
    event at=2026-01-10T00:00:00.000Z activity=vedtak office=oslo
    event at=2026-01-20T00:00:00.000Z activity=telefon office=oslo
    """
}

const cases_with_only_notes: [Str] = ["søknad 1, vedtak 3", "notat 2", "notat+telefon 4, notat 5"]

test "a case with only notes is open, in a variation with an empty route" {
  state = welfare_agency(cases_with_only_notes)
  expect ask(state, "VARIATIONS") == """
    cases total=3 shown=3 left_out=0
    variation cases=2 status=open route=
    variation cases=1 status=completed route=søknad>vedtak
    """
  expect ask(state, "CASE 2") == """
    case number=2 status=open route=
    event at=2026-01-02T00:00:00.000Z activity=notat office=oslo
    """
}

test "a case with only notes has no opening, and adds nothing to the workflow" {
  var state = welfare_agency(cases_with_only_notes)
  drawn = """
    step name=søknad cases=1 starts=1 ends=0 stands=0 repeats=0
    step name=vedtak cases=1 starts=0 ends=1 stands=0 repeats=0
    next from=søknad to=vedtak cases=1 times=1
    """
  expect ask(state, "WORKFLOW") == "cases total=3 shown=1 left_out=2 no_opening=2\n{drawn}"

  state.mark("søknad", :work)
  expect ask(state, "WORKFLOW") == "cases total=3 shown=3 left_out=0 no_opening=0\n{drawn}"
}

test "a note before the opening or after the closing doesn't change how long a case took" {
  var state = welfare_agency(samples.cases_with_notes_around)
  expect ask(state, "DURATIONS") == """
    completed cases=2 shortest=4d median=4d p90=7d longest=7d
    open cases=0
    unclear cases=0
    partial cases=0
    """

  add_events(edit state, "1", "klage 15")
  expect ask(state, "CASE 1").lines()[0] == "case number=1 status=open route=søknad>vedtak>klage"
  expect ask(state, "DURATIONS", first_of_february).lines()[1]
    == "open cases=1 shortest_so_far=29d median_so_far=29d p90_so_far=29d longest_so_far=29d"
}

test "a case with only notes is counted as open, and has no age until its first step" {
  var state = welfare_agency(cases_with_only_notes)
  expect ask(state, "DURATIONS") == """
    completed cases=1 shortest=2d median=2d p90=2d longest=2d
    open cases=2 no_steps=2
    unclear cases=0
    partial cases=0
    """

  add_events(edit state, "2", "søknad 30")
  expect ask(state, "DURATIONS", first_of_february).lines()[1]
    == "open cases=2 shortest_so_far=2d median_so_far=2d p90_so_far=2d longest_so_far=2d no_steps=1"
}

// Returns the lines of DELAYS that split all of the waiting between the parties.
fn party_lines(state: State) -> List<Text> {
  ask(state, "DELAYS 0").lines()[1..].map(line => "{line}")
}

test "the time between two steps is one wait, and a note outside them adds none" {
  expect party_lines(welfare_agency(cases_with_notes_between))
    == ["waited on=agency cases=3 waits=6 time=14d mean=2d8h"]
  expect party_lines(welfare_agency(samples.cases_with_notes_around))
    == ["waited on=agency cases=2 waits=2 time=11d mean=5d12h"]
}

test "a case that's reopened has waited since its last step, and not since a later note" {
  var state = welfare_agency(samples.cases_with_notes_around)
  add_events(edit state, "1", "klage 15")
  delays = ask(state, "DELAYS", first_of_february).lines()
  expect delays.has("waited on=nobody cases=1 waits=1 time=5d mean=5d")
  expect delays.has("pending after=klage on=agency cases=1 waits=1 time=17d mean=17d")
}

test "a note's office plays no part in a handoff" {
  state = welfare_agency(["søknad@bodø 1, notat 3, vurdering@sentral+telefon 9, vedtak@sentral 10"])
  expect ask(state, "HANDOFFS") == """
    cases total=1 shown=1 partly_shown=0 left_out=0 unaffected=0
    between_offices cases=1 waits=1 time=8d mean=8d
    within_office cases=1 waits=1 time=1d mean=1d
    handoff from=bodø to=sentral cases=1 waits=1 time=8d mean=8d
    """
}

fn every_report(state: State) -> List<Text> {
  [
    "ACTIVITIES", "CASE 1", "VARIATIONS", "WORKFLOW", "DURATIONS", "DELAYS", "HANDOFFS", "REQUESTS",
  ].map(request => ask(state, request, first_of_february))
}

test "a request that's set aside asks nothing, until it has its old mark back" {
  var state = welfare_agency(["søknad 1, be_lege 2, telefon 5, lege_inn 12, notat 20"])
  at_first = every_report(state)
  for line in [
    "delay from=be_lege to=lege_inn on=applicant cases=1 waits=1 time=10d mean=10d",
    "pending after=lege_inn on=agency cases=1 waits=1 time=20d mean=20d",
  ] {
    expect ask(state, "DELAYS", first_of_february).lines().has(line)
  }

  expect ask(state, "REQUESTS").lines().has("alone topic=lege cases=1 waits=1 time=10d mean=10d")

  state.mark("be_lege", :aside)
  expect ask(state, "ACTIVITIES").lines().has("activity name=be_lege role=aside events=1")
  expect ask(state, "DELAYS")
    .lines()
    .has("delay from=søknad to=lege_inn on=agency cases=1 waits=1 time=11d mean=11d")
  expect ask(state, "REQUESTS").lines()[0] == "cases total=1 asked=0"

  state.mark("be_lege", :asks, "lege")
  expect every_report(state) == at_first
}

test "a case with only notes is counted, and has no waits or requests" {
  state = welfare_agency(cases_with_only_notes)
  expect party_lines(state) == ["waited on=agency cases=1 waits=1 time=2d mean=2d"]
  for (request, line) in [
    ("DELAYS", "cases total=3 shown=1 partly_shown=0 left_out=0 unaffected=2"),
    ("HANDOFFS", "cases total=3 shown=0 partly_shown=0 left_out=0 unaffected=3"),
    ("REQUESTS", "cases total=3 asked=0"),
  ] {
    expect ask(state, request).lines()[0] == line
  }
}

test "a note from a clock that's ahead of ours doesn't make an open case wait longer" {
  var state = welfare_agency(["søknad 1, be_lege 2"])
  without = every_report(state)[2..]
  note = samples.events_of("notat 1")[0]
  _ = state.record("1", Event { ..note, at: first_of_february + 4m }, first_of_february)
  expect every_report(state)[2..] == without
}

const decided_without_letter = "søknad 1, be_lege 2, vedtak 20, lege_inn 22"

const delays_without_letter = """
  cases total=1 shown=1 partly_shown=0 left_out=0 unaffected=0
  waited on=applicant cases=1 waits=1 time=18d mean=18d
  waited on=agency cases=1 waits=1 time=1d mean=1d
  delay from=be_lege to=vedtak on=applicant cases=1 waits=1 time=18d mean=18d
  delay from=søknad to=be_lege on=agency cases=1 waits=1 time=1d mean=1d
  """

test "an answer that comes after the decision is listed, and doesn't reopen the case" {
  state = welfare_agency([decided_without_letter])
  expect ask(state, "CASE 1") == """
    case number=1 status=completed route=søknad>be_lege>vedtak
    event at=2026-01-01T00:00:00.000Z activity=søknad office=oslo
    event at=2026-01-02T00:00:00.000Z activity=be_lege office=oslo
    event at=2026-01-20T00:00:00.000Z activity=vedtak office=oslo
    event at=2026-01-22T00:00:00.000Z activity=lege_inn office=oslo
    """
  for (request, line) in [
    ("DURATIONS", "completed cases=1 shortest=19d median=19d p90=19d longest=19d"),
    ("DURATIONS", "open cases=0"),
    ("REQUESTS", "topic name=lege cases=1 answered=0 closed=1 waiting=0 unclear=0"),
    ("ACTIVITIES", "activity name=lege_inn role=answers events=1 topic=lege"),
  ] {
    expect ask(state, request).lines().has(line)
  }

  expect not ask(state, "WORKFLOW 0").contains("lege_inn")
  expect ask(state, "DELAYS") == delays_without_letter
}

// Returns a case's status and route.
fn variation_in(state: State, number: Int) -> Text {
  copy ask(state, "CASE {number}").lines()[0].trim_prefix("case number={number} ")
}

test "late answers are steps again once another kind of step comes after the closing" {
  var state = welfare_agency([decided_without_letter])
  add_events(edit state, "1", "notat 23, svar 25")
  expect variation_in(state, 1) == "status=completed route=søknad>be_lege>vedtak"
  expect ask(state, "DELAYS") == delays_without_letter

  add_events(edit state, "1", "vurdering 24")
  reopened = "søknad>be_lege>vedtak>lege_inn>vurdering>svar"
  expect variation_in(state, 1) == "status=open route={reopened}"
  expect ask(state, "DELAYS").lines().has("waited on=nobody cases=1 waits=1 time=2d mean=2d")

  add_events(edit state, "1", "vedtak 28, lege_inn 30")
  expect variation_in(state, 1) == "status=completed route={reopened}>vedtak"
  expect ask(state, "DURATIONS").starts_with("completed cases=1 shortest=27d ")
}

test "an answer is late only after a closing that ties with no other step, and before any other" {
  cases = [
    ("søknad 1, notat+vedtak 5, lege_inn+svar 7", "completed", "søknad>vedtak"),
    ("vedtak 5, lege_inn 7", "partial", "vedtak"),
    ("lege_inn 7", "open", "lege_inn"),
    ("søknad 1, lege_inn+vedtak 5", "unclear", "søknad>lege_inn+vedtak"),
    ("søknad 1, vedtak+vurdering 5, lege_inn 7", "open", "søknad>vedtak+vurdering>lege_inn"),
    ("søknad 1, vedtak 5, klage+lege_inn 7", "open", "søknad>vedtak>klage+lege_inn"),
    ("søknad 1, vedtak 5, be_lege 6, lege_inn 7", "open", "søknad>vedtak>be_lege>lege_inn"),
    ("søknad 1, svar+vedtak 5, lege_inn 7", "open", "søknad>svar+vedtak>lege_inn"),
    ("søknad 1, vedtak 3, svar+vedtak 5", "unclear", "søknad>vedtak>svar+vedtak"),
  ]
  var state = welfare_agency(cases.map(case => case.0))
  for i, (_, status, route) in cases {
    expect variation_in(state, i + 1) == "status={status} route={route}"
  }

  state.mark("lege_inn", :work)
  expect variation_in(state, 1) == "status=open route=søknad>vedtak>lege_inn+svar"
  expect variation_in(state, 2) == "status=open route=vedtak>lege_inn"
}

test "archiving that's set aside, as README.md advises, neither lengthens nor reopens a case" {
  var state = welfare_agency(["søknad 1, vedtak 5, lege_inn 7, arkiv 90"])
  for (role, start) in [
    (Role.aside, "completed cases=1 shortest=4d "),
    (Role.closes, "completed cases=1 shortest=89d "),
    (Role.work, "completed cases=0\nopen cases=1 "),
  ] {
    state.mark("arkiv", role)
    expect ask(state, "DURATIONS").starts_with(start)
  }
}
