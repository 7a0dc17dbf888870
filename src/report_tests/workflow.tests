// WORKFLOW: the steps and the links between them.
import ../protocol
import ../reports { ask }
import ../samples { add_events, simple_agency, welfare_agency }
import ../state { State }

// Returns the lines of the whole workflow that begin with one of these words.
fn workflow_lines(cases: [(Int, Str)], kinds: [Str]) -> Text {
  report = ask(simple_agency(cases), "WORKFLOW 0")
  report.lines().filter(line => kinds.has(line.cut(' ').0)).join("\n")
}

// ## Steps and links

test "a workflow has its steps, parallel steps, links, loops and ties" {
  state = simple_agency([
    (4, "receive, income, medical, decide"),
    (2, "receive, medical, income, decide"),
    (1, "receive, income+medical, decide"),
    (1, "receive, income, ask, answer, income, ask, answer, income, medical"),
  ])
  expect ask(state, "WORKFLOW") == """
    cases total=8 shown=8 left_out=0 no_opening=0
    step name=receive cases=8 starts=8 ends=0 stands=0 repeats=0
    step name=income cases=8 starts=0 ends=0 stands=0 repeats=1
    step name=ask cases=1 starts=0 ends=0 stands=0 repeats=1
    step name=medical cases=8 starts=0 ends=0 stands=1 repeats=0
    step name=decide cases=7 starts=0 ends=7 stands=0 repeats=0
    step name=answer cases=1 starts=0 ends=0 stands=0 repeats=1
    either a=income b=medical a_first=4 b_first=2
    next from=receive to=income cases=6 times=6
    next from=receive to=medical cases=3 times=3
    next from=income to=ask cases=1 times=2
    next from=income to=decide cases=3 times=3
    next from=ask to=answer cases=1 times=2
    next from=medical to=decide cases=5 times=5
    rework from=answer to=income cases=1 times=2
    tied a=income b=medical cases=1 times=1
    """
}

test "each step of a tie starts or ends the case, and only a closed case has ended" {
  var state = simple_agency([
    (1, "receive+check, decide"),
    (2, "check, decide"),
    (4, "receive, decide+check"),
    (8, "receive, check"),
  ])
  state.mark("receive", :work)  // so that the cases with no opening are shown too
  steps = ask(state, "WORKFLOW 0").lines().filter(line => line.starts_with("step "))
  expect steps.join("\n") == """
    step name=receive cases=13 starts=13 ends=0 stands=0 repeats=0
    step name=check cases=15 starts=3 ends=0 stands=12 repeats=0
    step name=decide cases=7 starts=0 ends=3 stands=4 repeats=0
    """
}

test "going back and forth is rework, and not either order" {
  cases: [(Int, Str)] = [(3, "receive, draft, review, draft, review")]
  expect workflow_lines(cases, ["either", "next", "rework"]) == """
    next from=receive to=draft cases=3 times=3
    next from=draft to=review cases=3 times=6
    rework from=review to=draft cases=3 times=3
    """
}

test "ties don't make steps parallel, however they're sent" {
  cases: [(Int, Str)] = [(5, "receive, a+b"), (5, "receive, b+a"), (1, "receive, a, b")]
  expect workflow_lines(cases, ["either", "next", "rework", "tied"]) == """
    next from=receive to=a cases=11 times=11
    next from=receive to=b cases=10 times=10
    next from=a to=b cases=1 times=1
    tied a=a b=b cases=10 times=10
    """
}

test "redoing parallel steps in the other order is one loop" {
  cases: [(Int, Str)] = [(1, "receive, a, b, review, b, a, review"), (1, "receive, b, a, review")]
  expect workflow_lines(cases, ["rework"]) == "rework from=review to=b cases=1 times=1"
}

test "a loop between parallel steps is still rework" {
  expect workflow_lines([(1, "receive, a, b, a"), (1, "receive, b, a")], ["rework"])
    == "rework from=b to=a cases=1 times=1"
}

test "branches of two steps that swap are neither parallel nor rework" {
  state = welfare_agency([
    "søknad 1, be_lege 2, lege_inn 3, be_inntekt 4, inntekt_inn 5, vedtak 6",
    "søknad 1, be_inntekt 2, inntekt_inn 3, be_lege 4, lege_inn 5, vedtak 6",
  ])
  lines = ask(state, "WORKFLOW 0").lines()
  expect not lines.any(line => line.starts_with("either ") or line.starts_with("rework "))
  expect lines.has("next from=lege_inn to=be_inntekt cases=1 times=1")
  expect lines.has("next from=inntekt_inn to=be_lege cases=1 times=1")
}

test "the steps before and after a note follow straight on each other, and it ties with nothing" {
  state = welfare_agency(samples.cases_with_notes_between)
  expect ask(state, "VARIATIONS") == """
    cases total=3 shown=3 left_out=0
    variation cases=3 status=completed route=søknad>vurdering>vedtak
    """
  expect ask(state, "WORKFLOW 0") == """
    cases total=3 shown=3 left_out=0 no_opening=0
    step name=søknad cases=3 starts=3 ends=0 stands=0 repeats=0
    step name=vurdering cases=3 starts=0 ends=0 stands=0 repeats=0
    step name=vedtak cases=3 starts=0 ends=3 stands=0 repeats=0
    next from=søknad to=vurdering cases=3 times=3
    next from=vurdering to=vedtak cases=3 times=3
    """
}

// ## Rare routes

test "rare routes are folded away, and their cases are counted" {
  state = simple_agency([
    (96, "receive, decide"),
    (1, "receive, check, decide"),
    (1, "receive, check, check, decide"),
    (1, "receive, lose"),
    (1, "receive+decide"),
  ])
  expect ask(state, "WORKFLOW") == """
    cases total=100 shown=97 left_out=3 no_opening=0
    step name=receive cases=97 starts=97 ends=0 stands=0 repeats=0
    step name=check cases=1 starts=0 ends=0 stands=0 repeats=0
    step name=decide cases=97 starts=0 ends=97 stands=0 repeats=0
    next from=receive to=check cases=1 times=1
    next from=receive to=decide cases=96 times=96
    next from=check to=decide cases=1 times=1
    """
  expect ask(state, "WORKFLOW 1").starts_with("cases total=100 shown=100 left_out=0 no_opening=0\n")
  expect ask(state, "WORKFLOW 2.01")
    .starts_with("cases total=100 shown=96 left_out=4 no_opening=0\n")
  expect ask(state, "WORKFLOW 100") == "cases total=100 shown=0 left_out=100 no_opening=0"
  expect ask(State.new(), "WORKFLOW") == "cases total=0 shown=0 left_out=0 no_opening=0"
}

test "one stray case doesn't make two steps parallel" {
  state = simple_agency([(99, "receive, a, b"), (1, "receive, b, a")])
  expect not ask(state, "WORKFLOW").contains("either")
  expect ask(state, "WORKFLOW 0").contains("either a=a b=b a_first=99 b_first=1")
}

expect protocol.parse("WORKFLOW {each("-1", "100.01", "0.001", "5%")}") == :invalid(:bad_percent)

// ## Cases with no opening

// Collection began while the last two kinds of case were under way.
test "a case that's first seen in the middle of a loop doesn't make the loop's steps parallel" {
  state = simple_agency([
    (80, "receive, draft, review, decide"),
    (15, "receive, draft, review, draft, review, decide"),
    (4, "review, decide"),
    (1, "review, draft, review{each(", decide", "")}"),
  ])
  report = ask(state, "WORKFLOW")
  expect report.starts_with("cases total=100 shown=95 left_out=5 no_opening=5\n")
  expect not report.contains("either")
  expect report.contains("\nnext from=draft to=review cases=95 times=110\n")
}

// The last five cases were under way before collection began.
fn state_as_collection_begins() -> State {
  simple_agency([(95, "receive, draft, review, decide"), (5, "review 3, draft, review, decide")])
}

test "cases that were already under way are left out, and don't turn a loop backwards" {
  expect ask(state_as_collection_begins(), each("WORKFLOW", "WORKFLOW 0")) == """
    cases total=100 shown=95 left_out=5 no_opening=5
    step name=receive cases=95 starts=95 ends=0 stands=0 repeats=0
    step name=draft cases=95 starts=0 ends=0 stands=0 repeats=0
    step name=review cases=95 starts=0 ends=0 stands=0 repeats=0
    step name=decide cases=95 starts=0 ends=95 stands=0 repeats=0
    next from=receive to=draft cases=95 times=95
    next from=draft to=review cases=95 times=95
    next from=review to=decide cases=95 times=95
    """
}

test "a case joins the workflow when its opening arrives, and all do if no opening is marked" {
  var state = state_as_collection_begins()
  add_events(edit state, "96", "receive, draft")
  whole = ask(state, "WORKFLOW 0").lines()
  expect whole[0] == "cases total=100 shown=96 left_out=4 no_opening=4"
  expect whole.has("next from=draft to=review cases=96 times=97")
  expect whole.has("rework from=review to=draft cases=1 times=1")
  expect ask(state, "WORKFLOW").lines()[0] == "cases total=100 shown=95 left_out=5 no_opening=4"

  state.mark("receive", :work)
  unmarked = ask(state, "WORKFLOW").lines()
  expect unmarked[0] == "cases total=100 shown=100 left_out=0 no_opening=0"
  expect unmarked.has("either a=draft b=review a_first=96 b_first=4")
}

test "cases with no opening don't make a link rare, and stay in the other reports" {
  state = simple_agency([(9, "receive, draft, decide"), (1, "receive, decide"), (10, "draft")])
  expect ask(state, "WORKFLOW 10").lines()[0] == "cases total=20 shown=10 left_out=10 no_opening=10"
  expect ask(state, "WORKFLOW 10.01").lines()[0]
    == "cases total=20 shown=9 left_out=11 no_opening=10"
  expect ask(state, "VARIATIONS").lines()[0] == "cases total=20 shown=20 left_out=0"
  expect ask(state, "DURATIONS").contains("\nopen cases=10 ")
}

test "a case with an event before its opening is left out, and one with an event beside it isn't" {
  expect ask(simple_agency([(1, "call, receive, decide")]), "WORKFLOW")
    == "cases total=1 shown=0 left_out=1 no_opening=1"

  lines = ask(
    simple_agency([(1, "call, receive, decide"), (1, "draft+receive, decide")]),
    "WORKFLOW",
  ).lines()
  expect lines[0] == "cases total=2 shown=1 left_out=1 no_opening=1"
  expect lines.has("tied a=draft b=receive cases=1 times=1")
}

test "any case can show parallel steps until an activity is marked as opening one" {
  var state = simple_agency([(2, "a, b"), (1, "b, a")])
  expect not ask(state, "WORKFLOW").contains("either")
  state.mark("receive", :work)
  expect ask(state, "WORKFLOW").contains("either a=a b=b a_first=2 b_first=1")
}

test "a case with only notes has no opening, and adds nothing to the workflow" {
  var state = welfare_agency(samples.cases_with_only_notes)
  drawn = """
    step name=søknad cases=1 starts=1 ends=0 stands=0 repeats=0
    step name=vedtak cases=1 starts=0 ends=1 stands=0 repeats=0
    next from=søknad to=vedtak cases=1 times=1
    """
  expect ask(state, "WORKFLOW") == "cases total=3 shown=1 left_out=2 no_opening=2\n{drawn}"

  state.mark("søknad", :work)
  expect ask(state, "WORKFLOW") == "cases total=3 shown=3 left_out=0 no_opening=0\n{drawn}"
}
