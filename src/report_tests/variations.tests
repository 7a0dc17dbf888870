// VARIATIONS: the routes that cases took.
import ../protocol
import ../reports { ask }
import ../samples { simple_agency, welfare_agency }
import ../state { State }

test "the commonest variations come first, and the cases in the rest are counted" {
  state = simple_agency([
    (1, "receive, income, medical, decide"),
    (2, "receive, medical+income, decide"),
    (2, "receive, income+medical@bodø+medical, decide 4"),
    (3, "receive, income"),
    (2, "receive, medical, income, decide"),
  ])
  expect ask(state, "VARIATIONS 2") == """
    cases total=10 shown=7 left_out=3
    variation cases=4 status=completed route=receive>income+medical>decide
    variation cases=3 status=open route=receive>income
    """
  expect ask(state, "VARIATIONS").starts_with("cases total=10 shown=10 left_out=0\n")
  expect ask(state, "VARIATIONS 0") == "cases total=10 shown=0 left_out=10"
  expect ask(State.new(), "VARIATIONS") == "cases total=0 shown=0 left_out=0"
}

test "a case with only notes is open, in a variation with an empty route" {
  state = welfare_agency(samples.cases_with_only_notes)
  expect ask(state, "VARIATIONS") == """
    cases total=3 shown=3 left_out=0
    variation cases=2 status=open route=
    variation cases=1 status=completed route=søknad>vedtak
    """
  expect ask(state, "CASE 2") == """
    case number=2 status=open route=
    event at=2026-01-02T00:00:00.000Z activity=notat office=oslo
    """
}

expect protocol.parse("VARIATIONS {each("-1", "x", "99999999999999999999")}")
  == :invalid(:bad_limit)
