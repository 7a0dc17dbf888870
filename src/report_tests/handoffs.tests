// HANDOFFS: the agency's time between and within offices.
import ../reports { ask }
import ../samples { simple_agency, welfare_agency }

test "time between offices leaves out the applicant's, and any that a tie makes unclear" {
  state = simple_agency([
    (2, "receive, check@bodø+file@bodø 4, check@bodø, decide"),
    (1, "receive, decide@alta 6"),
    (1, "receive, ask, answer@bodø 5, decide@bodø"),
    (1, "receive, check@bodø+check@alta, decide"),
  ])
  expect ask(state, "HANDOFFS 2") == """
    cases total=5 shown=1 partly_shown=2 left_out=0 unaffected=2
    between_offices cases=3 waits=5 time=13d mean=2d14h24m
    office_unknown cases=1 waits=2 time=2d mean=1d
    within_office cases=3 waits=4 time=4d mean=1d
    handoff from=oslo to=bodø cases=2 waits=2 time=6d mean=3d
    handoff from=oslo to=alta cases=1 waits=1 time=5d mean=5d
    """
  expect ask(state, "HANDOFFS")
    .starts_with("cases total=5 shown=3 partly_shown=0 left_out=0 unaffected=2\n")
  expect ask(state, "HANDOFFS 0")
    .starts_with("cases total=5 shown=0 partly_shown=0 left_out=3 unaffected=2\n")
}

test "one case's equal handoffs are listed in the order that they happened" {
  expect ask(simple_agency([(1, "a@oslo, b@bodø, c@alta")]), "HANDOFFS 1")
    .ends_with("\nhandoff from=oslo to=bodø cases=1 waits=1 time=1d mean=1d")
}

test "a note's office plays no part in a handoff" {
  state = welfare_agency(["søknad@bodø 1, notat 3, vurdering@sentral+telefon 9, vedtak@sentral 10"])
  expect ask(state, "HANDOFFS") == """
    cases total=1 shown=1 partly_shown=0 left_out=0 unaffected=0
    between_offices cases=1 waits=1 time=8d mean=8d
    within_office cases=1 waits=1 time=1d mean=1d
    handoff from=bodø to=sentral cases=1 waits=1 time=8d mean=8d
    """
}
