// CASE: one case's variation and events.
import ../rejection { Rejection }
import ../reports { ask }
import ../samples { simple_agency, welfare_agency }

test "a case is shown in order of time, with its status" {
  state = simple_agency([(1, "receive, medical@bodø+income, decide")])
  expect ask(state, "CASE 2") fails Rejection.no_such_case
  expect ask(state, "CASE 1") == """
    case number=1 status=completed route=receive>income+medical>decide
    event at=2026-01-01T00:00:00.000Z activity=receive office=oslo
    event at=2026-01-02T00:00:00.000Z activity=income office=oslo
    event at=2026-01-02T00:00:00.000Z activity=medical office=bodø
    event at=2026-01-03T00:00:00.000Z activity=decide office=oslo
    """
}

test "a note before the opening or after the closing is listed, and doesn't change the status" {
  state = welfare_agency(samples.cases_with_notes_around)
  expect ask(state, "WORKFLOW").lines()[0] == "cases total=2 shown=2 left_out=0 no_opening=0"
  expect ask(state, "CASE 1") == """
    case number=1 status=completed route=søknad>vedtak
    event at=2026-01-01T00:00:00.000Z activity=notat office=oslo
    event at=2026-01-03T00:00:00.000Z activity=søknad office=oslo
    event at=2026-01-10T00:00:00.000Z activity=vedtak office=oslo
    event at=2026-01-20T00:00:00.000Z activity=telefon office=oslo
    """
}
