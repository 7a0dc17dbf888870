// DURATIONS: how long completed cases took, and how old the open ones are.
import ../durations
import ../reports { ask, first_of_february }
import ../roles { Role }
import ../samples { add_events, simple_agency, welfare_agency }
import ../state { State }

test "only completed cases count toward the time that a case takes" {
  state = simple_agency([
    (5, "receive, decide 3"),
    (4, "receive, decide 4"),
    (1, "receive, decide, appeal, decide 6"),
    (20, "receive, check"),
    (1, "receive 3, decide, appeal"),
    (2, "receive, decide+appeal"),
    (3, "decide"),
  ])
  expect ask(state, "DURATIONS") == """
    completed cases=10 shortest=2d median=2d p90=3d longest=5d
    open cases=21 shortest_so_far=98d median_so_far=100d p90_so_far=100d longest_so_far=100d
    unclear cases=2
    partial cases=3
    """
  expect ask(State.new(), "DURATIONS").starts_with("completed cases=0\nopen cases=0\n")
}

test "a second application under one number is the same case, whose time includes the closed days" {
  state = welfare_agency(["søknad 1, vedtak 5, søknad 20, vedtak 24"])
  for (request, line) in [
    ("DURATIONS", "completed cases=1 shortest=23d median=23d p90=23d longest=23d"),
    ("DELAYS", "waited on=agency cases=1 waits=2 time=8d mean=4d"),
    ("DELAYS", "waited on=nobody cases=1 waits=1 time=15d mean=15d"),
    ("WORKFLOW", "next from=søknad to=vedtak cases=1 times=2"),
    ("WORKFLOW", "rework from=vedtak to=søknad cases=1 times=1"),
  ] {
    expect ask(state, request).lines().has(line)
  }
}

test "a case from a clock that's ahead of ours doesn't have a negative age" {
  var state = State.new()
  event = samples.events_of("receive")[0]
  _ = state.record("1", event, event.at - 1m)
  expect durations.measure(state, event.at - 1m).open_ages == [0s]
}

test "a note before the opening or after the closing doesn't change how long a case took" {
  var state = welfare_agency(samples.cases_with_notes_around)
  expect ask(state, "DURATIONS") == """
    completed cases=2 shortest=4d median=4d p90=7d longest=7d
    open cases=0
    unclear cases=0
    partial cases=0
    """

  add_events(edit state, "1", "klage 15")
  expect ask(state, "CASE 1").lines()[0] == "case number=1 status=open route=søknad>vedtak>klage"
  expect ask(state, "DURATIONS", first_of_february).lines()[1]
    == "open cases=1 shortest_so_far=29d median_so_far=29d p90_so_far=29d longest_so_far=29d"
}

test "a case with only notes is counted as open, and has no age until its first step" {
  var state = welfare_agency(samples.cases_with_only_notes)
  expect ask(state, "DURATIONS") == """
    completed cases=1 shortest=2d median=2d p90=2d longest=2d
    open cases=2 no_steps=2
    unclear cases=0
    partial cases=0
    """

  add_events(edit state, "2", "søknad 30")
  expect ask(state, "DURATIONS", first_of_february).lines()[1]
    == "open cases=2 shortest_so_far=2d median_so_far=2d p90_so_far=2d longest_so_far=2d no_steps=1"
}

test "archiving that's set aside, as README.md advises, neither lengthens nor reopens a case" {
  var state = welfare_agency(["søknad 1, vedtak 5, lege_inn 7, arkiv 90"])
  for (role, start) in [
    (Role.aside, "completed cases=1 shortest=4d "),
    (Role.closes, "completed cases=1 shortest=89d "),
    (Role.work, "completed cases=0\nopen cases=1 "),
  ] {
    state.mark("arkiv", role)
    expect ask(state, "DURATIONS").starts_with(start)
  }
}
