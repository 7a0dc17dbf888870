// REQUESTS, and what topics mean for the applicant's waits.
import ../reports { ask, first_of_february }
import ../samples { add_events, welfare_agency }
import ../state { State }

test "the first of two answers doesn't end the applicant's wait" {
  state = welfare_agency([samples.two_requests])
  delays = ask(state, "DELAYS").lines()
  expect delays.has("waited on=applicant cases=1 waits=3 time=20d mean=6d16h")
  expect delays.has(
    "delay from=inntekt_inn to=lege_inn on=applicant cases=1 waits=1 time=16d mean=16d"
  )
  expect ask(state, "HANDOFFS").lines().has("within_office cases=1 waits=2 time=4d mean=2d")
  expect ask(state, "REQUESTS") == """
    cases total=1 asked=1
    topic name=inntekt cases=1 answered=1 closed=0 waiting=0 unclear=0
    answered topic=inntekt shortest=3d median=3d p90=3d longest=3d
    topic name=lege cases=1 answered=1 closed=0 waiting=0 unclear=0
    answered topic=lege shortest=20d median=20d p90=20d longest=20d
    alone topic=lege cases=1 waits=2 time=17d mean=8d12h
    shared cases=1 waits=1 time=3d mean=3d
    """
}

test "an answer that ties with a request about something else leaves no doubt" {
  var state = welfare_agency(["søknad 1, be_inntekt 2, inntekt_inn+be_lege 5, vedtak 10"])
  expect ask(state, "DELAYS").lines().has("waited on=applicant cases=1 waits=2 time=8d mean=4d")
  expect not ask(state, "DELAYS").contains("unknown")
  expect ask(state, "REQUESTS")
    .lines()
    .has("topic name=lege cases=1 answered=0 closed=1 waiting=0 unclear=0")

  add_events(edit state, "1", "lege_inn 9")
  expect ask(state, "DELAYS").lines().has("waited on=applicant cases=1 waits=2 time=7d mean=3d12h")
  expect ask(state, "REQUESTS") == """
    cases total=1 asked=1
    topic name=inntekt cases=1 answered=1 closed=0 waiting=0 unclear=0
    answered topic=inntekt shortest=3d median=3d p90=3d longest=3d
    alone topic=inntekt cases=1 waits=1 time=3d mean=3d
    topic name=lege cases=1 answered=1 closed=0 waiting=0 unclear=0
    answered topic=lege shortest=4d median=4d p90=4d longest=4d
    alone topic=lege cases=1 waits=1 time=4d mean=4d
    """
}

test "a request that's in doubt makes a wait unknown only while no other is out" {
  state = welfare_agency([
    "søknad 1, be_lege 2, be_inntekt+inntekt_inn 4, lege_inn 8, vedtak 13",
    "søknad 1, be_lege 2, lege_inn+vedtak 3",
  ])
  delays = ask(state, "DELAYS").lines()
  expect delays.has("waited on=applicant cases=2 waits=3 time=7d mean=2d8h")
  expect delays.has("waited on=unknown cases=1 waits=1 time=5d mean=5d")
  expect ask(state, "REQUESTS") == """
    cases total=2 asked=2
    topic name=inntekt cases=1 answered=0 closed=0 waiting=0 unclear=1
    topic name=lege cases=2 answered=1 closed=0 waiting=0 unclear=1
    answered topic=lege shortest=6d median=6d p90=6d longest=6d
    alone topic=lege cases=2 waits=2 time=3d mean=1d12h
    shared cases=1 waits=1 time=4d mean=4d
    """
}

test "a reminder that ties with its answer is in doubt" {
  state = welfare_agency([
    "søknad 1, be_lege 2, purr_lege+lege_inn 5, be_lege 7, lege_inn 11, be_lege 12, lege_inn 13, vedtak 14",
  ])
  expect ask(state, "DELAYS").lines().has("waited on=unknown cases=1 waits=1 time=2d mean=2d")
  expect ask(state, "REQUESTS").lines().last_items(3).join("\n") == """
    topic name=lege cases=1 answered=1 closed=0 waiting=0 unclear=1
    answered topic=lege shortest=1d median=1d p90=1d longest=1d
    alone topic=lege cases=1 waits=3 time=8d mean=2d16h
    """
}

test "a round that's closed or waiting isn't among the answered ones" {
  state = welfare_agency([
    "søknad 1, be_lege 2, purr_lege 9, lege_inn 12, be_lege 14, lege_inn 16, vedtak 20",
    "søknad 1, be_lege 2, vedtak 5, klage 10, lege_inn 12",
    "søknad 1, be_lege 2, purr_lege 20",
    "søknad 1, lege_inn 2, vedtak 3",
  ])
  expect ask(state, "REQUESTS", first_of_february) == """
    cases total=4 asked=3
    topic name=inntekt cases=0 answered=0 closed=0 waiting=0 unclear=0
    topic name=lege cases=3 answered=2 closed=1 waiting=1 unclear=0
    answered topic=lege shortest=2d median=2d p90=10d longest=10d
    waiting topic=lege shortest_so_far=30d median_so_far=30d p90_so_far=30d longest_so_far=30d
    alone topic=lege cases=3 waits=5 time=33d mean=6d14h24m
    """
}

test "any answer settles a request with no topic, and an answer with none settles any request" {
  var state = welfare_agency(["søknad 1, etterspør+be_lege 2, inntekt_inn 4, svar 7, vedtak 8"])
  state.mark("etterspør", :asks)
  expect ask(state, "REQUESTS") == """
    cases total=1 asked=1
    topic name=* cases=1 answered=1 closed=0 waiting=0 unclear=0
    answered topic=* shortest=2d median=2d p90=2d longest=2d
    topic name=inntekt cases=0 answered=0 closed=0 waiting=0 unclear=0
    topic name=lege cases=1 answered=1 closed=0 waiting=0 unclear=0
    answered topic=lege shortest=5d median=5d p90=5d longest=5d
    alone topic=lege cases=1 waits=1 time=3d mean=3d
    shared cases=1 waits=1 time=2d mean=2d
    """
}

test "every marked topic is listed once, by code point, even if only an answer has it" {
  var state = State.new()
  expect ask(state, "REQUESTS") == "cases total=0 asked=0"

  for i, topic in ["ø", "å", "a", "9", "Z", "10", "-", "a"] {
    state.mark("svar-{i}", :answers, topic)
  }

  state.mark("etterspør", :asks)
  expect ask(state, "REQUESTS").lines()[1..].map(line => "{line.words().list()[1]}").join(" ")
    == "name=* name=- name=10 name=9 name=Z name=a name=å name=ø"
}
