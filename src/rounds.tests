import ./samples

fn rounds_in(case: Str) -> Text {
  state = samples.welfare_agency([case])
  timeline = state.cases.get("1") else panic("the case is stored")
  of(timeline, state.roles())
    .map(round => {
      "{round.topic else "*"}:{round.outcome.name}:{round.length(timeline, samples.now) / 24h}"
    })
    .join(" ")
}

test "a reminder doesn't restart a round, and a request after the answer begins a new one" {
  expect rounds_in("be_lege 2, purr_lege 9, lege_inn 12, be_lege 14, lege_inn 16")
    == "lege:answered:10 lege:answered:2"
}

test "an answer that's early, late or about something else answers nothing" {
  expect rounds_in("lege_inn 1, be_lege 2, inntekt_inn 3") == "lege:waiting:99"
  expect rounds_in("be_lege 2, vedtak 5, lege_inn 12") == "lege:closed:3"
}

test "a closing that ties with an answer leaves just that answer's round unclear" {
  expect rounds_in("be_lege 1, be_inntekt 2, lege_inn+vedtak 5")
    == "lege:unclear:4 inntekt:closed:3"
}

test "a round that had a request in doubt is unclear, whether or not it has ended" {
  expect rounds_in("be_lege 1, purr_lege+lege_inn 2, lege_inn 4") == "lege:unclear:3"
  expect rounds_in("be_lege 1, purr_lege+vedtak 2, be_lege 4") == "lege:unclear:100"
}

test "a request from a clock that's ahead of ours has waited no time" {
  timeline = samples.timeline_of("receive, ask")
  [round] = of(timeline, samples.simple_roles()) else panic("there's one round")
  expect round.length(timeline, timeline.last().at - 4m) == 0s
}
