import ./samples { simple_roles, timeline_of }

fn waits_in(case: Str) -> Text {
  timeline = timeline_of(case)
  waits = of(timeline, simple_roles(), samples.now)
  waits.map(wait => "{wait.party.name}:{wait.length / 24h}").join(" ")
}

expect waits_in("receive, ask, answer 5, decide 7") == "agency:1 applicant:3 agency:2"

test "a request stays with the applicant through other work and reminders, until one answer" {
  expect waits_in("ask, check, ask, answer, decide")
    == "applicant:1 applicant:1 applicant:1 agency:1"
}

test "a closing ends a request, and the time until a case is reopened is nobody's" {
  expect waits_in("ask, decide, appeal 4, decide") == "applicant:1 nobody:2 agency:1"
}

test "a tie blames neither side, until a later event settles whose turn it is" {
  expect waits_in("ask+answer, check, answer, decide") == "unknown:1 unknown:1 agency:1"
  expect waits_in("ask+answer, ask, decide") == "unknown:1 applicant:1"
  expect waits_in("decide+appeal, check, decide") == "unknown:1 agency:1"
  expect waits_in("decide+ask, check, decide") == "unknown:1 unknown:1"
}

test "an open case is still waiting" {
  expect waits_in("receive") == "agency:100"
  expect waits_in("receive, ask") == "agency:1 applicant:99"
}
