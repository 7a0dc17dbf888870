import ./samples { simple_roles, timeline_of }

fn status_of(case: Str) -> Status { of(timeline_of(case), simple_roles()) }

expect status_of("receive, check, decide") == :completed
expect status_of("check+receive, decide@oslo+decide@bodø") == :completed
expect status_of("receive, decide, appeal, decide") == :completed
expect status_of(each("receive", "check", "receive, ask", "receive, decide, appeal")) == :open
expect status_of(each("receive, decide+appeal", "receive+decide")) == :unclear
expect status_of(each("decide", "check, decide", "check, receive, decide")) == :partial

test "no case is completed until staff have marked the activities" {
  expect of(timeline_of("receive, decide"), Roles {}) == :open
}
