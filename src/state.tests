import ./samples { first_day, now }
import ./timeline { Work }

fn event_at(second: Int, activity: Name = "check", office: Name = "oslo") -> Event {
  Event { at: first_day + second * 1s, work: Work { activity, office } }
}

test "a case has room for 1,000 events, and a full one still knows a duplicate" {
  var state = State.new()
  for second in 0..1_000 { expect state.record("1", event_at(second), now) == :new }
  expect state.record("1", event_at(1_000), now) fails Rejection.case_full
  expect state.record("1", event_at(7), now) == :duplicate
  expect state.record("2", event_at(1_000), now) == :new
}

test "a case has room for 50 events at one timestamp" {
  var state = State.new()
  for i in 0..50 {
    expect state.record("1", event_at(0, office: "office-{i}"), now) == :new
  }

  expect state.record("1", event_at(0), now) fails Rejection.case_full
  expect state.record("1", event_at(1), now) == :new
}

test "there's room for 1,000 activities, and forgetting a case frees its own" {
  var state = State.new()
  for i in 0..1_000 {
    expect state.record("{i}", event_at(0, "step-{i}"), now) == :new
  }

  expect state.record("1", event_at(1), now) fails Rejection.many_activities
  expect state.mark("check", :opens) fails Rejection.many_activities
  expect state.mark("check", :asks, "income") fails Rejection.many_activities
  expect state.record("1", event_at(1, "step-0"), now) == :new

  state.forget("2")
  expect state.record("1", event_at(1), now) == :new
}

test "there's room for ten million events" {
  var state = State { event_count: 9_999_999 }
  expect state.record("1", event_at(0), now) == :new
  expect state.record("2", event_at(0), now) fails Rejection.full

  state.forget("1")
  expect state.record("2", event_at(0), now) == :new
}

test "events that are set aside count towards the quotas" {
  var state = State { event_count: 9_998_999 }
  state.mark("note", :aside)
  for i in 0..50 {
    _ = state.record("1", event_at(0, "note", "office-{i}"), now)
  }

  expect state.record("1", event_at(0), now) fails Rejection.case_full

  for second in 50..1_000 { _ = state.record("1", event_at(second, "note"), now) }
  expect state.record("1", event_at(1), now) fails Rejection.case_full

  expect state.record("2", event_at(0, "note"), now) == :new
  expect state.record("2", event_at(1), now) fails Rejection.full
}

test "an event from before 1971 is too old, whichever quota is used up too" {
  var state = State.new()
  quota = each(Rejection.full, Rejection.case_full, Rejection.many_activities)
  if quota is :full { state.event_count = 9_999_000 }
  for i in 0..1_000 {
    activity: Name = if quota is :many_activities { "step-{i}" } else { "step" }
    _ = state.record(if quota is :case_full { "1" } else { "{i}" }, event_at(i, activity), now)
  }

  recent = event_at(1_000)
  _ = state.record("1", recent, now) catch reason { expect reason == quota }
  expect not state.is_duplicate("1", recent)
  expect state.record("1", Event { ..recent, at: Moment.epoch() }, now) fails Rejection.too_old
}

test "a change that puts the counts wrong is refused" {
  var after = State.new(), tx = saved_state.fake_tx("", now)
  after.cases.put("1", Timeline(event_at(0)))
  saved_state.run_rules(State.new(), after, edit tx)
  expect tx.broken_rule is not none
}
