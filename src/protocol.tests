import ./samples
import ./timeline { Timeline }
import ./status

fn event_of(activity: Str, at: Str) -> Event {
  :event(sent) = parse("EVENT 1 {activity} oslo {at}") else panic("that isn't an event")
  sent.event
}

test "a case that's closed in a leap second, and reopened just after it, is open" {
  var timeline = Timeline(event_of("receive", "2016-12-01T09:00:00Z"))
  timeline.add(event_of("decide", "2016-12-31T23:59:60.8Z"))
  timeline.add(event_of("appeal", "2017-01-01T00:00:00.1Z"))
  expect status.of(timeline, samples.usual_roles()) == :open
}
