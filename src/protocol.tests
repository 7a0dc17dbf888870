import ./samples
import ./timeline { Timeline }
import ./status

fn event_of(activity: Str, at: Str) -> Event {
  :event(sent) = parse("EVENT 1 {activity} oslo {at}") else panic("that isn't an event")
  sent.event
}

test "a case that's closed in a leap second, and reopened just after it, is open" {
  var timeline = Timeline(event_of("receive", "2016-12-01T09:00:00Z"))
  timeline.add(event_of("decide", "2016-12-31T23:59:60.8Z"))
  timeline.add(event_of("appeal", "2017-01-01T00:00:00.1Z"))
  expect status.of(timeline, samples.simple_roles()) == :open
}

// A time near the end of a year that has a leap second. Second 60 is that, and 61 is midnight.
type Second = Int where 58 <= it <= 62
type Nanos = Int where 0 <= it <= 999_999_999
type Zone = utc | oslo | azores

data Written { second: Second, nanos: Nanos, zone: Zone }

fn Written.moment(self, year: Int) -> Moment {
  (before, after, offset) = match @zone {
    :utc => ("{year}-12-31T23", "{year + 1}-01-01T00", "Z")
    :oslo => ("{year + 1}-01-01T00", "{year + 1}-01-01T01", "+01:00")
    :azores => ("{year}-12-31T22", "{year}-12-31T23", "-01:00")
  }

  clock = if @second <= 60 { "{before}:59:{@second}" } else { "{after}:00:0{@second - 61}" }
  event_of("check", "{clock}.{@nanos.zero_pad(9)}{offset}").at
}

test "times keep their order, and tie only in a microsecond or a leap second" (
  a: Written,
  b: Written,
) {
  year = each(1960, 2016)
  first = (a.second, a.nanos / 1_000)
  second = (b.second, b.nanos / 1_000)
  if first == second or [first, second].all(time => (59, 999_999) <= time and time.0 <= 60) {
    expect a.moment(year) == b.moment(year)
  } else {
    expect (a.moment(year) < b.moment(year), a.moment(year) > b.moment(year))
      == (first < second, first > second)
  }
}

test "a time that's cut short is refused" {
  at = "2016-12-31T23:59:60.5Z"
  expect parse("EVENT 1 check oslo {at[..each(1..at.size)]}") == :invalid(:bad_time)
}
