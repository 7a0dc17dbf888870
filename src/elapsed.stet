// Lengths of time that can be added up over every case. A Duration can't be, as it stops at 36,000
// years, which is about two weeks for each of a million cases.

pub data Elapsed { micros: i128 = 0 }

pub fn of(duration: Duration) -> Elapsed { Elapsed { micros: duration.micros() } }

pub fn Elapsed.add(edit self, duration: Duration) { @micros += duration.micros() }

// Writes days, hours, minutes and whole seconds, without the parts that are zero.
pub fn Elapsed.text(self) -> Text {
  var seconds = @micros / 1_000_000, text = ""
  for (unit, size) in [("d", 86_400), ("h", 3_600), ("m", 60), ("s", 1)] {
    if seconds >= size { text.add("{seconds / size}{unit}") }
    seconds %= size
  }

  if text.is_empty() { "0s" } else { text }
}

expect of(50h + 3m + 4.9s).text() == "2d2h3m4s"
expect of(24h + 1s).text() == "1d1s"
expect of(each(0s, 999ms)).text() == "0s"

test "a total can pass the range of a Duration and of an Int" {
  var total = Elapsed {}
  for _ in 0..1_000 { total.add(1_000_000 * 24h) }
  expect total.text() == "1000000000d"
}
