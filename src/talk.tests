import server/saved_state
import server/scenarios

with scenarios

// Asks for a report while another holds the turn in that queue for that long. Returns the reply's
// first line, and how long it took.
fn ask_behind(queue: Queue, time: Duration, query: Query) -> (Text, Duration) {
  with saved_state.Store = database.open_in("data") {
    tasks.cancel_when(
      () => {
        _ = tasks.sleep(1ms)
        began = Clock.monotonic()
        (copy answer(query).cut('\n').0, Clock.monotonic() - began)
      },
      () => {
        _ = slots.run_when_free(queue.name, () => 1, forever, () => tasks.sleep(time))
        _ = tasks.sleep(forever)
      },
    )
  }
}

test "a report waits for its turn, and is told to try later after two minutes" {
  expect ask_behind(:reports, 1m, :durations) == ("OK 4", 1m - 1ms)
  expect ask_behind(:reports, 1h, :durations) == ("ERR busy try again later", 2m)
  expect ask_behind(:reports, 1m, :requests) == ("OK 1", 1m - 1ms)
  expect ask_behind(:workflows, 1h, :requests) == ("OK 1", 0s)
  expect ask_behind(:workflows, 1h, :workflow(2)) == ("ERR busy try again later", 2m)
  expect ask_behind(:workflows, 1h, :durations) == ("OK 4", 0s)
  expect ask_behind(:reports, 1h, :workflow(2)) == ("OK 1", 0s)
  expect ask_behind(:reports, 1h, :activities) == ("OK 0", 0s)
}
