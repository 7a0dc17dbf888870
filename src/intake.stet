// Saves the events that a connection sends, and confirms each only once it's on disk.
//
// A batch is cut into pieces that should fit in memory, and each piece is saved as one change. If
// there turns out to be no room for a piece, its events are tried one by one.
import error
import tasks
import server/config
import server/rules
import ./names { Name }
import ./protocol { CaseEvent }
import ./rejection { Rejection }
import ./save_failure { SaveFailure }
import ./state { State, database, max_case_events }
import ./timeline { Event }

// A change holds about three copies of each case that it touches, and an event with the longest
// names takes a third of this many bytes.
const memory_per_event = 1_024

// A change to cases with this many events in all is tried however little memory is left.
const small_change = 2_000

// Returns a reply for each event. One that's refused doesn't stop the others.
pub fn save_batch(batch: [CaseEvent]) -> List<Text> {
  var replies = List<Text>(), rest = batch
  while not rest.is_empty() {
    var size = rest.size
    while size > 1 and not fits_one_change(rest[..size]) { size /= 2 }
    replies += save_piece(rest[..size])
    rest = rest[size..]
  }

  replies
}

// It isn't enough to try and see. The memory that a change took still counts for a while after it,
// so a large one could get the next event refused.
fn fits_one_change(batch: [CaseEvent]) -> Bool {
  if config.has_memory_for_growth(batch.size * max_case_events * memory_per_event) { return true }

  saved = database.state()
  events = Set.of(batch.map(item => item.case)).keys().sum(case => saved.event_count_of(case))
  events <= small_change or config.has_memory_for_growth(events * memory_per_event)
}

fn save_piece(piece: [CaseEvent]) -> List<Text> {
  commit_in_isolation(piece) catch failure {
    failure.log()
    if failure.rejection is :full and piece.size > 1 {
      save_one_by_one(piece)
    } else {
      unsaved_replies(piece, failure.rejection)
    }
  }
}

fn save_one_by_one(piece: [CaseEvent]) -> List<Text> {
  var replies = List<Text>()
  for i, item in piece {
    replies += commit_in_isolation([item]) catch failure {
      // Each change that the disk refuses takes a tenth of a second, so the rest aren't tried.
      if not failure.lacks_memory {
        failure.log()
        return replies + unsaved_replies(piece[i..], failure.rejection)
      }

      unsaved_replies([item], :full)
    }
  }

  replies
}

// A change that runs out of memory would otherwise end its connection without a reply. Whatever
// keeps it from being saved, this fails with a SaveFailure.
fn commit_in_isolation(events: [CaseEvent]) -> List<Text> {
  tasks.isolated(() => commit(events)) catch e {
    fail match e {
      error.Error(failure) => save_failure.of_error(failure)
      tasks.StopReport(stop) =>
        save_failure.of_stop(stop, is_in_doubt: stop.had_side_effect and not wait_for_disk())
    }
  }
}

// A change that was stopped may be on its way to disk. An empty change waits for that, so the saved
// state then tells what became of it. Returns false if that fails too.
fn wait_for_disk() -> Bool {
  _ = tasks.isolated(() => commit([])) catch _ { return false }
  true
}

// Makes one change, and returns once it's on disk.
fn commit(events: [CaseEvent]) -> List<Text> {
  database.change(rules.no_caller(), (state, tx) => {
    claim state.has_events_of(old state)

    add_to_state(edit state, events, tx.now)
  })
}

fn add_to_state(edit state: State, batch: [CaseEvent], now: Moment) -> List<Text> {
  // Each event has its own reply, and is kept if that confirms it.
  claim result.size == batch.size
  claim every i, reply in result {
    if reply.starts_with("OK") { state.has_event(batch[i].case, batch[i].event) }
  }

  claim state.has_events_of(old state)

  // Every event is tried, and no other is made up.
  claim State.record.calls.size == batch.size
  claim every case: Name {
    every event: Event {
      if state.has_event(case, event) {
        (old state).has_event(case, event) or batch.has(CaseEvent { case, event })
      }
    }
  }

  var replies = List<Text>()
  for item in batch {
    recorded = state.record(item.case, item.event, now) catch reason {
      replies.push(reason.reply())
      continue
    }

    replies.push(recorded.reply())
  }

  replies
}

// Returns the replies for events whose change failed, which is `full` or `down`.
fn unsaved_replies(events: [CaseEvent], failure: Rejection) -> List<Text> {
  (saved, now) = (database.state(), Clock.now())

  // An event that's on disk already needs no room, and nor does one that would be refused anyway.
  // One that's too old would never be saved, whatever failed.
  events.map(item => {
    outcome = saved.admit(item.case, item.event, now) catch refusal {
      return if failure is :full or refusal is :too_old { refusal.reply() } else { failure.reply() }
    }

    if failure is :full and outcome is :duplicate { outcome.reply() } else { failure.reply() }
  })
}
