// The commands that write. Each returns its reply only once its change is on disk.
import error
import server/rules
import ./names { Name }
import ./protocol { CaseEvent, Command }
import ./rejection { Rejection }
import ./state { State, database }
import ./timeline { Event }

// Saves the events in one change, and returns a reply for each. One that's refused doesn't stop the
// others.
pub fn record(batch: [CaseEvent]) -> List<Text> {
  database.change(rules.no_caller(), (state, tx) => {
    claim state.has_events_of(old state)

    record_all(edit state, batch, tx.now)
  }) catch failure {
    reason = explain_failed_save(failure)

    // The whole change was refused, but an event that's on disk already needs no room, and one
    // that's too old would never be saved.
    saved = database.state()
    batch.map(item => {
      if reason is :full and saved.is_duplicate(item.case, item.event) {
        "OK duplicate"
      } else if saved.is_too_old(item.case, item.event) {
        Rejection.too_old.reply()
      } else {
        reason.reply()
      }
    })
  }
}

fn record_all(edit state: State, batch: [CaseEvent], now: Moment) -> List<Text> {
  // Each event has its own reply, and is kept if that confirms it.
  claim result.size == batch.size
  claim every i, reply in result {
    if reply.starts_with("OK") { state.has_event(batch[i].case, batch[i].event) }
  }

  claim state.has_events_of(old state)

  // Every event is tried, and no other is made up.
  claim State.record.calls.size == batch.size
  claim every case: Name {
    every event: Event {
      if state.has_event(case, event) {
        (old state).has_event(case, event) or batch.has(CaseEvent { case, event })
      }
    }
  }

  var replies = List<Text>()
  for item in batch {
    recorded = state.record(item.case, item.event, now) catch reason {
      replies.push(reason.reply())
      continue
    }

    replies.push("OK {recorded.name}")
  }

  replies
}

pub fn run(command: Command) -> Text {
  // Nothing is forgotten or marked but what the command names.
  claim before State.forget(_, case) { command == :forget(case) }
  claim before State.mark(_, activity, role, topic) { command == :mark(activity, role, topic) }

  database.change(rules.no_caller(), (state, tx) => {
    // No case changes but the one that's forgotten.
    claim match command {
      :mark(_, _, _) => identical(state.cases, (old state).cases)
      :forget(case) => state.cases.differs_only_at((old state).cases, case)
    }

    match command {
      :mark(activity, role, topic) => state.mark(activity, role, topic)
      :forget(case) => {
        tx.allow_when_full()  // This is how staff make room.
        state.forget(case)
      }
    }
  }) catch e {
    return match e {
      Rejection(reason) => reason.reply()
      error.Error(failure) => explain_failed_save(failure).reply()
    }
  }

  "OK"
}

fn explain_failed_save(failure: error.Error) -> Rejection {
  Log.line("can't save a change: {failure}")
  if failure.status == 507 and failure.had_no_effect() { :full } else { :down }
}
