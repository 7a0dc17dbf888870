// The commands that write. Each returns its reply only once its change is on disk.
import error
import tasks
import server/config
import server/mailbox
import server/rules
import ./names { Name }
import ./protocol { CaseEvent, Command }
import ./rejection { Rejection }
import ./state { State, database, max_case_events }
import ./timeline { Event }

// A change holds about three copies of each case that it touches, and an event with the longest
// names takes a third of this many bytes.
const memory_per_event = 1_024

// A change to cases with this many events in all is tried however little memory is left.
const small_change = 2_000

// Saves the events in as few changes as there's room for, and returns a reply for each. One that's
// refused doesn't stop the others.
pub fn record(batch: [CaseEvent]) -> List<Text> {
  var replies = List<Text>(), rest = batch
  while not rest.is_empty() {
    var size = rest.size
    while size > 1 and not fits_one_change(rest[..size]) { size /= 2 }
    replies += record_together(rest[..size])
    rest = rest[size..]
  }

  replies
}

// It isn't enough to try and see. The memory that a change took still counts for a while after it,
// so a large one could get the next event refused.
fn fits_one_change(batch: [CaseEvent]) -> Bool {
  if config.has_memory_for_growth(batch.size * max_case_events * memory_per_event) { return true }

  saved = database.state()
  events = Set.of(batch.map(item => item.case)).keys().sum(case => saved.event_count_of(case))
  events <= small_change or config.has_memory_for_growth(events * memory_per_event)
}

// If there's no room for all the events, there may be for each alone.
fn record_together(batch: [CaseEvent]) -> List<Text> {
  save_if_it_fits(batch) catch failure {
    reason = explain_failed_save(failure)
    if reason is :full and batch.size > 1 {
      record_each(batch)
    } else {
      unsaved_replies(batch, reason)
    }
  }
}

fn record_each(batch: [CaseEvent]) -> List<Text> {
  var replies = List<Text>()
  for i, item in batch {
    replies += save_if_it_fits([item]) catch failure {
      // Each change that the disk refuses takes a tenth of a second, so the rest aren't tried.
      if failure.cause is not :no_memory {
        return replies + unsaved_replies(batch[i..], explain_failed_save(failure))
      }

      unsaved_replies([item], :full)
    }
  }

  replies
}

// A change that runs out of memory would otherwise end its connection without a reply.
fn save_if_it_fits(batch: [CaseEvent]) -> List<Text> {
  tasks.isolated(() => save_events(batch)) catch tasks.StopReport(stop) {
    // It may be on its way to disk. An empty change waits for that, so the saved state then tells.
    if stop.had_side_effect {
      _ = tasks.isolated(() => save_events([])) catch _ { fail failure_of(stop, is_in_doubt: true) }
    }

    fail failure_of(stop, is_in_doubt: false)
  }
}

fn save_events(batch: [CaseEvent]) -> List<Text> {
  database.change(rules.no_caller(), (state, tx) => {
    claim state.has_events_of(old state)

    record_all(edit state, batch, tx.now)
  })
}

// An event that's on disk already needs no room, and nor does one that would be refused anyway. One
// that's too old would never be saved.
fn unsaved_replies(batch: [CaseEvent], reason: Rejection) -> List<Text> {
  (saved, now) = (database.state(), Clock.now())
  batch.map(item => {
    if reason is :full {
      outcome = saved.admit(item.case, item.event, now) catch refusal { return refusal.reply() }
      if outcome is :duplicate { return "OK duplicate" }
    }

    if saved.is_too_old(item.case, item.event) { Rejection.too_old.reply() } else { reason.reply() }
  })
}

fn record_all(edit state: State, batch: [CaseEvent], now: Moment) -> List<Text> {
  // Each event has its own reply, and is kept if that confirms it.
  claim result.size == batch.size
  claim every i, reply in result {
    if reply.starts_with("OK") { state.has_event(batch[i].case, batch[i].event) }
  }

  claim state.has_events_of(old state)

  // Every event is tried, and no other is made up.
  claim State.record.calls.size == batch.size
  claim every case: Name {
    every event: Event {
      if state.has_event(case, event) {
        (old state).has_event(case, event) or batch.has(CaseEvent { case, event })
      }
    }
  }

  var replies = List<Text>()
  for item in batch {
    recorded = state.record(item.case, item.event, now) catch reason {
      replies.push(reason.reply())
      continue
    }

    replies.push("OK {recorded.name}")
  }

  replies
}

// When memory is short, a connection is allowed less than it takes to forget one long case. Main
// isn't held to that, so it carries out the commands for them, one at a time.
pub shared port Writer = mailbox.Mailbox<Command, Text>

pub fn run(command: Command) -> Text {
  claim before mailbox.call<Command, Text>(_, request, _) { request == command }

  tasks.isolated(() => mailbox.call(Writer, command)) catch e {
    explain_failed_save(match e {
      error.Error(failure) => failure
      tasks.StopReport(stop) => failure_of(stop, is_in_doubt: stop.had_side_effect)
    }).reply()
  }
}

// Main has to call this outside `tasks.isolated`, which is allowed no more than a connection. So a
// panic here ends the server.
pub fn run_writer() { mailbox.serve(Writer, command => save_command(command)) }

fn save_command(command: Command) -> Text {
  // Nothing is forgotten or marked but what the command names.
  claim before State.forget(_, case) { command == :forget(case) }
  claim before State.mark(_, activity, role, topic) { command == :mark(activity, role, topic) }

  database.change(rules.no_caller(), (state, tx) => {
    // No case changes but the one that's forgotten.
    claim match command {
      :mark(_, _, _) => identical(state.cases, (old state).cases)
      :forget(case) => state.cases.differs_only_at((old state).cases, case)
    }

    match command {
      :mark(activity, role, topic) => state.mark(activity, role, topic)
      :forget(case) => {
        tx.allow_when_full()  // This is how staff make room.
        state.forget(case)
      }
    }
  }) catch e {
    return match e {
      Rejection(reason) => reason.reply()
      error.Error(failure) => explain_failed_save(failure).reply()
    }
  }

  "OK"
}

fn explain_failed_save(failure: error.Error) -> Rejection {
  Log.line("can't save a change: {failure}")
  if failure.status == 507 and failure.had_no_effect() { :full } else { :down }
}

fn failure_of(stop: tasks.StopReport, is_in_doubt: Bool) -> error.Error {
  match stop.reason {
    :memory if not is_in_doubt => error.new_with_cause(507, "it doesn't fit in memory", :no_memory)
    :memory | :canceled | :shutdown => error.new(500, "it was stopped, and may have been saved")
    :panic | :cpu => panic("a change was stopped: {stop}")
  }
}
