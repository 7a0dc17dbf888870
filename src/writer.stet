// Saves MARK and FORGET. When memory is short, a connection is allowed less than it takes to forget
// one long case. Main isn't held to that, so it carries out these commands, one at a time.
import error
import tasks
import server/mailbox
import server/rules
import ./protocol { Command }
import ./rejection { Rejection }
import ./save_failure { SaveFailure }
import ./state { State, database }

pub shared port Writer = mailbox.Mailbox<Command, Text>

// Passes a connection's command to main, and returns the reply once the change is on disk.
pub fn submit(command: Command) -> Text {
  claim before mailbox.call<Command, Text>(_, request, _) { request == command }

  tasks.isolated(() => mailbox.call(Writer, command)) catch e {
    log_and_refuse(match e {
      error.Error(failure) => save_failure.of_error(failure)
      tasks.StopReport(stop) => save_failure.of_stop(stop, is_in_doubt: stop.had_side_effect)
    })
  }
}

// Main has to call this outside `tasks.isolated`, which is allowed no more than a connection. So a
// panic here ends the server.
pub fn serve() { mailbox.serve(Writer, command => save_command(command)) }

fn save_command(command: Command) -> Text {
  // Nothing is forgotten or marked but what the command names.
  claim before State.forget(_, case) { command == :forget(case) }
  claim before State.mark(_, activity, role, topic) { command == :mark(activity, role, topic) }

  database.change(rules.no_caller(), (state, tx) => {
    // No case changes but the one that's forgotten.
    claim match command {
      :mark(_, _, _) => identical(state.cases, (old state).cases)
      :forget(case) => state.cases.differs_only_at((old state).cases, case)
    }

    match command {
      :mark(activity, role, topic) => state.mark(activity, role, topic)
      :forget(case) => {
        tx.allow_when_full()  // This is how staff make room.
        state.forget(case)
      }
    }
  }) catch e {
    return match e {
      Rejection(reason) => reason.reply()
      error.Error(failure) => log_and_refuse(save_failure.of_error(failure))
    }
  }

  "OK"
}

fn log_and_refuse(failure: SaveFailure) -> Text {
  failure.log()
  failure.rejection.reply()
}
