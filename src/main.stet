// SYSTEM_TOKENS=NAME:TOKEN,… STAFF_TOKENS=NAME:TOKEN,… caseflow --listen HOST:PORT [--data DIR]
//
// Collects case events, and discovers the workflow behind them. README.md has the protocol.
import cli
import net
import system
import tasks
import server/listener
import server/mailbox
import server/saved_state
import ./access { Tokens }
import ./intake
import ./reports
import ./state { State, database }
import ./talk
import ./writer { Writer }

// Cases are forgotten and marks are changed only by the Writer. Only `writer.submit` gives it a
// command, and handle_connection keeps that for staff.
claim never uses State.forget except [writer.serve]
claim never uses State.mark except [writer.serve]
claim never uses Writer except [writer.submit, writer.serve]

// There's no way to the data but through the functions that handle_connection's claims are about.
claim never uses saved_state.Database.change except [intake.save_batch, writer.serve]
claim never uses saved_state.Database.state except [intake.save_batch, talk.compute_reply]

// A report is only made where running out of memory can't end its connection.
claim never uses reports.run except [talk.answer]

data Options is cli.Cli {
  listen: net.Address,  // where clients connect
  data: cli.File?,      // the folder that holds the events (data by default)
}

fn run_listener(address: net.Address, tokens: Tokens) {
  has_listened = listener.serve(
    address.host,
    address.port,
    talk.options,
    port => Console.line("listening on {address.line_with_port(port)}"),
    connection => talk.handle_connection(edit connection, tokens),
    talk.send_goodbye,
  )
  if not has_listened { tasks.quit(1) }
}

// The exit code is 2 for a bad setting, 3 if the data is in use, 4 if it's damaged, and 1 for any
// other failure.
fn main() {
  system.private_file_modes()  // so that this machine's other users can't read what it saves
  options = cli.read<Options>("caseflow")
  tokens = Tokens.from_env()
  data: Path = options.data?.path() else "data"
  with saved_state.Store = database.open_in(data), Writer = mailbox.new() {
    database.upkeep().run(() => {
      tasks.cancel_when(() => run_listener(options.listen, tokens), writer.serve)
    })
  }
}
