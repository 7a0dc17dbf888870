// SYSTEM_TOKENS=NAME:TOKEN,… STAFF_TOKENS=NAME:TOKEN,… caseflow --listen HOST:PORT [--data DIR]
//
// Collects case events, and discovers the workflow behind them. README.md has the protocol.
import cli
import net
import system
import tasks
import server/listener
import server/saved_state
import ./access { Tokens }
import ./commands
import ./reports
import ./state { State, database }
import ./talk

// Cases are forgotten and marks are changed only by a command, which handle_connection keeps for
// staff.
claim never uses State.forget except [commands.run]
claim never uses State.mark except [commands.run]

// There's no way to the data but through the functions that handle_connection's claims are about.
claim never uses saved_state.Database.change except [commands.record, commands.run]
claim never uses saved_state.Database.state except [commands.record, talk.compute_reply]

// A report is only made where running out of memory can't end its connection.
claim never uses reports.run except [talk.reply_if_it_fits]

data Options is cli.Cli {
  listen: net.Address,  // where clients connect
  data: cli.File?,      // the folder that holds the events (data by default)
}

fn run_listener(address: net.Address, tokens: Tokens) {
  has_listened = listener.serve(
    address.host,
    address.port,
    talk.options,
    port => Console.line("listening on {address.line_with_port(port)}"),
    connection => talk.handle_connection(edit connection, tokens),
    talk.send_goodbye,
  )
  if not has_listened { tasks.quit(1) }
}

// The exit code is 2 for a bad setting, 3 if the data is in use, 4 if it's damaged, and 1 for any
// other failure.
fn main() {
  system.private_file_modes()  // so that this machine's other users can't read what it saves
  options = cli.read<Options>("caseflow")
  tokens = Tokens.from_env()
  data: Path = options.data?.path() else "data"
  with saved_state.Store = database.open_in(data) {
    database.upkeep().run(() => run_listener(options.listen, tokens))
  }
}
