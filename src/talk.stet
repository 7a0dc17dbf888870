// Handles one connection: it reads each request, and sends the replies in the same order.
import cores
import net
import tasks
import server/listener
import server/slots
import ./access { Tokens }
import ./intake
import ./protocol { CaseEvent, Query, Request }
import ./rejection { Rejection }
import ./reports
import ./state { database }
import ./writer

const max_line_size = 1_024
const max_batch_size = 200

// The listener shares half of the memory limit among its connections, but the data may take three
// quarters of it. So each is counted at several times what it holds, and a full server still has
// room to answer them all.
pub const options: listener.Options = listener.Options {
  idle_timeout: 10m,
  shutdown_timeout: 4s,
  memory_per_connection: 512 << 10,
}

pub fn handle_connection(edit connection: listener.Connection, tokens: Tokens) {
  // Only staff can read a report, mark or forget, and nobody can send events without signing in.
  claim before reports.run(_, _, _) { Tokens.sign_in returned :staff }
  claim before writer.submit(_) { Tokens.sign_in returned :staff }
  claim before intake.save_batch(_) { Tokens.sign_in returned _ }

  connection.mark_idle()
  greeting = connection.read_line(max_line_size)
  caller = tokens.sign_in(connection.socket, greeting) catch reason {
    return connection.send("{reason.reply()}\n")
  }

  connection.send("OK {caller.name}\n")
  loop {
    connection.mark_idle()  // A shutdown doesn't wait for a connection that is between requests.
    match caller.screen(read_request(edit connection)) {
      :event(first) => {
        replies = intake.save_batch(read_batch(edit connection, first))
        connection.send("{replies.join("\n")}\n")
      }
      :command(command) => connection.send("{writer.submit(command)}\n")
      :query(query) => {
        connection.flush()  // Earlier replies needn't wait for a long report.
        connection.send(answer(query))
      }
      :invalid(reason) => {
        connection.send("{reason.reply()}\n")

        // A client may be speaking another protocol, so its later lines mustn't run as commands,
        // and nor must the rest of a line that was cut off.
        if reason is :unknown | :cut_off { return }
      }
    }
  }
}

// Part of a line is never a request, since `FORGET 12` may be the start of `FORGET 123`.
fn read_request(edit connection: listener.Connection) -> Request {
  line = connection.read_line(max_line_size) catch reason {
    if reason is :closed | :idle and connection.buffered_size() > 0 { return :invalid(:cut_off) }
    fail reason
  }

  protocol.parse(line)
}

// Returns `first` and the events that have already arrived right behind it, so that they can share
// one write to disk. It never waits, and leaves any other line to be read as usual.
fn read_batch(edit connection: listener.Connection, take first: CaseEvent) -> List<CaseEvent> {
  var batch: List<CaseEvent> = [first]
  while batch.size < max_batch_size {
    end = connection.buffered().first_items(max_line_size).find('\n') else break
    :event(next) = protocol.parse(connection.buffered()[..end]) else break
    batch.push(next)
    connection.skip(end + 1)
  }

  batch
}

// A Frozen value counts as the store's data does. So while a client is slow to read its report, new
// events can't take the last of the memory.
type Reply = Frozen<Text>

fn refusal(reason: Rejection) -> Reply { Frozen.of("{reason.reply()}\n") }

// A report may need far more memory than its cases do, so reports take turns. A workflow can take
// minutes and a lookup only a moment, so each of those has a queue of its own.
type Queue = lookups | workflows | reports

fn queue_for(query: Query) -> Queue {
  match query {
    :activities | :case(_) => :lookups
    :workflow(_) => :workflows
    :variations(_) | :durations | :delays(_) | :handoffs(_) | :requests => :reports
  }
}

// Makes the report when its turn comes. It's isolated, since running out of memory would otherwise
// end its connection without a reply.
fn answer(query: Query) -> Reply {
  reply = tasks.isolated(() => {
    slots.run_when_free(queue_for(query).name, () => 1, 2m, () => compute_reply(query)) else none
  }) catch tasks.StopReport(stop) {
    match stop.reason {
      :memory => refusal(:full)
      :canceled | :shutdown => none
      :panic | :cpu => panic("a report was stopped: {stop}")
    }
  }

  reply else refusal(:busy)
}

// Works on the state as it is now, while other clients go on changing it.
fn compute_reply(query: Query) -> Reply? {
  (snapshot, now) = (database.state(), Clock.now())
  cores.compute(() => {
    lines = reports.run(snapshot, query, now) catch reason { return refusal(reason) }
    var reply = "OK {lines.size}\n"
    for line in lines { reply.add("{line}\n") }
    Frozen.of(reply)
  })
}

pub fn send_goodbye(socket: net.Conn, reason: listener.EndReason) {
  match reason {
    :full => _ = Net.write(socket, "{Rejection.busy.reply()}\n")
    :too_long => _ = Net.write(socket, "ERR too_long a line is up to {max_line_size} bytes\n")
    :draining | :idle | :stopped(_) | :closed | :aborted => {}
  }
}
