// Signing in, the order of replies, and what closes a connection.
import fake_net
import server/scenarios { wait, write_bytes }
import ../main { as_staff, as_system, receipt, send, visit, with_server }

with scenarios

// ## Signing in

test "nothing is done for a client without the right token" {
  with_server(() => {
    for i, (greeting, reason) in [
      (receipt, "sign_in"),
      ("AUTH boss token-for-the-staff", "sign_in"),
      ("AUTH system a-guess-at-the-token", "bad_token"),
      ("AUTH staff token-for-the-systems", "bad_token"),
    ] {
      reply = write_bytes("stranger-{i}", "{greeting}\n{receipt}\n", 5s)
      expect reply.bytes().starts_with("ERR {reason} ") and reply.is_closed()
    }

    expect send("system", receipt) == "OK new"
  })
}

test "a stranger who keeps guessing is turned away, and doesn't lock out a real token" {
  with_server(() => {
    replies = List.filled_by(40, i => send_from_outside("AUTH staff guess-{i}\nACTIVITIES"))
    expect replies[0] == "ERR bad_token the token isn't valid\n"
    expect replies.has("ERR busy try again later\n")
    expect replies.all(reply => reply.starts_with("ERR ") and reply.count("\n") == 1)
    expect send_from_outside("{as_staff}\nACTIVITIES") == "OK staff\nOK 0\n"
  })
}

test "a sign-in that's cut off gets no reply" {
  with_server(() => { expect send_and_stop(as_staff) == "" })
}

// ## Lines

test "lines that are sent together each get their own reply, in order" {
  with_server(() => {
    replies = send(
      "system",
      """
        {receipt}
        EVENT 1 decide oslo 2099-01-01T00:00:00Z
        {receipt}\r
        EVENT 1 decide oslo yesterday
        EVENT 1 decide oslo 2026-01-06T09:00:00Z
        """,
    )
    expect replies.lines().map(line => line.words().list()[..2].join(" "))
      == ["OK new", "ERR future", "OK duplicate", "ERR bad_time", "OK new"]
  })
}

test "events, commands and reports that are sent together are carried out in order" {
  application = "EVENT 1 søknad oslo 2026-01-01T00:00:00Z"
  exchanges = [
    (application, "OK new"),
    ("FORGET 1", "OK"),
    (application, "OK new"),
    (application, "OK duplicate"),
    ("MARK søknad opens", "OK"),
    ("ACTIVITIES", "OK 1\nactivity name=søknad role=opens events=1"),
    ("FORGET 1", "OK"),
    ("CASE 1", "ERR no_such_case no event has that case number"),
  ]
  with_server(() => {
    replies = send("staff", exchanges.map(exchange => exchange.0).join("\n"))
    expect replies == exchanges.map(exchange => exchange.1).join("\n")
  })
}

test "a line that isn't a command, or is too long, closes the connection" {
  with_server(() => {
    for (line, reason) in [
      ("HELLO", "unknown"),
      ("", "unknown"),
      ("x".repeat(2_000)[..], "too_long"),
    ] {
      expect send("client-{line.size}", as_system) == "OK system"
      reply = write_bytes("client-{line.size}", "{line}\n{receipt}\n", 5s)
      expect reply.bytes().starts_with("ERR {reason} ") and reply.is_closed()
    }

    expect send("system", receipt) == "OK new"
  })
}

test "a line may have 1,024 bytes, and a longer one is too long even if it's cut off" {
  too_long = "ERR too_long a line is up to 1024 bytes\n"
  with_server(() => {
    for (size, ending, reply) in [
      (1_024, "\n", "OK 0\n"),
      (1_025, "\n", too_long),
      (2_000, "", too_long),
    ] {
      line = "ACTIVITIES".pad_end(size)
      expect send_and_stop("{as_staff}\n{line}{ending}") == "OK staff\n{reply}"
    }
  })
}

test "a connection is closed after ten minutes of silence" {
  with_server(() => {
    wait(9m)
    expect send("staff", "ACTIVITIES") == "OK 0"
    wait(2m)
    expect write_bytes("system", "", 1s).is_closed()
    expect send("staff", "ACTIVITIES") == "OK 0"
  })
}

// ## Lines that are cut off

const cut_off = "ERR cut_off the last line has no line ending\n"

test "a last line with no line ending isn't carried out, and its sender is told" {
  with_server(() => {
    lines = "{as_staff}\nEVENT 12 søknad oslo 2026-01-01T00:00:00Z\nFORGET 12"
    expect send_and_stop(lines) == "OK staff\nOK new\n{cut_off}"
    expect send("staff", "CASE 12").starts_with("OK 2\n")

    expect send("staff", "FORGET 12") == "OK"
    expect send_and_stop("{lines}\n") == "OK staff\nOK new\nOK\n"
  })
}

// Each of these lines begins with a shorter one that would be a request too.
const lines_to_cut: [(Str, Str)] = [
  ("FORGET 123\n", "OK\n"),
  ("EVENT 2 søknad oslo 2026-01-05T09:00:00Z \n", "OK new\n"),
  ("EVENT 3 søknad oslo 2026-01-05T09:00:00Z\r\n", "OK new\n"),
  ("MARK be asks lege\n", "OK\n"),
  ("VARIATIONS 00\n", "OK 1\ncases total=4 shown=0 left_out=4\n"),
]

test "wherever a caller stops sending, just its whole lines are carried out, and each line has a reply" {
  (whole, hangs_up) = (each(0..lines_to_cut.size), each(true, false))
  (done, next) = (lines_to_cut[..whole], lines_to_cut[whole].0.bytes)
  rest = next[..each(0..next.size)]
  with_server(() => {
    for case in [1, 12, 123] {
      expect send("system", "EVENT {case} receive oslo 2026-01-05T09:00:00Z") == "OK new"
    }

    bytes = concat(["{as_staff}\n", done.map(line => line.0).join(""), rest])
    replies = if hangs_up {
      send_and_stop(bytes)
    } else {
      scenarios.write_bytes_until("caller", bytes, 11m, got => got.is_closed()).bytes().utf8_lossy()
    }

    ending = if rest.is_empty() { "" } else { cut_off }
    expect replies == "OK staff\n{done.map(line => line.1).join("")}{ending}"

    kept = ["1", "12", "123", "2", "3"].map(case => {
      visit("later-{case}", "CASE {case}").starts_with("OK ")
    })

    expect kept == [true, true, whole < 1, whole > 1, whole > 2]
    expect send("later-1", "ACTIVITIES").contains("name=be ") == (whole > 3)
  })
}

// Sends lines from a public address, since only those are limited, and returns all the replies.
fn send_from_outside(lines: Str) -> Text {
  fake_net.at(fake_net.nth_address(1))
  send_and_stop("{lines}\n")
}

// Sends just these bytes on a new connection, closes its sending half, and returns all the replies.
fn send_and_stop(bytes: [u8]) -> Text {
  :ok(socket) = Net.connect("127.0.0.1", 8090) else panic("the server isn't listening")
  expect Net.write(socket, bytes) is :sent
  Net.shutdown(socket)
  var replies = List<u8>()
  while Net.read(socket, edit replies, 1_024) is :ok(_) {}
  replies.utf8_lossy()
}
