// These tests run the real main on a simulated network, disk and clock. The clock starts just after
// 2027-03-01T09:00:00Z.
import tasks
import server/scenarios { power_loss, set_disk_fault, start, write_bytes }

with scenarios

const as_system = "AUTH system token-for-the-systems"
const as_staff = "AUTH staff token-for-the-staff"

// Starts the server, with the connections "system" and "staff" signed in.
fn with_server(scenario: fn()) {
  settings: [Str] = [
    "--listen",
    "127.0.0.1:8090",
    "SYSTEM_TOKENS=intake:token-for-the-systems",
    "STAFF_TOKENS=kari:token-for-the-staff",
  ]
  scenarios.run(main, settings: settings, () => {
    expect send("system", as_system) == "OK system"
    expect send("staff", as_staff) == "OK staff"
    scenario()
  })
}

// Sends lines on the named connection, which stays open. Returns the replies, if there were any.
fn send(connection: Str, lines: Str) -> Text {
  write_bytes(connection, "{lines}\n", 10s).bytes().utf8_lossy().trim_end()
}

// Signs in as staff on a new connection, and sends lines on it.
fn visit(connection: Str, lines: Str) -> Text {
  expect send(connection, as_staff) == "OK staff"
  send(connection, lines)
}

const receipt = "EVENT 1 receive oslo 2026-01-05T09:00:00Z"

test "an event that's sent again is a duplicate, in any time zone and after a power failure" {
  with_server(() => {
    expect send("system", receipt) == "OK new"
    expect send("system", "EVENT 1 receive oslo 2026-01-05T10:00:00+01:00") == "OK duplicate"
    expect send("system", "EVENT 1 receive bodø 2026-01-05T09:00:00Z") == "OK new"
    expect send("system", "EVENT 2 receive oslo 2026-01-05T09:00:00Z") == "OK new"

    power_loss()
    start([])
    expect visit("later", receipt) == "OK duplicate"
  })
}

test "a bad event is told why, and the connection carries on" {
  with_server(() => {
    for (line, reason) in [
      ("EVENT 1 receive oslo", "arguments"),
      ("EVENT 1 a+b oslo 2026-01-05T09:00:00Z", "bad_name"),
      ("EVENT 1 receive oslo 2026-02-30T09:00:00Z", "bad_time"),
      ("EVENT 1 receive oslo 2026-01-05T09:00:00", "bad_time"),
      ("EVENT 1 receive oslo 2027-03-01T09:06:00Z", "future"),
      ("EVENT 1 receive oslo 9999-12-31T23:59:59Z", "future"),
    ] {
      expect send("system", line).starts_with("ERR {reason} ")
    }

    expect send("system", "EVENT 1 receive oslo 2027-03-01T09:04:00Z") == "OK new"
  })
}

test "a line that isn't a command, or is too long, closes the connection" {
  with_server(() => {
    for (line, reason) in [("HELLO", "unknown"), ("x".repeat(2_000)[..], "too_long")] {
      expect send(reason, as_system) == "OK system"
      reply = write_bytes(reason, "{line}\n{receipt}\n", 5s)
      expect reply.bytes().starts_with("ERR {reason} ") and reply.is_closed()
    }

    expect send("system", receipt) == "OK new"
  })
}

test "an event that can't be saved isn't confirmed" {
  with_server(() => {
    set_disk_fault(:full)
    expect send("system", receipt).starts_with("ERR full ")
    set_disk_fault(:ok)
    expect send("system", receipt) == "OK new"
  })
}

test "when several systems send the same event at once, it's new to only one" {
  with_server(() => {
    replies = simulate(only: [], () => tasks.map_index(3, i => visit("client-{i}", receipt)))
    expect replies.sorted() == ["OK duplicate", "OK duplicate", "OK new"]
  })
}

// This runs many times, with a crash, a power loss or a bad disk at each step in turn.
test "whatever fails, a confirmed event is kept" {
  with_server(() => {
    first = simulate(() => send("system", receipt))
    second = visit("later", receipt)
    expect second == "OK duplicate" or (second == "OK new" and first != "OK new")
  })
}

test "lines that are sent together each get their own reply, in order" {
  with_server(() => {
    replies = send(
      "system",
      """
        {receipt}
        EVENT 1 decide oslo 2099-01-01T00:00:00Z
        {receipt}\r
        EVENT 1 decide oslo yesterday
        EVENT 1 decide oslo 2026-01-06T09:00:00Z
        """,
    )
    expect replies.lines().map(line => line.words().list()[..2].join(" "))
      == ["OK new", "ERR future", "OK duplicate", "ERR bad_time", "OK new"]
  })
}

test "a stream of events doesn't wait for the disk once for each" {
  with_server(() => {
    set_disk_fault(:slow(1s))
    lines = List.filled_by(450, i => "EVENT {i} receive oslo 2026-01-05T09:00:00Z\n").join("")
    expected = "OK new\n".repeat(450)
    reply =
      scenarios.write_bytes_until("system", lines, 20s, got => got.bytes().size >= expected.size)
    expect reply.bytes() == expected.bytes
  })
}

test "nothing is done for a client without the right token" {
  with_server(() => {
    for i, (greeting, reason) in [
      (receipt, "sign_in"),
      ("AUTH boss token-for-the-staff", "sign_in"),
      ("AUTH system a-guess-at-the-token", "bad_token"),
      ("AUTH staff token-for-the-systems", "bad_token"),
    ] {
      reply = write_bytes("stranger-{i}", "{greeting}\n{receipt}\n", 5s)
      expect reply.bytes().starts_with("ERR {reason} ") and reply.is_closed()
    }

    expect send("system", receipt) == "OK new"
  })
}

test "staff can mark an activity, before or after it's seen, and a system can't" {
  with_server(() => {
    expect send("system", receipt) == "OK new"
    expect send("system", each("MARK receive closes", "ACTIVITIES")).starts_with("ERR forbidden ")
    expect send("staff", "ACTIVITIES") == "OK 1\nactivity name=receive role=work events=1"
    expect send("staff", "MARK receive starts").starts_with("ERR bad_role ")
    for mark in ["receive opens", "decide closes", "typo asks", "typo work"] {
      expect send("staff", "MARK {mark}") == "OK"
    }

    power_loss()
    start([])
    expect visit("later", "ACTIVITIES") == """
      OK 2
      activity name=decide role=closes events=0
      activity name=receive role=opens events=1
      """
  })
}

test "a forgotten case leaves nothing behind" {
  with_server(() => {
    expect send("system", receipt) == "OK new"
    expect send("system", "FORGET 1").starts_with("ERR forbidden ")
    expect send("staff", "FORGET 1") == "OK"
    expect send("staff", "FORGET 1").starts_with("ERR no_such_case ")
    expect send("staff", "ACTIVITIES") == "OK 0"
    expect send("system", receipt) == "OK new"
  })
}

test "a report that's made while events arrive shows the cases as they were at one moment" {
  with_server(() => {
    simulate(only: [], () => {
      replies = tasks.map_index(5, i => {
        if i < 2 {
          visit("client-{i}", "EVENT {i} receive oslo 2026-01-05T09:00:00Z")
        } else {
          visit("client-{i}", "VARIATIONS")
        }
      })

      expect replies[..2] == ["OK new", "OK new"]
      for report in replies[2..] { expect List.filled_by(3, received_cases).has(report) }
      expect send("staff", "VARIATIONS") == received_cases(2)
    })
  })
}

// The reply to VARIATIONS when that many cases have only been received.
fn received_cases(count: Int) -> Text {
  coverage = "cases total={count} shown={count} left_out=0"
  if count == 0 { return "OK 1\n{coverage}" }
  "OK 2\n{coverage}\nvariation cases={count} status=open route=receive"
}
