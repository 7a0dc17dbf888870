// Which events are accepted, and that a confirmed one is kept whatever fails.
import tasks
import server/scenarios { power_loss, set_disk_fault, start, write_bytes }
import ../main { as_system, receipt, send, too_old, visit, with_server, with_server_on }
import ./old_data { before_earliest_date, old_receipt }

with scenarios

// ## What's accepted

test "an event that's sent again is a duplicate, in any time zone and after a power failure" {
  with_server(() => {
    expect send("system", receipt) == "OK new"
    expect send("system", "EVENT 1 receive oslo 2026-01-05T10:00:00+01:00") == "OK duplicate"
    expect send("system", "EVENT 1 receive bodø 2026-01-05T09:00:00Z") == "OK new"
    expect send("system", "EVENT 2 receive oslo 2026-01-05T09:00:00Z") == "OK new"

    power_loss()
    start([])
    expect visit("later", receipt) == "OK duplicate"
  })
}

test "a bad event is told why, and the connection carries on" {
  with_server(() => {
    for (line, reason) in [
      ("EVENT 1 receive oslo", "arguments"),
      ("EVENT 1 a+b oslo 2026-01-05T09:00:00Z", "bad_name"),
      ("EVENT 1 receive oslo 2026-02-30T09:00:00Z", "bad_time"),
      ("EVENT 1 receive oslo 2026-01-05T09:00:00", "bad_time"),
      ("EVENT 1 receive oslo 0000-01-01T00:00:00Z", "too_old"),
      ("EVENT 1 receive oslo 1970-12-31T23:59:60Z", "too_old"),
      ("EVENT 1 receive oslo 1970-12-31T23:59:59.9999999Z", "too_old"),
      ("EVENT 1 receive oslo 2027-03-01T09:06:00Z", "future"),
      ("EVENT 1 receive oslo 9999-12-31T23:59:59Z", "future"),
    ] {
      expect send("system", line).starts_with("ERR {reason} ")
    }

    expect send("system", "EVENT 1 receive oslo 2027-03-01T09:04:00Z") == "OK new"
  })
}

test "an event from before 1971 is refused, and those around it are handled as usual" {
  exchanges = [
    ("EVENT a lost oslo 0001-01-01T00:00:00Z", too_old),
    ("EVENT b receive oslo 1971-01-01T00:00:00Z", "OK new"),
    ("EVENT b lost oslo 1970-12-31T23:59:59.999999Z", too_old),
    ("EVENT b lost oslo 1971-01-01T00:30:00+01:00", too_old),
    ("EVENT b draft oslo 1970-12-31T23:30:00-01:00", "OK new"),
  ]
  with_server(() => {
    expect send("staff", "MARK receive opens\nMARK decide closes") == "OK\nOK"
    replies = send("system", exchanges.map(exchange => exchange.0).join("\n"))
    expect replies == exchanges.map(exchange => exchange.1).join("\n")

    expect send("staff", "CASE a").starts_with("ERR no_such_case ")
    expect send("staff", "CASE b") == """
      OK 3
      case number=b status=open route=receive>draft
      event at=1971-01-01T00:00:00.000Z activity=receive office=oslo
      event at=1971-01-01T00:30:00.000Z activity=draft office=oslo
      """
    expect not send("staff", "ACTIVITIES").contains("lost")
  })
}

test "times tie if they're in the same microsecond, however they're written" {
  with_server(() => {
    for event in [
      "b oslo 2026-01-05T09:00:00.0000011Z",
      "a oslo 2026-01-05T10:00:00.0000014+01:00",
      "A oslo 2026-01-05T09:00:00.000002Z",
    ] {
      expect send("system", "EVENT 1 {event}") == "OK new"
    }

    expect send("staff", "VARIATIONS").ends_with(" route=a+b>A")
  })
}

// ## Saving

test "a stream of events doesn't wait for the disk once for each" {
  with_server(() => {
    set_disk_fault(:slow(1s))
    lines = List.filled_by(450, i => "EVENT {i} receive oslo 2026-01-05T09:00:00Z\n").join("")
    expected = "OK new\n".repeat(450)
    reply =
      scenarios.write_bytes_until("system", lines, 20s, got => got.bytes().size >= expected.size)
    expect reply.bytes() == expected.bytes
  })
}

test "when several systems send the same event at once, it's new to only one" {
  with_server(() => {
    replies = simulate(only: [], () => tasks.map_index(3, i => visit("client-{i}", receipt)))
    expect replies.sorted() == ["OK duplicate", "OK duplicate", "OK new"]
  })
}

// A system stops sending an event once it's called a duplicate, so that has to mean it's on disk.
test "a duplicate isn't confirmed while the first copy is still being saved" {
  with_server(() => {
    expect send("other", as_system) == "OK system"
    set_disk_fault(:slow(5s))
    for connection in ["system", "other"] {
      expect write_bytes(connection, "{receipt}\n", 1s).bytes().is_empty()
    }

    expect write_bytes("system", "", 20s).bytes() == "OK new\n".bytes
    expect write_bytes("other", "", 20s).bytes() == "OK duplicate\n".bytes
  })
}

// This runs many times, with a crash, a power loss or a bad disk at each step in turn.
test "whatever fails, a confirmed event is kept" {
  with_server(() => {
    first = simulate(() => send("system", receipt))
    second = visit("later", receipt)
    expect second == "OK duplicate" or (second == "OK new" and first != "OK new")
  })
}

test "whatever fails, a batch's confirmed events are kept, and none counts twice" {
  with_server(() => {
    batch =
      "{receipt}\nEVENT 1 check oslo 2026-01-05T09:00:00Z\nEVENT 2 check oslo 2026-01-05T09:00:00Z"
    first = simulate(() => send("system", batch)).lines()
    second = visit("later", batch).lines()
    for i in 0..3 {
      expect second[i] == "OK duplicate" or (second[i] == "OK new" and first.get(i) != "OK new")
    }

    expect send("later", "ACTIVITIES") == """
      OK 2
      activity name=check role=work events=2
      activity name=receive role=work events=1
      """
  })
}

test "whatever fails, an event from before 1971 is refused, and those around it count once" {
  with_server_on(before_earliest_date, () => {
    batch = "{receipt}\nEVENT 1 lost oslo 1900-01-01T00:00:00Z\n{old_receipt}"
    first = simulate(() => send("system", batch)).lines()
    expect (first.get(1) else too_old) == too_old and first.get(2) != too_old

    second = visit("later", batch).lines()
    expect second[0] == "OK duplicate" or (second[0] == "OK new" and first.get(0) != "OK new")
    expect second[1..] == [too_old, "OK duplicate"]
    expect send("later", "ACTIVITIES") == """
      OK 2
      activity name=decide role=closes events=0
      activity name=receive role=opens events=2
      """
  })
}
