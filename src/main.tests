// These tests run the real main on a simulated network, disk and clock. The clock starts just after
// 2027-03-01T09:00:00Z.
import fake_net
import runtime
import tasks
import server/scenarios { power_loss, set_disk_fault, start, wait, write_bytes }
import ./rejection { Rejection }
import ./samples
import ./timeline { Event }

with scenarios

const as_system = "AUTH system token-for-the-systems"
const as_staff = "AUTH staff token-for-the-staff"

fn with_server(scenario: fn()) { with_server_on([], scenario) }

// Starts the server on a disk with these files, with the connections "system" and "staff" signed
// in.
fn with_server_on(files: [(Str, [u8])], scenario: fn()) {
  settings: [Str] = [
    "--listen",
    "127.0.0.1:8090",
    "SYSTEM_TOKENS=intake:token-for-the-systems",
    "STAFF_TOKENS=kari:token-for-the-staff",
  ]
  scenarios.run(main, settings: settings, files: files, () => {
    expect send("system", as_system) == "OK system"
    expect send("staff", as_staff) == "OK staff"
    scenario()
  })
}

// Sends lines on the named connection, which stays open. Returns the replies, if there were any.
fn send(connection: Str, lines: Str) -> Text {
  write_bytes(connection, "{lines}\n", 10s).bytes().utf8_lossy().trim_end()
}

// Signs in as staff on a new connection, and sends lines on it.
fn visit(connection: Str, lines: Str) -> Text {
  expect send(connection, as_staff) == "OK staff"
  send(connection, lines)
}

const receipt = "EVENT 1 receive oslo 2026-01-05T09:00:00Z"

test "an event that's sent again is a duplicate, in any time zone and after a power failure" {
  with_server(() => {
    expect send("system", receipt) == "OK new"
    expect send("system", "EVENT 1 receive oslo 2026-01-05T10:00:00+01:00") == "OK duplicate"
    expect send("system", "EVENT 1 receive bodø 2026-01-05T09:00:00Z") == "OK new"
    expect send("system", "EVENT 2 receive oslo 2026-01-05T09:00:00Z") == "OK new"

    power_loss()
    start([])
    expect visit("later", receipt) == "OK duplicate"
  })
}

test "a bad event is told why, and the connection carries on" {
  with_server(() => {
    for (line, reason) in [
      ("EVENT 1 receive oslo", "arguments"),
      ("EVENT 1 a+b oslo 2026-01-05T09:00:00Z", "bad_name"),
      ("EVENT 1 receive oslo 2026-02-30T09:00:00Z", "bad_time"),
      ("EVENT 1 receive oslo 2026-01-05T09:00:00", "bad_time"),
      ("EVENT 1 receive oslo 0000-01-01T00:00:00Z", "too_old"),
      ("EVENT 1 receive oslo 1970-12-31T23:59:60Z", "too_old"),
      ("EVENT 1 receive oslo 1970-12-31T23:59:59.9999999Z", "too_old"),
      ("EVENT 1 receive oslo 2027-03-01T09:06:00Z", "future"),
      ("EVENT 1 receive oslo 9999-12-31T23:59:59Z", "future"),
    ] {
      expect send("system", line).starts_with("ERR {reason} ")
    }

    expect send("system", "EVENT 1 receive oslo 2027-03-01T09:04:00Z") == "OK new"
  })
}

const too_old = "ERR too_old the time is before 1971"
const no_room = "ERR full the server has no room for this"

test "an event from before 1971 is refused, and those around it are handled as usual" {
  exchanges = [
    ("EVENT a lost oslo 0001-01-01T00:00:00Z", too_old),
    ("EVENT b receive oslo 1971-01-01T00:00:00Z", "OK new"),
    ("EVENT b lost oslo 1970-12-31T23:59:59.999999Z", too_old),
    ("EVENT b lost oslo 1971-01-01T00:30:00+01:00", too_old),
    ("EVENT b draft oslo 1970-12-31T23:30:00-01:00", "OK new"),
  ]
  with_server(() => {
    expect send("staff", "MARK receive opens\nMARK decide closes") == "OK\nOK"
    replies = send("system", exchanges.map(exchange => exchange.0).join("\n"))
    expect replies == exchanges.map(exchange => exchange.1).join("\n")

    expect send("staff", "CASE a").starts_with("ERR no_such_case ")
    expect send("staff", "CASE b") == """
      OK 3
      case number=b status=open route=receive>draft
      event at=1971-01-01T00:00:00.000Z activity=receive office=oslo
      event at=1971-01-01T00:30:00.000Z activity=draft office=oslo
      """
    expect not send("staff", "ACTIVITIES").contains("lost")
  })
}

// A build that had no earliest date saved this, after `MARK receive opens`, `MARK decide closes`
// and `old_receipt`. The zeros that padded the end of its log are cut off.
const old_data: [(Str, [u8])] = [
  ("data/state.0", old_state_0),
  ("data/state.1", old_state_1),
  ("data/state.end", old_state_end),
]

const old_state_0: [u8] = embed "../test/old_data/state.0"
const old_state_1: [u8] = embed "../test/old_data/state.1"
const old_state_end: [u8] = embed "../test/old_data/state.end"

const old_receipt = "EVENT a receive oslo 1970-01-01T00:00:00Z"

test "an event from before 1971 that's already stored stays, until its case is forgotten" {
  with_server_on(old_data, () => {
    expect send("staff", "CASE a") == """
      OK 2
      case number=a status=open route=receive
      event at=1970-01-01T00:00:00.000Z activity=receive office=oslo
      """
    expect send("system", old_receipt) == "OK duplicate"

    expect send("system", "EVENT a decide oslo 1971-01-01T00:00:00Z") == "OK new"
    expect send("staff", "DURATIONS").contains("\ncompleted cases=1 shortest=365d ")

    expect send("staff", "FORGET a") == "OK"
    expect send("system", old_receipt) == too_old
  })
}

test "only a new event from before 1971 is too old, whatever it arrives with and on a full disk too" {
  is_full = each(false, true)
  kinds = [
    (old_receipt, "OK duplicate"),
    ("EVENT a check oslo 1970-01-01T00:00:00Z", too_old),
    (receipt, "OK duplicate"),
    ("EVENT # check oslo 2026-01-05T09:00:00Z", if is_full { no_room } else { "OK new" }),
  ]
  batch = List.filled_by(3, _ => kinds[each(0..4)])
  with_server_on(old_data, () => {
    expect send("system", receipt) == "OK new"
    if is_full {
      set_disk_fault(:full)
      expect send("system", "EVENT 2 check oslo 2026-01-05T09:00:00Z") == no_room
    }

    lines = List.filled_by(3, i => batch[i].0.replace("#", "new-{i}"))
    expect send("system", lines.join("\n")) == batch.map(kind => kind.1).join("\n")
  })
}

test "whatever fails, an event from before 1971 is refused, and those around it count once" {
  with_server_on(old_data, () => {
    batch = "{receipt}\nEVENT 1 lost oslo 1900-01-01T00:00:00Z\n{old_receipt}"
    first = simulate(() => send("system", batch)).lines()
    expect (first.get(1) else too_old) == too_old and first.get(2) != too_old

    second = visit("later", batch).lines()
    expect second[0] == "OK duplicate" or (second[0] == "OK new" and first.get(0) != "OK new")
    expect second[1..] == [too_old, "OK duplicate"]
    expect send("later", "ACTIVITIES") == """
      OK 2
      activity name=decide role=closes events=0
      activity name=receive role=opens events=2
      """
  })
}

test "an event from before 1971 that's sent again while its case is forgotten doesn't come back" {
  with_server_on(old_data, () => {
    requests = ["FORGET a", old_receipt, old_receipt]
    replies = simulate(only: [], () => tasks.map_index(3, i => visit("client-{i}", requests[i])))
    expect replies[0] == "OK"
    expect replies[1..].all(reply => reply == "OK duplicate" or reply == too_old)
    expect send("staff", "CASE a").starts_with("ERR no_such_case ")
  })
}

test "a line that isn't a command, or is too long, closes the connection" {
  with_server(() => {
    for (line, reason) in [
      ("HELLO", "unknown"),
      ("", "unknown"),
      ("x".repeat(2_000)[..], "too_long"),
    ] {
      expect send("client-{line.size}", as_system) == "OK system"
      reply = write_bytes("client-{line.size}", "{line}\n{receipt}\n", 5s)
      expect reply.bytes().starts_with("ERR {reason} ") and reply.is_closed()
    }

    expect send("system", receipt) == "OK new"
  })
}

test "a line may have 1,024 bytes, and a longer one is too long even if it's cut off" {
  too_long = "ERR too_long a line is up to 1024 bytes\n"
  with_server(() => {
    for (size, ending, reply) in [
      (1_024, "\n", "OK 0\n"),
      (1_025, "\n", too_long),
      (2_000, "", too_long),
    ] {
      line = "ACTIVITIES".pad_end(size)
      expect send_and_stop("{as_staff}\n{line}{ending}") == "OK staff\n{reply}"
    }
  })
}

test "a sign-in that's cut off gets no reply" {
  with_server(() => { expect send_and_stop(as_staff) == "" })
}

const cut_off = "ERR cut_off the last line has no line ending\n"

test "a last line with no line ending isn't carried out, and its sender is told" {
  with_server(() => {
    lines = "{as_staff}\nEVENT 12 søknad oslo 2026-01-01T00:00:00Z\nFORGET 12"
    expect send_and_stop(lines) == "OK staff\nOK new\n{cut_off}"
    expect send("staff", "CASE 12").starts_with("OK 2\n")

    expect send("staff", "FORGET 12") == "OK"
    expect send_and_stop("{lines}\n") == "OK staff\nOK new\nOK\n"
  })
}

// Each of these lines begins with a shorter one that would be a request too.
const lines_to_cut: [(Str, Str)] = [
  ("FORGET 123\n", "OK\n"),
  ("EVENT 2 søknad oslo 2026-01-05T09:00:00Z \n", "OK new\n"),
  ("EVENT 3 søknad oslo 2026-01-05T09:00:00Z\r\n", "OK new\n"),
  ("MARK be asks lege\n", "OK\n"),
  ("VARIATIONS 00\n", "OK 1\ncases total=4 shown=0 left_out=4\n"),
]

test "wherever a caller stops sending, just its whole lines are carried out, and each line has a reply" {
  (whole, hangs_up) = (each(0..lines_to_cut.size), each(true, false))
  (done, next) = (lines_to_cut[..whole], lines_to_cut[whole].0.bytes)
  rest = next[..each(0..next.size)]
  with_server(() => {
    for case in [1, 12, 123] {
      expect send("system", "EVENT {case} receive oslo 2026-01-05T09:00:00Z") == "OK new"
    }

    bytes = concat(["{as_staff}\n", done.map(line => line.0).join(""), rest])
    replies = if hangs_up {
      send_and_stop(bytes)
    } else {
      scenarios.write_bytes_until("caller", bytes, 11m, got => got.is_closed()).bytes().utf8_lossy()
    }

    ending = if rest.is_empty() { "" } else { cut_off }
    expect replies == "OK staff\n{done.map(line => line.1).join("")}{ending}"

    kept = ["1", "12", "123", "2", "3"].map(case => {
      visit("later-{case}", "CASE {case}").starts_with("OK ")
    })

    expect kept == [true, true, whole < 1, whole > 1, whole > 2]
    expect send("later-1", "ACTIVITIES").contains("name=be ") == (whole > 3)
  })
}

test "an event that can't be saved isn't confirmed" {
  with_server(() => {
    set_disk_fault(:full)
    expect send("system", receipt).starts_with("ERR full ")
    set_disk_fault(:ok)
    expect send("system", receipt) == "OK new"
  })
}

test "a confirmed event is a duplicate, even beside one that there's no room for" {
  with_server(() => {
    expect send("system", receipt) == "OK new"
    set_disk_fault(:full)
    expect send("system", "{receipt}\nEVENT 2 receive oslo 2026-01-05T09:00:00Z")
      == "OK duplicate\nERR full the server has no room for this"
  })
}

test "on a full disk, just the saved events are confirmed, whatever they arrive with" {
  cases = List.filled_by(3, _ => each(1..=3))
  with_server(() => {
    expect send("system", receipt) == "OK new"
    set_disk_fault(:full)
    expect send("system", "EVENT 4 receive oslo 2026-01-05T09:00:00Z").starts_with("ERR full ")

    lines = cases.map(case => "EVENT {case} receive oslo 2026-01-05T09:00:00Z")
    replies = send("system", lines.join("\n")).lines()
    expect replies.map(line => line.words().list()[..2].join(" "))
      == cases.map<Text>(case => if case == 1 { "OK duplicate" } else { "ERR full" })
  })
}

test "when there's no room, each event in a batch gets the reply that it would get alone" {
  lacks_memory = each(true, false)
  kinds = [
    (receipt, "OK duplicate"),
    ("EVENT 1 check oslo 2026-01-05T09:00:00Z", no_room),
    ("EVENT 1 check oslo 1970-01-01T00:00:00Z", too_old),
    ("EVENT 1 check oslo 2099-01-01T00:00:00Z", Rejection.future.reply()[..]),
  ]
  batch = List.filled_by(3, _ => kinds[each(0..4)])
  with_server(() => {
    expect send("system", receipt) == "OK new"
    if lacks_memory { runtime.simulate_memory_shortage(true) } else { set_disk_fault(:full) }
    expect send("system", "EVENT 2 check oslo 2026-01-05T09:00:00Z") == no_room

    replies = send("system", batch.map(kind => kind.0).join("\n"))
    expect replies == batch.map(kind => kind.1).join("\n")
  })
}

test "when several systems send the same event at once, it's new to only one" {
  with_server(() => {
    replies = simulate(only: [], () => tasks.map_index(3, i => visit("client-{i}", receipt)))
    expect replies.sorted() == ["OK duplicate", "OK duplicate", "OK new"]
  })
}

// This runs many times, with a crash, a power loss or a bad disk at each step in turn.
test "whatever fails, a confirmed event is kept" {
  with_server(() => {
    first = simulate(() => send("system", receipt))
    second = visit("later", receipt)
    expect second == "OK duplicate" or (second == "OK new" and first != "OK new")
  })
}

test "whatever fails, a batch's confirmed events are kept, and none counts twice" {
  with_server(() => {
    batch =
      "{receipt}\nEVENT 1 check oslo 2026-01-05T09:00:00Z\nEVENT 2 check oslo 2026-01-05T09:00:00Z"
    first = simulate(() => send("system", batch)).lines()
    second = visit("later", batch).lines()
    for i in 0..3 {
      expect second[i] == "OK duplicate" or (second[i] == "OK new" and first.get(i) != "OK new")
    }

    expect send("later", "ACTIVITIES") == """
      OK 2
      activity name=check role=work events=2
      activity name=receive role=work events=1
      """
  })
}

// A system stops sending an event once it's called a duplicate, so that has to mean it's on disk.
test "a duplicate isn't confirmed while the first copy is still being saved" {
  with_server(() => {
    expect send("other", as_system) == "OK system"
    set_disk_fault(:slow(5s))
    for connection in ["system", "other"] {
      expect write_bytes(connection, "{receipt}\n", 1s).bytes().is_empty()
    }

    expect write_bytes("system", "", 20s).bytes() == "OK new\n".bytes
    expect write_bytes("other", "", 20s).bytes() == "OK duplicate\n".bytes
  })
}

test "a command that's being saved when the server is told to stop still gets its reply" {
  with_server(() => {
    expect send("system", receipt) == "OK new"
    set_disk_fault(:slow(500ms))
    expect write_bytes("staff", "FORGET 1\n", 200ms).bytes().is_empty()
    scenarios.send_sigterm()
    expect write_bytes("staff", "", 5s).bytes() == "OK\n".bytes
  })
}

test "whatever fails, a case is forgotten whole or not at all, and for good once that's confirmed" {
  expect_forgotten_whole(() => simulate(() => send("staff", "FORGET 1")))
}

test "a case is forgotten whole if its client is cut off while the disk is slow" {
  faults = "random_fault(step, 1), random_fault(step, 2), random_fault(step, 5), order(4127211872), dice(783872023335)"
  expect_forgotten_whole(() => simulate(replay: faults, () => send("staff", "FORGET 1")))
}

fn expect_forgotten_whole(forget: fn() -> Text) {
  with_server(() => {
    expect send("system", "{receipt}\nEVENT 1 receive bodø 2026-01-06T09:00:00Z")
      == "OK new\nOK new"
    reply = forget()

    // One that wasn't confirmed may still be on its way to disk, and land between the two reads.
    if reply != "OK" { wait(10s) }
    left = visit("later", "ACTIVITIES")
    expect left == "OK 0"
      or (left == "OK 1\nactivity name=receive role=work events=2" and reply != "OK")
    expect send("later", "CASE 1")
      .starts_with(if left == "OK 0" { "ERR no_such_case " } else { "OK 3\n" })
  })
}

test "a case that's forgotten while an event and a mark arrive keeps the mark, and at most that event" {
  with_server(() => {
    expect send("system", receipt) == "OK new"
    requests = ["FORGET 1", "EVENT 1 receive bodø 2026-01-06T09:00:00Z", "MARK receive opens"]
    replies = simulate(only: [], () => tasks.map_index(3, i => visit("client-{i}", requests[i])))
    expect replies == ["OK", "OK new", "OK"]

    case = send("staff", "CASE 1")
    is_kept = not case.starts_with("ERR no_such_case ")
    if is_kept {
      expect case == """
        OK 2
        case number=1 status=open route=receive
        event at=2026-01-06T09:00:00.000Z activity=receive office=bodø
        """
    }

    expect send("staff", "ACTIVITIES")
      == "OK 1\nactivity name=receive role=opens events={Int(is_kept)}"
  })
}

test "times tie if they're in the same microsecond, however they're written" {
  with_server(() => {
    for event in [
      "b oslo 2026-01-05T09:00:00.0000011Z",
      "a oslo 2026-01-05T10:00:00.0000014+01:00",
      "A oslo 2026-01-05T09:00:00.000002Z",
    ] {
      expect send("system", "EVENT 1 {event}") == "OK new"
    }

    expect send("staff", "VARIATIONS").ends_with(" route=a+b>A")
  })
}

test "a connection is closed after ten minutes of silence" {
  with_server(() => {
    wait(9m)
    expect send("staff", "ACTIVITIES") == "OK 0"
    wait(2m)
    expect write_bytes("system", "", 1s).is_closed()
    expect send("staff", "ACTIVITIES") == "OK 0"
  })
}

test "lines that are sent together each get their own reply, in order" {
  with_server(() => {
    replies = send(
      "system",
      """
        {receipt}
        EVENT 1 decide oslo 2099-01-01T00:00:00Z
        {receipt}\r
        EVENT 1 decide oslo yesterday
        EVENT 1 decide oslo 2026-01-06T09:00:00Z
        """,
    )
    expect replies.lines().map(line => line.words().list()[..2].join(" "))
      == ["OK new", "ERR future", "OK duplicate", "ERR bad_time", "OK new"]
  })
}

test "events, commands and reports that are sent together are carried out in order" {
  application = "EVENT 1 søknad oslo 2026-01-01T00:00:00Z"
  exchanges = [
    (application, "OK new"),
    ("FORGET 1", "OK"),
    (application, "OK new"),
    (application, "OK duplicate"),
    ("MARK søknad opens", "OK"),
    ("ACTIVITIES", "OK 1\nactivity name=søknad role=opens events=1"),
    ("FORGET 1", "OK"),
    ("CASE 1", "ERR no_such_case no event has that case number"),
  ]
  with_server(() => {
    replies = send("staff", exchanges.map(exchange => exchange.0).join("\n"))
    expect replies == exchanges.map(exchange => exchange.1).join("\n")
  })
}

test "a stream of events doesn't wait for the disk once for each" {
  with_server(() => {
    set_disk_fault(:slow(1s))
    lines = List.filled_by(450, i => "EVENT {i} receive oslo 2026-01-05T09:00:00Z\n").join("")
    expected = "OK new\n".repeat(450)
    reply =
      scenarios.write_bytes_until("system", lines, 20s, got => got.bytes().size >= expected.size)
    expect reply.bytes() == expected.bytes
  })
}

test "nothing is done for a client without the right token" {
  with_server(() => {
    for i, (greeting, reason) in [
      (receipt, "sign_in"),
      ("AUTH boss token-for-the-staff", "sign_in"),
      ("AUTH system a-guess-at-the-token", "bad_token"),
      ("AUTH staff token-for-the-systems", "bad_token"),
    ] {
      reply = write_bytes("stranger-{i}", "{greeting}\n{receipt}\n", 5s)
      expect reply.bytes().starts_with("ERR {reason} ") and reply.is_closed()
    }

    expect send("system", receipt) == "OK new"
  })
}

test "a stranger who keeps guessing is turned away, and doesn't lock out a real token" {
  with_server(() => {
    replies = List.filled_by(40, i => send_from_outside("AUTH staff guess-{i}\nACTIVITIES"))
    expect replies[0] == "ERR bad_token the token isn't valid\n"
    expect replies.has("ERR busy try again later\n")
    expect replies.all(reply => reply.starts_with("ERR ") and reply.count("\n") == 1)
    expect send_from_outside("{as_staff}\nACTIVITIES") == "OK staff\nOK 0\n"
  })
}

// Sends lines from a public address, since only those are limited, and returns all the replies.
fn send_from_outside(lines: Str) -> Text {
  fake_net.at(fake_net.nth_address(1))
  send_and_stop("{lines}\n")
}

// Sends just these bytes on a new connection, closes its sending half, and returns all the replies.
fn send_and_stop(bytes: [u8]) -> Text {
  :ok(socket) = Net.connect("127.0.0.1", 8090) else panic("the server isn't listening")
  expect Net.write(socket, bytes) is :sent
  Net.shutdown(socket)
  var replies = List<u8>()
  while Net.read(socket, edit replies, 1_024) is :ok(_) {}
  replies.utf8_lossy()
}

test "the server doesn't start if a system's token would also sign in as staff" {
  with_server(() => {
    scenarios.send_sigterm()
    since = scenarios.checkpoint()
    start(["STAFF_TOKENS=kari:token-for-the-systems"])
    expect since.exit_codes() == [2]
  })
}

test "staff can mark an activity, before or after it's seen, and a system can't" {
  with_server(() => {
    expect send("system", receipt) == "OK new"
    expect send("system", each("MARK receive closes", "ACTIVITIES")).starts_with("ERR forbidden ")
    expect send("staff", "ACTIVITIES") == "OK 1\nactivity name=receive role=work events=1"
    expect send("staff", "MARK receive starts").starts_with("ERR bad_role ")
    for mark in ["receive opens", "decide closes", "typo asks", "typo work"] {
      expect send("staff", "MARK {mark}") == "OK"
    }

    power_loss()
    start([])
    expect visit("later", "ACTIVITIES") == """
      OK 2
      activity name=decide role=closes events=0
      activity name=receive role=opens events=1
      """
  })
}

test "a mark replaces both role and topic, unless it's refused, and survives a restart" {
  with_server(() => {
    expect send("system", "MARK be_lege asks lege").starts_with("ERR forbidden ")
    for mark in [
      "be_lege asks inntekt",
      "be_lege asks lege",
      "svar answers lege",
      "svar answers",
      "typo asks lege",
      "typo work",
      "ål_inn answers a\u{30a}l",
    ] {
      expect send("staff", "MARK {mark}") == "OK"
    }

    for role in ["work", "opens", "closes"] {
      expect send("staff", "MARK be_lege {role} lege")
        == "ERR bad_topic only asks and answers take a topic"
    }

    for (mark, reason) in [
      ("be_lege asks *", "bad_name"),
      ("be_lege closes *", "bad_name"),
      ("be_lege asks {"x".repeat(101)}"[..], "bad_name"),
      ("be_lege begs lege", "bad_role"),
      ("be_lege asks lege inntekt", "arguments"),
    ] {
      expect send("staff", "MARK {mark}").starts_with("ERR {reason} ")
    }

    power_loss()
    start([])
    expect visit("later", "ACTIVITIES") == """
      OK 3
      activity name=be_lege role=asks events=0 topic=lege
      activity name=svar role=answers events=0
      activity name=ål_inn role=answers events=0 topic=ål
      """
  })
}

test "whatever fails, a role and its topic change together, and for good once that's confirmed" {
  with_server(() => {
    expect send("staff", "MARK brev asks lege") == "OK"
    reply = simulate(() => send("staff", "MARK brev answers inntekt"))
    listed = visit("later", "ACTIVITIES")
    expect listed == "OK 1\nactivity name=brev role=answers events=0 topic=inntekt"
      or (listed == "OK 1\nactivity name=brev role=asks events=0 topic=lege" and reply != "OK")
  })
}

const two_requests_report = """
  OK 7
  cases total=1 asked=1
  topic name=inntekt cases=1 answered=1 closed=0 waiting=0 unclear=0
  answered topic=inntekt shortest=3d median=3d p90=3d longest=3d
  topic name=lege cases=1 answered=1 closed=0 waiting=0 unclear=0
  answered topic=lege shortest=20d median=20d p90=20d longest=20d
  alone topic=lege cases=1 waits=2 time=17d mean=8d12h
  shared cases=1 waits=1 time=3d mean=3d
  """

// Gives the server the welfare agency's marks, and then these cases, numbered from 1.
fn send_welfare_agency(cases: [Str]) {
  for (activity, role, topic) in samples.welfare_marks {
    expect send("staff", "MARK {activity} {role.name} {topic else ""}") == "OK"
  }

  for i, case in cases {
    for Event { at, work } in samples.events_of(case) {
      expect send("system", "EVENT {i + 1} {work.activity} {work.office} {at}") == "OK new"
    }
  }
}

test "REQUESTS is for staff, is the same after a restart, and follows the latest marks" {
  with_server(() => {
    send_welfare_agency([samples.two_requests])
    expect send("staff", "MARK be_lege closes lege").starts_with("ERR bad_topic ")
    expect send("staff", "MARK be_lege asks *").starts_with("ERR bad_name ")
    expect send("staff", "MARK be_lege asks lege inntekt").starts_with("ERR arguments ")
    expect send("staff", "REQUESTS 5").starts_with("ERR arguments ")
    expect send("system", "REQUESTS").starts_with("ERR forbidden ")

    power_loss()
    start([])
    expect visit("later", "REQUESTS") == two_requests_report
    expect has_line("later", "ACTIVITIES", "activity name=be_lege role=asks events=1 topic=lege")

    expect send("later", "MARK inntekt_inn answers") == "OK"
    expect has_line("later", "ACTIVITIES", "activity name=inntekt_inn role=answers events=1")
    expect has_line("later", "DELAYS", "waited on=applicant cases=1 waits=2 time=4d mean=2d")
    expect has_line(
      "later",
      "REQUESTS",
      "answered topic=lege shortest=4d median=4d p90=4d longest=4d",
    )
  })
}

fn has_line(connection: Str, request: Str, line: Str) -> Bool {
  send(connection, request).lines().has(line)
}

// A build that had no topics saved this, after `samples.two_requests` and the welfare agency's
// roles for its activities and `purr_lege`. The zeros that padded the end of its log are cut off.
const data_without_topics: [(Str, [u8])] = [
  ("data/state.0", without_topics_0),
  ("data/state.1", without_topics_1),
  ("data/state.end", without_topics_end),
]

const without_topics_0: [u8] = embed "../test/data_without_topics/state.0"
const without_topics_1: [u8] = embed "../test/data_without_topics/state.1"
const without_topics_end: [u8] = embed "../test/data_without_topics/state.end"

test "data from before there were topics opens with none, and topics then apply to its events" {
  with_server_on(data_without_topics, () => {
    expect has_line("staff", "DELAYS", "waited on=applicant cases=1 waits=2 time=4d mean=2d")
    expect send("staff", "REQUESTS") == """
      OK 4
      cases total=1 asked=1
      topic name=* cases=1 answered=1 closed=0 waiting=0 unclear=0
      answered topic=* shortest=4d median=4d p90=4d longest=4d
      alone topic=* cases=1 waits=2 time=4d mean=2d
      """

    send_welfare_agency([])
    expect send("staff", "REQUESTS") == two_requests_report
    for (request, line) in [
      ("DELAYS", "waited on=applicant cases=1 waits=3 time=20d mean=6d16h"),
      (
        "DELAYS",
        "delay from=inntekt_inn to=lege_inn on=applicant cases=1 waits=1 time=16d mean=16d",
      ),
      ("HANDOFFS", "within_office cases=1 waits=2 time=4d mean=2d"),
    ] {
      expect has_line("staff", request, line)
    }
  })
}

test "REQUESTS goes by the old topic or the new one throughout, while a mark changes it" {
  with_server(() => {
    send_welfare_agency([samples.two_requests])
    requests = ["REQUESTS", "MARK lege_inn answers inntekt", "REQUESTS"]
    replies = simulate(only: [], () => tasks.map_index(3, i => visit("client-{i}", requests[i])))
    after = send("staff", "REQUESTS")
    expect replies[1] == "OK" and after != two_requests_report
    expect [0, 2].all(i => replies[i] == two_requests_report or replies[i] == after)
  })
}

test "aside is a role that takes no topic, survives a restart and is replaced by the next mark" {
  with_server(() => {
    expect send("system", "MARK notat aside").starts_with("ERR forbidden ")
    expect send("system", "EVENT 1 notat oslo 2026-01-05T09:00:00Z") == "OK new"
    for mark in ["notat aside", "brev asks lege", "brev aside", "typo aside", "typo work"] {
      expect send("staff", "MARK {mark}") == "OK"
    }

    expect send("staff", "MARK notat aside lege")
      == "ERR bad_topic only asks and answers take a topic"
    expect send("staff", "MARK notat ignored")
      == "ERR bad_role a role is work, opens, asks, answers, closes or aside"
    expect send("system", "EVENT 1 notat oslo 2026-01-06T09:00:00Z") == "OK new"

    power_loss()
    start([])
    expect visit("later", "ACTIVITIES") == """
      OK 2
      activity name=brev role=aside events=0
      activity name=notat role=aside events=2
      """
  })
}

const notes_aside = """
  OK 2
  cases total=2 shown=2 left_out=0
  variation cases=2 status=completed route=søknad>vedtak
  """

const notes_as_work = """
  OK 3
  cases total=2 shown=2 left_out=0
  variation cases=1 status=partial route=notat>søknad>vedtak
  variation cases=1 status=unclear route=søknad>notat+vedtak
  """

test "notes stay aside after a restart, and are steps again once they're marked as work" {
  with_server(() => {
    send_welfare_agency(samples.cases_with_notes_around)
    requests = "DURATIONS\nWORKFLOW\nDELAYS\nCASE 1"
    before = send("staff", requests)
    expect before.contains("\ncompleted cases=2 shortest=4d median=4d p90=7d longest=7d\n")
    expect send("staff", "MARK notat aside lege").starts_with("ERR bad_topic ")
    expect send("system", "EVENT 1 notat oslo 2026-01-01T00:00:00Z") == "OK duplicate"

    power_loss()
    start([])
    expect visit("later", requests) == before
    expect has_line("later", "ACTIVITIES", "activity name=notat role=aside events=2")

    expect send("later", "MARK notat work") == "OK"
    expect send("later", "VARIATIONS") == notes_as_work
  })
}

test "a report has all the notes aside or none, while a mark changes that" {
  with_server(() => {
    send_welfare_agency(samples.cases_with_notes_around)
    requests = ["VARIATIONS", "MARK notat work", "VARIATIONS"]
    replies = simulate(only: [], () => tasks.map_index(3, i => visit("client-{i}", requests[i])))
    expect replies[1] == "OK" and send("staff", "VARIATIONS") == notes_as_work
    expect [0, 2].all(i => replies[i] == notes_aside or replies[i] == notes_as_work)
  })
}

test "an activity in data that an older build saved can be set aside" {
  with_server_on(data_without_topics, () => {
    expect send("staff", "MARK be_inntekt aside\nMARK inntekt_inn aside") == "OK\nOK"
    expect send("staff", "VARIATIONS").ends_with(" route=søknad>be_lege>lege_inn>vedtak")
  })
}

test "a late answer makes no handoff after a restart, until the decision no longer closes the case" {
  with_server(() => {
    send_welfare_agency(["søknad@bodø 1, vedtak 5, lege_inn@alta 7"])

    scenarios.kill()
    start([])
    expect visit("later", "CASE 1").lines()[1]
      == "case number=1 status=completed route=søknad>vedtak"
    expect send("later", "HANDOFFS") == """
      OK 3
      cases total=1 shown=1 partly_shown=0 left_out=0 unaffected=0
      between_offices cases=1 waits=1 time=4d mean=4d
      handoff from=bodø to=oslo cases=1 waits=1 time=4d mean=4d
      """

    expect send("later", "MARK vedtak work") == "OK"
    expect has_line("later", "CASE 1", "case number=1 status=open route=søknad>vedtak>lege_inn")
    expect has_line(
      "later",
      "HANDOFFS",
      "handoff from=bodø to=oslo cases=1 waits=1 time=4d mean=4d",
    )
    expect has_line(
      "later",
      "HANDOFFS",
      "handoff from=oslo to=alta cases=1 waits=1 time=2d mean=2d",
    )
  })
}

test "a forgotten case leaves nothing behind" {
  with_server(() => {
    expect send("system", receipt) == "OK new"
    expect send("system", "FORGET 1").starts_with("ERR forbidden ")
    expect send("staff", "FORGET 1") == "OK"
    expect send("staff", "FORGET 1").starts_with("ERR no_such_case ")
    expect send("staff", "ACTIVITIES") == "OK 0"
    expect send("system", receipt) == "OK new"
  })
}

test "a report that's made while events arrive shows the cases as they were at one moment" {
  with_server(() => {
    simulate(only: [], () => {
      replies = tasks.map_index(5, i => {
        if i < 2 {
          visit("client-{i}", "EVENT {i} receive oslo 2026-01-05T09:00:00Z")
        } else {
          visit("client-{i}", "VARIATIONS")
        }
      })

      expect replies[..2] == ["OK new", "OK new"]
      for report in replies[2..] { expect List.filled_by(3, received_cases).has(report) }
      expect send("staff", "VARIATIONS") == received_cases(2)
    })
  })
}

// The reply to VARIATIONS when that many cases have only been received.
fn received_cases(count: Int) -> Text {
  coverage = "cases total={count} shown={count} left_out=0"
  if count == 0 { return "OK 1\n{coverage}" }
  "OK 2\n{coverage}\nvariation cases={count} status=open route=receive"
}
