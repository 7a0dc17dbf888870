// Runs the real main on a simulated network, disk and clock, for the tests in server_tests/. The
// clock starts just after 2027-03-01T09:00:00Z.
import server/scenarios { set_disk_fault, start, write_bytes }
import ./samples
import ./timeline { Event }

with scenarios

pub const as_system = "AUTH system token-for-the-systems"
pub const as_staff = "AUTH staff token-for-the-staff"
pub const receipt = "EVENT 1 receive oslo 2026-01-05T09:00:00Z"
pub const too_old = "ERR too_old the time is before 1971"
pub const no_room = "ERR full the server has no room for this"

pub fn with_server(scenario: fn()) { with_server_on([], scenario) }

// Starts the server on a disk with these files, with the connections "system" and "staff" signed
// in.
pub fn with_server_on(files: [(Str, [u8])], scenario: fn()) {
  settings: [Str] = [
    "--listen",
    "127.0.0.1:8090",
    "SYSTEM_TOKENS=intake:token-for-the-systems",
    "STAFF_TOKENS=kari:token-for-the-staff",
  ]
  scenarios.run(main, settings: settings, files: files, () => {
    expect send("system", as_system) == "OK system"
    expect send("staff", as_staff) == "OK staff"
    scenario()
  })
}

// Sends lines on the named connection, which stays open. Returns the replies, if there were any.
pub fn send(connection: Str, lines: Str) -> Text {
  write_bytes(connection, "{lines}\n", 10s).bytes().utf8_lossy().trim_end()
}

// Signs in as staff on a new connection, and sends lines on it.
pub fn visit(connection: Str, lines: Str) -> Text {
  expect send(connection, as_staff) == "OK staff"
  send(connection, lines)
}

pub fn has_line(connection: Str, request: Str, line: Str) -> Bool {
  send(connection, request).lines().has(line)
}

// Gives the server the welfare agency's marks, and then these cases, numbered from 1.
pub fn send_welfare_agency(cases: [Str]) {
  for (activity, role, topic) in samples.welfare_marks {
    expect send("staff", "MARK {activity} {role.name} {topic else ""}") == "OK"
  }

  for i, case in cases {
    for Event { at, work } in samples.events_of(case) {
      expect send("system", "EVENT {i + 1} {work.activity} {work.office} {at}") == "OK new"
    }
  }
}

// ## Starting and stopping

test "the server doesn't start if a system's token would also sign in as staff" {
  with_server(() => {
    scenarios.send_sigterm()
    since = scenarios.checkpoint()
    start(["STAFF_TOKENS=kari:token-for-the-systems"])
    expect since.exit_codes() == [2]
  })
}

test "a command that's being saved when the server is told to stop still gets its reply" {
  with_server(() => {
    expect send("system", receipt) == "OK new"
    set_disk_fault(:slow(500ms))
    expect write_bytes("staff", "FORGET 1\n", 200ms).bytes().is_empty()
    scenarios.send_sigterm()
    expect write_bytes("staff", "", 5s).bytes() == "OK\n".bytes
  })
}
