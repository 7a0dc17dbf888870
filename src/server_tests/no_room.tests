// The replies to events when the disk or memory is full. test/memory.py fills a real memory limit.
import runtime
import server/scenarios { set_disk_fault }
import ../main { no_room, receipt, send, too_old, with_server, with_server_on }
import ../rejection { Rejection }
import ./old_data { before_earliest_date, old_receipt }

with scenarios

test "an event that can't be saved isn't confirmed" {
  with_server(() => {
    set_disk_fault(:full)
    expect send("system", receipt).starts_with("ERR full ")
    set_disk_fault(:ok)
    expect send("system", receipt) == "OK new"
  })
}

test "a confirmed event is a duplicate, even beside one that there's no room for" {
  with_server(() => {
    expect send("system", receipt) == "OK new"
    set_disk_fault(:full)
    expect send("system", "{receipt}\nEVENT 2 receive oslo 2026-01-05T09:00:00Z")
      == "OK duplicate\nERR full the server has no room for this"
  })
}

test "on a full disk, just the saved events are confirmed, whatever they arrive with" {
  cases = List.filled_by(3, _ => each(1..=3))
  with_server(() => {
    expect send("system", receipt) == "OK new"
    set_disk_fault(:full)
    expect send("system", "EVENT 4 receive oslo 2026-01-05T09:00:00Z").starts_with("ERR full ")

    lines = cases.map(case => "EVENT {case} receive oslo 2026-01-05T09:00:00Z")
    replies = send("system", lines.join("\n")).lines()
    expect replies.map(line => line.words().list()[..2].join(" "))
      == cases.map<Text>(case => if case == 1 { "OK duplicate" } else { "ERR full" })
  })
}

test "when there's no room, each event in a batch gets the reply that it would get alone" {
  lacks_memory = each(true, false)
  kinds = [
    (receipt, "OK duplicate"),
    ("EVENT 1 check oslo 2026-01-05T09:00:00Z", no_room),
    ("EVENT 1 check oslo 1970-01-01T00:00:00Z", too_old),
    ("EVENT 1 check oslo 2099-01-01T00:00:00Z", Rejection.future.reply()[..]),
  ]
  batch = List.filled_by(3, _ => kinds[each(0..4)])
  with_server(() => {
    expect send("system", receipt) == "OK new"
    if lacks_memory { runtime.simulate_memory_shortage(true) } else { set_disk_fault(:full) }
    expect send("system", "EVENT 2 check oslo 2026-01-05T09:00:00Z") == no_room

    replies = send("system", batch.map(kind => kind.0).join("\n"))
    expect replies == batch.map(kind => kind.1).join("\n")
  })
}

test "only a new event from before 1971 is too old, whatever it arrives with and on a full disk too" {
  is_full = each(false, true)
  kinds = [
    (old_receipt, "OK duplicate"),
    ("EVENT a check oslo 1970-01-01T00:00:00Z", too_old),
    (receipt, "OK duplicate"),
    ("EVENT # check oslo 2026-01-05T09:00:00Z", if is_full { no_room } else { "OK new" }),
  ]
  batch = List.filled_by(3, _ => kinds[each(0..4)])
  with_server_on(before_earliest_date, () => {
    expect send("system", receipt) == "OK new"
    if is_full {
      set_disk_fault(:full)
      expect send("system", "EVENT 2 check oslo 2026-01-05T09:00:00Z") == no_room
    }

    lines = List.filled_by(3, i => batch[i].0.replace("#", "new-{i}"))
    expect send("system", lines.join("\n")) == batch.map(kind => kind.1).join("\n")
  })
}
