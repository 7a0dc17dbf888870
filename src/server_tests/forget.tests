// FORGET removes a whole case, for good.
import tasks
import server/scenarios { wait }
import ../main { receipt, send, too_old, visit, with_server, with_server_on }
import ./old_data { before_earliest_date, old_receipt }

with scenarios

test "a forgotten case leaves nothing behind" {
  with_server(() => {
    expect send("system", receipt) == "OK new"
    expect send("system", "FORGET 1").starts_with("ERR forbidden ")
    expect send("staff", "FORGET 1") == "OK"
    expect send("staff", "FORGET 1").starts_with("ERR no_such_case ")
    expect send("staff", "ACTIVITIES") == "OK 0"
    expect send("system", receipt) == "OK new"
  })
}

test "whatever fails, a case is forgotten whole or not at all, and for good once that's confirmed" {
  expect_forgotten_whole(() => simulate(() => send("staff", "FORGET 1")))
}

test "a case is forgotten whole if its client is cut off while the disk is slow" {
  faults = "random_fault(step, 1), random_fault(step, 2), random_fault(step, 5), order(4127211872), dice(783872023335)"
  expect_forgotten_whole(() => simulate(replay: faults, () => send("staff", "FORGET 1")))
}

fn expect_forgotten_whole(forget: fn() -> Text) {
  with_server(() => {
    expect send("system", "{receipt}\nEVENT 1 receive bodø 2026-01-06T09:00:00Z")
      == "OK new\nOK new"
    reply = forget()

    // One that wasn't confirmed may still be on its way to disk, and land between the two reads.
    if reply != "OK" { wait(10s) }
    left = visit("later", "ACTIVITIES")
    expect left == "OK 0"
      or (left == "OK 1\nactivity name=receive role=work events=2" and reply != "OK")
    expect send("later", "CASE 1")
      .starts_with(if left == "OK 0" { "ERR no_such_case " } else { "OK 3\n" })
  })
}

test "a case that's forgotten while an event and a mark arrive keeps the mark, and at most that event" {
  with_server(() => {
    expect send("system", receipt) == "OK new"
    requests = ["FORGET 1", "EVENT 1 receive bodø 2026-01-06T09:00:00Z", "MARK receive opens"]
    replies = simulate(only: [], () => tasks.map_index(3, i => visit("client-{i}", requests[i])))
    expect replies == ["OK", "OK new", "OK"]

    case = send("staff", "CASE 1")
    is_kept = not case.starts_with("ERR no_such_case ")
    if is_kept {
      expect case == """
        OK 2
        case number=1 status=open route=receive
        event at=2026-01-06T09:00:00.000Z activity=receive office=bodø
        """
    }

    expect send("staff", "ACTIVITIES")
      == "OK 1\nactivity name=receive role=opens events={Int(is_kept)}"
  })
}

test "an event from before 1971 that's sent again while its case is forgotten doesn't come back" {
  with_server_on(before_earliest_date, () => {
    requests = ["FORGET a", old_receipt, old_receipt]
    replies = simulate(only: [], () => tasks.map_index(3, i => visit("client-{i}", requests[i])))
    expect replies[0] == "OK"
    expect replies[1..].all(reply => reply == "OK duplicate" or reply == too_old)
    expect send("staff", "CASE a").starts_with("ERR no_such_case ")
  })
}
