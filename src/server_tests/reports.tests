// Reports after a restart, and while events and marks arrive. What each report says is tested in
// report_tests/.
import tasks
import server/scenarios { power_loss, start }
import ../main { has_line, send, send_welfare_agency, visit, with_server }
import ../samples

with scenarios

pub const two_requests_report = """
  OK 7
  cases total=1 asked=1
  topic name=inntekt cases=1 answered=1 closed=0 waiting=0 unclear=0
  answered topic=inntekt shortest=3d median=3d p90=3d longest=3d
  topic name=lege cases=1 answered=1 closed=0 waiting=0 unclear=0
  answered topic=lege shortest=20d median=20d p90=20d longest=20d
  alone topic=lege cases=1 waits=2 time=17d mean=8d12h
  shared cases=1 waits=1 time=3d mean=3d
  """

const notes_aside = """
  OK 2
  cases total=2 shown=2 left_out=0
  variation cases=2 status=completed route=søknad>vedtak
  """

const notes_as_work = """
  OK 3
  cases total=2 shown=2 left_out=0
  variation cases=1 status=partial route=notat>søknad>vedtak
  variation cases=1 status=unclear route=søknad>notat+vedtak
  """

// ## After a restart

test "REQUESTS is for staff, is the same after a restart, and follows the latest marks" {
  with_server(() => {
    send_welfare_agency([samples.two_requests])
    expect send("staff", "MARK be_lege closes lege").starts_with("ERR bad_topic ")
    expect send("staff", "MARK be_lege asks *").starts_with("ERR bad_name ")
    expect send("staff", "MARK be_lege asks lege inntekt").starts_with("ERR arguments ")
    expect send("staff", "REQUESTS 5").starts_with("ERR arguments ")
    expect send("system", "REQUESTS").starts_with("ERR forbidden ")

    power_loss()
    start([])
    expect visit("later", "REQUESTS") == two_requests_report
    expect has_line("later", "ACTIVITIES", "activity name=be_lege role=asks events=1 topic=lege")

    expect send("later", "MARK inntekt_inn answers") == "OK"
    expect has_line("later", "ACTIVITIES", "activity name=inntekt_inn role=answers events=1")
    expect has_line("later", "DELAYS", "waited on=applicant cases=1 waits=2 time=4d mean=2d")
    expect has_line(
      "later",
      "REQUESTS",
      "answered topic=lege shortest=4d median=4d p90=4d longest=4d",
    )
  })
}

test "notes stay aside after a restart, and are steps again once they're marked as work" {
  with_server(() => {
    send_welfare_agency(samples.cases_with_notes_around)
    requests = "DURATIONS\nWORKFLOW\nDELAYS\nCASE 1"
    before = send("staff", requests)
    expect before.contains("\ncompleted cases=2 shortest=4d median=4d p90=7d longest=7d\n")
    expect send("staff", "MARK notat aside lege").starts_with("ERR bad_topic ")
    expect send("system", "EVENT 1 notat oslo 2026-01-01T00:00:00Z") == "OK duplicate"

    power_loss()
    start([])
    expect visit("later", requests) == before
    expect has_line("later", "ACTIVITIES", "activity name=notat role=aside events=2")

    expect send("later", "MARK notat work") == "OK"
    expect send("later", "VARIATIONS") == notes_as_work
  })
}

test "a late answer makes no handoff after a restart, until the decision no longer closes the case" {
  with_server(() => {
    send_welfare_agency(["søknad@bodø 1, vedtak 5, lege_inn@alta 7"])

    scenarios.kill()
    start([])
    expect visit("later", "CASE 1").lines()[1]
      == "case number=1 status=completed route=søknad>vedtak"
    expect send("later", "HANDOFFS") == """
      OK 3
      cases total=1 shown=1 partly_shown=0 left_out=0 unaffected=0
      between_offices cases=1 waits=1 time=4d mean=4d
      handoff from=bodø to=oslo cases=1 waits=1 time=4d mean=4d
      """

    expect send("later", "MARK vedtak work") == "OK"
    expect has_line("later", "CASE 1", "case number=1 status=open route=søknad>vedtak>lege_inn")
    expect has_line(
      "later",
      "HANDOFFS",
      "handoff from=bodø to=oslo cases=1 waits=1 time=4d mean=4d",
    )
    expect has_line(
      "later",
      "HANDOFFS",
      "handoff from=oslo to=alta cases=1 waits=1 time=2d mean=2d",
    )
  })
}

// ## While the data changes

test "a report that's made while events arrive shows the cases as they were at one moment" {
  with_server(() => {
    simulate(only: [], () => {
      replies = tasks.map_index(5, i => {
        if i < 2 {
          visit("client-{i}", "EVENT {i} receive oslo 2026-01-05T09:00:00Z")
        } else {
          visit("client-{i}", "VARIATIONS")
        }
      })

      expect replies[..2] == ["OK new", "OK new"]
      for report in replies[2..] { expect List.filled_by(3, received_cases).has(report) }
      expect send("staff", "VARIATIONS") == received_cases(2)
    })
  })
}

// The reply to VARIATIONS when that many cases have only been received.
fn received_cases(count: Int) -> Text {
  coverage = "cases total={count} shown={count} left_out=0"
  if count == 0 { return "OK 1\n{coverage}" }
  "OK 2\n{coverage}\nvariation cases={count} status=open route=receive"
}

test "REQUESTS goes by the old topic or the new one throughout, while a mark changes it" {
  with_server(() => {
    send_welfare_agency([samples.two_requests])
    requests = ["REQUESTS", "MARK lege_inn answers inntekt", "REQUESTS"]
    replies = simulate(only: [], () => tasks.map_index(3, i => visit("client-{i}", requests[i])))
    after = send("staff", "REQUESTS")
    expect replies[1] == "OK" and after != two_requests_report
    expect [0, 2].all(i => replies[i] == two_requests_report or replies[i] == after)
  })
}

test "a report has all the notes aside or none, while a mark changes that" {
  with_server(() => {
    send_welfare_agency(samples.cases_with_notes_around)
    requests = ["VARIATIONS", "MARK notat work", "VARIATIONS"]
    replies = simulate(only: [], () => tasks.map_index(3, i => visit("client-{i}", requests[i])))
    expect replies[1] == "OK" and send("staff", "VARIATIONS") == notes_as_work
    expect [0, 2].all(i => replies[i] == notes_aside or replies[i] == notes_as_work)
  })
}
