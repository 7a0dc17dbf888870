// Data folders that earlier builds saved.
import server/scenarios
import ../main { has_line, send, send_welfare_agency, too_old, with_server_on }
import ./reports { two_requests_report }

with scenarios

// A build that had no earliest date saved this, after `MARK receive opens`, `MARK decide closes`
// and `old_receipt`. The zeros that padded the end of its log are cut off.
pub const before_earliest_date: [(Str, [u8])] = [
  ("data/state.0", old_state_0),
  ("data/state.1", old_state_1),
  ("data/state.end", old_state_end),
]

const old_state_0: [u8] = embed "../../test/old_data/state.0"
const old_state_1: [u8] = embed "../../test/old_data/state.1"
const old_state_end: [u8] = embed "../../test/old_data/state.end"
pub const old_receipt = "EVENT a receive oslo 1970-01-01T00:00:00Z"

test "an event from before 1971 that's already stored stays, until its case is forgotten" {
  with_server_on(before_earliest_date, () => {
    expect send("staff", "CASE a") == """
      OK 2
      case number=a status=open route=receive
      event at=1970-01-01T00:00:00.000Z activity=receive office=oslo
      """
    expect send("system", old_receipt) == "OK duplicate"

    expect send("system", "EVENT a decide oslo 1971-01-01T00:00:00Z") == "OK new"
    expect send("staff", "DURATIONS").contains("\ncompleted cases=1 shortest=365d ")

    expect send("staff", "FORGET a") == "OK"
    expect send("system", old_receipt) == too_old
  })
}

// A build that had no topics saved this, after `samples.two_requests` and the welfare agency's
// roles for its activities and `purr_lege`. The zeros that padded the end of its log are cut off.
const data_without_topics: [(Str, [u8])] = [
  ("data/state.0", without_topics_0),
  ("data/state.1", without_topics_1),
  ("data/state.end", without_topics_end),
]

const without_topics_0: [u8] = embed "../../test/data_without_topics/state.0"
const without_topics_1: [u8] = embed "../../test/data_without_topics/state.1"
const without_topics_end: [u8] = embed "../../test/data_without_topics/state.end"

test "data from before there were topics opens with none, and topics then apply to its events" {
  with_server_on(data_without_topics, () => {
    expect has_line("staff", "DELAYS", "waited on=applicant cases=1 waits=2 time=4d mean=2d")
    expect send("staff", "REQUESTS") == """
      OK 4
      cases total=1 asked=1
      topic name=* cases=1 answered=1 closed=0 waiting=0 unclear=0
      answered topic=* shortest=4d median=4d p90=4d longest=4d
      alone topic=* cases=1 waits=2 time=4d mean=2d
      """

    send_welfare_agency([])
    expect send("staff", "REQUESTS") == two_requests_report
    for (request, line) in [
      ("DELAYS", "waited on=applicant cases=1 waits=3 time=20d mean=6d16h"),
      (
        "DELAYS",
        "delay from=inntekt_inn to=lege_inn on=applicant cases=1 waits=1 time=16d mean=16d",
      ),
      ("HANDOFFS", "within_office cases=1 waits=2 time=4d mean=2d"),
    ] {
      expect has_line("staff", request, line)
    }
  })
}

test "an activity in data that an older build saved can be set aside" {
  with_server_on(data_without_topics, () => {
    expect send("staff", "MARK be_inntekt aside\nMARK inntekt_inn aside") == "OK\nOK"
    expect send("staff", "VARIATIONS").ends_with(" route=søknad>be_lege>lege_inn>vedtak")
  })
}
