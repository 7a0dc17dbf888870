// Who may mark an activity, which marks are refused, and that the rest are kept.
import server/scenarios { power_loss, start }
import ../main { receipt, send, visit, with_server }

with scenarios

test "staff can mark an activity, before or after it's seen, and a system can't" {
  with_server(() => {
    expect send("system", receipt) == "OK new"
    expect send("system", each("MARK receive closes", "ACTIVITIES")).starts_with("ERR forbidden ")
    expect send("staff", "ACTIVITIES") == "OK 1\nactivity name=receive role=work events=1"
    expect send("staff", "MARK receive starts").starts_with("ERR bad_role ")
    for mark in ["receive opens", "decide closes", "typo asks", "typo work"] {
      expect send("staff", "MARK {mark}") == "OK"
    }

    power_loss()
    start([])
    expect visit("later", "ACTIVITIES") == """
      OK 2
      activity name=decide role=closes events=0
      activity name=receive role=opens events=1
      """
  })
}

test "a mark replaces both role and topic, unless it's refused, and survives a restart" {
  with_server(() => {
    expect send("system", "MARK be_lege asks lege").starts_with("ERR forbidden ")
    for mark in [
      "be_lege asks inntekt",
      "be_lege asks lege",
      "svar answers lege",
      "svar answers",
      "typo asks lege",
      "typo work",
      "ål_inn answers a\u{30a}l",
    ] {
      expect send("staff", "MARK {mark}") == "OK"
    }

    for role in ["work", "opens", "closes"] {
      expect send("staff", "MARK be_lege {role} lege")
        == "ERR bad_topic only asks and answers take a topic"
    }

    for (mark, reason) in [
      ("be_lege asks *", "bad_name"),
      ("be_lege closes *", "bad_name"),
      ("be_lege asks {"x".repeat(101)}"[..], "bad_name"),
      ("be_lege begs lege", "bad_role"),
      ("be_lege asks lege inntekt", "arguments"),
    ] {
      expect send("staff", "MARK {mark}").starts_with("ERR {reason} ")
    }

    power_loss()
    start([])
    expect visit("later", "ACTIVITIES") == """
      OK 3
      activity name=be_lege role=asks events=0 topic=lege
      activity name=svar role=answers events=0
      activity name=ål_inn role=answers events=0 topic=ål
      """
  })
}

test "aside is a role that takes no topic, survives a restart and is replaced by the next mark" {
  with_server(() => {
    expect send("system", "MARK notat aside").starts_with("ERR forbidden ")
    expect send("system", "EVENT 1 notat oslo 2026-01-05T09:00:00Z") == "OK new"
    for mark in ["notat aside", "brev asks lege", "brev aside", "typo aside", "typo work"] {
      expect send("staff", "MARK {mark}") == "OK"
    }

    expect send("staff", "MARK notat aside lege")
      == "ERR bad_topic only asks and answers take a topic"
    expect send("staff", "MARK notat ignored")
      == "ERR bad_role a role is work, opens, asks, answers, closes or aside"
    expect send("system", "EVENT 1 notat oslo 2026-01-06T09:00:00Z") == "OK new"

    power_loss()
    start([])
    expect visit("later", "ACTIVITIES") == """
      OK 2
      activity name=brev role=aside events=0
      activity name=notat role=aside events=2
      """
  })
}

test "whatever fails, a role and its topic change together, and for good once that's confirmed" {
  with_server(() => {
    expect send("staff", "MARK brev asks lege") == "OK"
    reply = simulate(() => send("staff", "MARK brev answers inntekt"))
    listed = visit("later", "ACTIVITIES")
    expect listed == "OK 1\nactivity name=brev role=answers events=0 topic=inntekt"
      or (listed == "OK 1\nactivity name=brev role=asks events=0 topic=lege" and reply != "OK")
  })
}
