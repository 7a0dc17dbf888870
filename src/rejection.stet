// Why a request was refused. The client gets "ERR", the case's name and its explanation.
pub table Rejection | explanation: Str {
  sign_in           | "begin with AUTH system TOKEN or AUTH staff TOKEN"
  bad_token         | "the token isn't valid"
  busy              | "try again later"
  unknown           | "there's no such command"
  cut_off           | "the last line has no line ending"
  arguments         | "the command has the wrong number of arguments"
  bad_name          | "a name is up to 100 bytes of letters, digits and _ - . / :"
  bad_time          | "a time is written like 2026-03-01T09:30:00+01:00"
  bad_role          | "a role is work, opens, asks, answers, closes or aside"
  bad_topic         | "only asks and answers take a topic"
  bad_limit         | "a limit is a whole number, of 0 or more"
  bad_percent       | "a percentage is from 0 to 100, with up to two decimals"
  forbidden         | "only staff may do that"
  future            | "the time is over five minutes ahead of the server's clock"
  too_old           | "the time is before 1971"
  no_such_case      | "no event has that case number"
  case_full         | "the case has too many events, in all or at that timestamp"
  many_activities   | "there are too many different activities"
  full              | "the server has no room for this"
  down              | "the change may not have been saved, so send it again"
}

pub fn Rejection.reply(self) -> Text { "ERR {@name} {@explanation}" }
