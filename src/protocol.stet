// Parses a line into a request. README.md lists the commands.
import time
import ./folding { Percent }
import ./names { Name }
import ./rejection { Rejection }
import ./roles { Role, Topic }
import ./timeline { Event, Work }

const default_limit = 10
const default_threshold: Percent = 2

pub data CaseEvent { case: Name, event: Event }

pub type Request = event(CaseEvent) | command(Command) | query(Query) | invalid(Rejection)
pub type Command = mark(activity: Name, role: Role, topic: Topic) | forget(case: Name)

pub type Query =
  | activities
  | case(Name)
  | variations(limit: Size)
  | workflow(threshold: Percent)
  | durations
  | delays(limit: Size)
  | handoffs(limit: Size)
  | requests

pub fn parse(line: [u8]) -> Request {
  parse_words(line.utf8_lossy().words().list()) catch reason { :invalid(reason) }
}

fn parse_words(words: [Str]) -> Request {
  match words {
    ["EVENT", case, activity, office, at] => {
      work = Work { activity: parse_name(activity), office: parse_name(office) }
      :event(CaseEvent { case: parse_name(case), event: Event { at: parse_time(at), work } })
    }
    ["MARK", activity, role] => :command(:mark(parse_name(activity), parse_role(role), none))
    ["MARK", activity, role, topic] => :command(parse_mark_with_topic(activity, role, topic))
    ["FORGET", case] => :command(:forget(parse_name(case)))
    ["ACTIVITIES"] => :query(:activities)
    ["CASE", case] => :query(:case(parse_name(case)))
    ["VARIATIONS"] => :query(:variations(default_limit))
    ["VARIATIONS", limit] => :query(:variations(parse_limit(limit)))
    ["WORKFLOW"] => :query(:workflow(default_threshold))
    ["WORKFLOW", threshold] => :query(:workflow(parse_percent(threshold)))
    ["DURATIONS"] => :query(:durations)
    ["DELAYS"] => :query(:delays(default_limit))
    ["DELAYS", limit] => :query(:delays(parse_limit(limit)))
    ["HANDOFFS"] => :query(:handoffs(default_limit))
    ["HANDOFFS", limit] => :query(:handoffs(parse_limit(limit)))
    ["REQUESTS"] => :query(:requests)
    [word, ..] if is_command(word) => fail Rejection.arguments
    else => fail Rejection.unknown
  }
}

fn is_command(word: Str) -> Bool {
  word is "EVENT" | "MARK" | "FORGET" | "ACTIVITIES" | "CASE" | "VARIATIONS" | "WORKFLOW"
    | "DURATIONS" | "DELAYS" | "HANDOFFS" | "REQUESTS"
}

fn parse_mark_with_topic(activity: Str, role_word: Str, topic_word: Str) -> Command {
  (name, role, topic) = (parse_name(activity), parse_role(role_word), parse_name(topic_word))
  if role is not :asks | :answers { fail Rejection.bad_topic }
  :mark(name, role, topic)
}

fn parse_name(word: Str) -> Name { names.parse(word) else fail Rejection.bad_name }
fn parse_role(word: Str) -> Role { Role.from_name(word) else fail Rejection.bad_role }

// time.parse reads a leap second as the second after it, which would put its events after later
// ones. So all of it is read as the last microsecond before it.
fn parse_time(word: Str) -> Moment {
  at = time.parse(word) else fail Rejection.bad_time
  is_leap_second = word.bytes["2016-12-31T23:59:".size..].starts_with("60")
  if is_leap_second { at - 1us * (at.micros().floor_mod(1_000_000) + 1) } else { at }
}

fn parse_percent(word: Str) -> Percent {
  folding.read_percent(word) else fail Rejection.bad_percent
}

fn parse_limit(word: Str) -> Size {
  number = word.parse_digits(10) else fail Rejection.bad_limit
  Size.of(number) else fail Rejection.bad_limit
}
