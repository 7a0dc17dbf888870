// Splits a case's requests into rounds. A round is an unbroken time in which some request of one
// topic is out or in doubt, so a reminder doesn't restart it.
import ./requests { Exchange, asks_for, has_answer, has_closing, is_unsettled, would_settle }
import ./roles { Roles, Topic }
import ./timeline { Tick, Timeline }

pub type Outcome =
  | answered
  | closed
  | waiting
  | unclear  // One of its requests was in doubt, or an answer and a closing ended it together.

// `first` and `end` are the positions of the ticks that began it and ended it. If it's still going
// on, `end` is the number of ticks.
pub data Round { topic: Topic, first: Int, end: Int, outcome: Outcome }

// A round that's going on.
data Begun { first: Int, had_doubt: Bool = false }

pub fn of(timeline: Timeline, roles: Roles) -> List<Round> {
  var rounds = List<Round>(), going_on = Map<Topic, Begun>()
  for at, tick in timeline.ticks {
    exchange = requests.exchange_at(tick, roles)
    end_rounds(edit rounds, edit going_on, exchange, at)
    add_requests(edit going_on, exchange, at)
  }

  for topic, begun in going_on {
    outcome = outcome_of(begun.had_doubt, is_answered: false, is_closed: false)
    rounds.push(Round { topic, first: begun.first, end: timeline.ticks.size, outcome })
  }

  rounds
}

// A case may have hundreds of rounds going on, so this only visits those that the exchange settles.
fn end_rounds(
  edit rounds: List<Round>,
  edit going_on: Map<Topic, Begun>,
  exchange: Exchange,
  at: Int,
) {
  settled = if exchange.settles_all() { going_on.keys() } else { exchange.answered }
  for topic in settled {
    if exchange.asked.has(topic) { continue }  // That request is in doubt, so the round goes on.
    begun = going_on.swap_remove(topic) else continue
    outcome = outcome_of(begun.had_doubt, exchange.answers(topic), exchange.is_closing)
    rounds.push(Round { topic, first: begun.first, end: at, outcome })
  }
}

fn add_requests(edit going_on: Map<Topic, Begun>, exchange: Exchange, at: Int) {
  for topic in exchange.asked {
    edit begun = going_on.get_or_insert(topic, Begun { first: at })
    if exchange.settles(topic) { begun.had_doubt = true }
  }
}

table outcome_of(had_doubt: Bool, is_answered: Bool, is_closed: Bool) -> Outcome {
  true  | _     | _     => :unclear
  false | true  | true  => :unclear
  false | true  | false => :answered
  false | false | true  => :closed
  false | false | false => :waiting
}

// The time from its first request until it ended, or so far.
pub fn Round.length(self, timeline: Timeline, now: Moment) -> Duration {
  until = timeline.ticks.get(@end)?.at else timeline.open_until(now)
  until - timeline.ticks[@first].at
}
