// Splits a case's requests into rounds. A round is an unbroken time in which some request of one
// topic is out or in doubt, so a reminder doesn't restart it.
part proofs/rounds

import ./requests { Exchange, asks_for, has_answer, has_closing, is_unsettled, would_settle }
import ./roles { Roles, Topic }
import ./timeline { Tick, Timeline }

pub type Outcome =
  | answered
  | closed
  | waiting
  | unclear  // One of its requests was in doubt, or an answer and a closing ended it together.

// `first` and `end` are the positions of the ticks that began it and ended it. If it's still going
// on, `end` is the number of ticks.
pub data Round { topic: Topic, first: Int, end: Int, outcome: Outcome }

// A round that's going on.
data Begun { first: Int, had_doubt: Bool = false }

pub fn of(timeline: Timeline, roles: Roles) -> List<Round> {
  spec ticks = timeline.ticks

  claim every round in result { round.is_of(ticks, roles) }

  // Each round is listed once.
  claim every topic: Topic {
    every i in 0..ticks.size {
      begun_at(result, topic, i) == Int(begins_at(ticks, roles, topic, i))
    }
  }

  var rounds = List<Round>(), going_on = Map<Topic, Begun>()
  for at, tick in timeline.ticks {
    invariant every round in rounds { round.is_of(ticks, roles) }
    invariant are_going_on(going_on, ticks, roles, at)

    // A round moves from `going_on` to `rounds` when it ends, so it's always in just one of them.
    invariant are_all_found(rounds, going_on, ticks, roles, at)

    exchange = requests.exchange_at(tick, roles)
    spec before = going_on
    ended = end_rounds(edit going_on, exchange, at)
    spec left = going_on
    add_requests(edit going_on, exchange, at)
    proof none_is_missed(ticks, roles, at, exchange, before, left, going_on, rounds, ended)
    rounds += ended
  }

  rounds + unfinished(going_on, timeline.ticks.size)
}

// A case may have hundreds of rounds going on, so this only visits those that the exchange settles.
fn end_rounds(edit going_on: Map<Topic, Begun>, exchange: Exchange, at: Int) -> List<Round> {
  claim are_left(going_on, old going_on, exchange)
  claim every round in result { round.is_ended_by(exchange, old going_on, at) }
  claim are_moved(result, going_on, old going_on)

  settled = if exchange.settles_all() { going_on.keys() } else { exchange.answered }
  var ended = List<Round>()
  for done, topic in settled {
    invariant every other: Topic {
      going_on.get(other)
        == if settled[..done].has(other) and not exchange.asked.has(other) {
          none
        } else {
          (old going_on).get(other)
        }
    }

    invariant are_moved(ended, going_on, old going_on)

    if exchange.asked.has(topic) { continue }  // That request is in doubt, so the round goes on.
    begun = going_on.swap_remove(topic) else continue
    outcome = outcome_of(begun.had_doubt, exchange.answers(topic), exchange.is_closing)
    ended.push(Round { topic, first: begun.first, end: at, outcome })
  }

  ended
}

fn add_requests(edit going_on: Map<Topic, Begun>, exchange: Exchange, at: Int) {
  claim are_added(going_on, old going_on, exchange, at)

  for done, topic in exchange.asked {
    invariant every other: Topic {
      going_on.get(other) == after_request(
        (old going_on).get(other),
        exchange.asked[..done].has(other),
        exchange.settles(other),
        at,
      )
    }

    edit begun = going_on.get_or_insert(topic, Begun { first: at })
    if exchange.settles(topic) { begun.had_doubt = true }
  }
}

fn unfinished(going_on: Map<Topic, Begun>, end: Int) -> List<Round> {
  claim every round in result { round.is_unfinished(going_on, end) }
  claim every topic: Topic {
    every i: Int {
      begun_at(result, topic, i) == Int(going_on.get(topic)?.first == i)
    }
  }

  var rounds = List<Round>()
  for topic, begun in going_on {
    invariant every other: Topic {
      every i: Int {
        begun_at(rounds, other, i) == Int(going_on.get(other)?.first == i and not _rest.has(other))
      }
    }

    outcome = outcome_of(begun.had_doubt, is_answered: false, is_closed: false)
    rounds.push(Round { topic, first: begun.first, end, outcome })
  }

  rounds
}

table outcome_of(had_doubt: Bool, is_answered: Bool, is_closed: Bool) -> Outcome {
  true  | _     | _     => :unclear
  false | true  | true  => :unclear
  false | true  | false => :answered
  false | false | true  => :closed
  false | false | false => :waiting
}

// The time from its first request until it ended, or so far.
pub fn Round.length(self, timeline: Timeline, now: Moment) -> Duration {
  claim if 0 <= @end < timeline.ticks.size {
    result == timeline.ticks[@end].at - timeline.ticks[@first].at
  }

  claim if @end == timeline.ticks.size {
    result == max(now, timeline.last().at) - timeline.ticks[@first].at
  }

  until = timeline.ticks.get(@end)?.at else timeline.open_until(now)
  until - timeline.ticks[@first].at
}

// A case has a round of a topic exactly when it has a request for it.
pub proof fn each_request_has_a_round(timeline: Timeline, roles: Roles, topic: Topic) {
  spec ticks = timeline.ticks
  spec rounds = of(timeline, roles)

  claim rounds.any(round => round.topic == topic) == ticks.any(tick => asks_for(tick, roles, topic))

  if ticks.find_where(tick => asks_for(tick, roles, topic)) is some(first) {
    prove begins_at(ticks, roles, topic, first)
  }
}

// Nothing counts as an answer's time unless the applicant surely had the request throughout, and an
// answer that fits it came strictly later and before any closing.
pub proof fn only_true_answers_are_timed(timeline: Timeline, roles: Roles, round: Round) {
  require of(timeline, roles).has(round) and round.outcome is :answered

  spec ticks = timeline.ticks

  claim 0 <= round.first < round.end < ticks.size
  claim asks_for(ticks[round.first], roles, round.topic)
    and has_answer(ticks[round.end], roles, round.topic)
  claim every i in round.first..round.end { not would_settle(ticks[i], roles, round.topic) }
  claim not has_closing(ticks[round.end], roles)

  prove round.is_of(ticks, roles)
}

// It's the whole of an unbroken time in which the topic is out or in doubt, and has the right
// outcome.
spec fn Round.is_of(self, ticks: [Tick], roles: Roles) -> Bool {
  if not 0 <= @first < @end <= ticks.size { return false }
  is_answered = @end < ticks.size and has_answer(ticks[@end], roles, @topic)
  is_closed = @end < ticks.size and has_closing(ticks[@end], roles)
  is_unclear = has_doubt(ticks, roles, @topic, @first, @end) or (is_answered and is_closed)
  is_unbroken(ticks, roles, @topic, @first, @end)
    and (@end == ticks.size or not is_unsettled(ticks, roles, @topic, @end))
    and match @outcome {
      :unclear => is_unclear
      :answered => not is_unclear and is_answered
      :closed => not is_unclear and is_closed
      :waiting => not is_unclear and @end == ticks.size
    }
}

spec fn begins_at(ticks: [Tick], roles: Roles, topic: Topic, i: Int) -> Bool {
  is_unsettled(ticks, roles, topic, i) and not is_unsettled(ticks, roles, topic, i - 1)
}

spec fn is_unbroken(ticks: [Tick], roles: Roles, topic: Topic, first: Int, end: Int) -> Bool {
  begins_at(ticks, roles, topic, first)
    and every i in first..end { is_unsettled(ticks, roles, topic, i) }
}

spec fn has_doubt(ticks: [Tick], roles: Roles, topic: Topic, first: Int, end: Int) -> Bool {
  any i in first..end {
    asks_for(ticks[i], roles, topic) and would_settle(ticks[i], roles, topic)
  }
}

spec fn begun_at(rounds: [Round], topic: Topic, i: Int) -> Int {
  rounds.count(round => round.topic == topic and round.first == i)
}
