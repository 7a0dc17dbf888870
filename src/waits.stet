// Splits a case's time into waits, and says whose each one is.
part proofs/waits

import ./names { Name }
import ./requests { Holdup, Outstanding, is_out, is_unsettled }
import ./roles { Roles, Topic }
import ./status
import ./timeline { Tick, Timeline, Work }

pub type Party =
  | applicant  // They had been asked for something, and hadn't answered.
  | agency
  | unknown  // It depends on the order of events that have the same timestamp.
  | nobody   // The case was closed, though it was reopened later.

// The time from one tick to the next. An open case's last wait is still going on, and has no `to`.
// Only the applicant's waits have a holdup.
pub data Wait { from: read Tick, to: read Tick?, party: Party, holdup: Holdup?, length: Duration }

pub fn of(timeline: Timeline, roles: Roles, now: Moment) -> List<Wait> {
  spec end = if status.of(timeline, roles) is :open {
    max(now, timeline.last().at)
  } else {
    timeline.last().at
  }

  // The waits add up to the case's whole time, so none of it is lost or counted twice.
  claim result.sum(wait => wait.length.micros()) == end.micros() - timeline.first().at.micros()
  claim every wait in result { wait.length >= 0s }

  // REQUESTS counts just the finished waits that are the applicant's.
  claim every wait in result {
    (finished_holdup(wait) is not none) == (wait.party is :applicant and wait.to is not none)
  }

  claim every i in 0..result.size {
    result[i].from == timeline.ticks[i]
      and result[i].party == turns_of(timeline, roles)[i].party
      and result[i].holdup == turns_of(timeline, roles)[i].holdup
  }

  // There's one wait from each timestamp to the next, and only an open case has one that goes on.
  claim result.size == timeline.ticks.size - Int(status.of(timeline, roles) is not :open)
  claim every i, wait in result {
    if wait.to is some(next) {
      i + 1 < timeline.ticks.size
        and next == timeline.ticks[i + 1]
        and wait.length == next.at - wait.from.at
    } else {
      i + 1 == timeline.ticks.size and wait.length == end - wait.from.at
    }
  }

  ticks = timeline.ticks
  turns = turns_of(timeline, roles)
  var waits = List<Wait>()
  for i in 0..ticks.size - 1 {
    invariant waits.sum(wait => wait.length.micros()) == ticks[i].at.micros() - ticks[0].at.micros()

    length = ticks[i + 1].at - ticks[i].at
    Turn { party, holdup } = turns[i]
    waits.push(Wait { from: ticks[i], to: ticks[i + 1], party, holdup, length })
  }

  if status.of(timeline, roles) is :open {
    length = timeline.open_until(now) - timeline.last().at
    Turn { party, holdup } = turns[ticks.size - 1]
    waits.push(Wait { from: timeline.last(), to: none, party, holdup, length })
  }

  waits
}

// Returns the line of REQUESTS that the wait is counted in, if any.
pub fn finished_holdup(wait: Wait) -> Holdup? {
  if wait.to is none { none } else { wait.holdup }
}

data Turn { party: Party, holdup: Holdup? }

// Returns who has the next move after each tick.
fn turns_of(timeline: Timeline, roles: Roles) -> List<Turn> {
  claim result.size == timeline.ticks.size
  claim every i in 0..result.size { result[i].is_after(timeline.ticks, roles, i) }

  var turns = List<Turn>(), outstanding = Outstanding {}
  for at, tick in timeline.ticks {
    invariant turns.size == at
    invariant outstanding.is_after(timeline.ticks, roles, at - 1)

    exchange = requests.exchange_at(tick, roles)
    outstanding.apply(exchange)
    prove outstanding.is_after(timeline.ticks, roles, at)

    turn = if exchange.is_closing {
      Turn { party: party_at_closing(tick, roles), holdup: none }
    } else {
      Turn { party: party_with(outstanding), holdup: outstanding.holdup() }
    }

    prove turn.is_after(timeline.ticks, roles, at) by {
      if exchange.is_closing {
        // A closing settles every request, so the turn goes by this tick alone.
        turn_at_closing(timeline, roles, at, turn)
      } else {
        turn_while_open(timeline, roles, at, outstanding, turn)
      }
    }

    turns.push(turn)
  }

  turns
}

spec fn Turn.is_after(self, ticks: [Tick], roles: Roles, i: Int) -> Bool {
  // The time is the applicant's while any request is out.
  (@party is :applicant) == (any topic: Topic { is_out(ticks, roles, topic, i) })
    // The agency is blamed for all of the time, and only the time, in which the case was surely
    // open and no request can still have been with the applicant.
    and (@party is :agency)
      == ((every topic: Topic { not is_unsettled(ticks, roles, topic, i) })
        and ticks[i].work.all(work => roles.of(work.activity) is not :closes))
    // Time is nobody's only while the case is closed.
    and (@party is :nobody) == ticks[i].work.all(work => roles.of(work.activity) is :closes)
    and (@holdup is not none) == (@party is :applicant)
    and every topic: Topic {
      (@holdup == :alone(topic)) == is_alone(ticks, roles, topic, i)
    }
}

// The topic is out, and no other is out or in doubt.
spec fn is_alone(ticks: [Tick], roles: Roles, topic: Topic, i: Int) -> Bool {
  is_out(ticks, roles, topic, i)
    and every other: Topic { other == topic or not is_unsettled(ticks, roles, other, i) }
}

fn party_at_closing(tick: Tick, roles: Roles) -> Party {
  if roles.all_have(tick, :closes) { :nobody } else { :unknown }
}

fn party_with(outstanding: Outstanding) -> Party {
  if not outstanding.out.is_empty() { return :applicant }
  if outstanding.unsettled.is_empty() { :agency } else { :unknown }
}

// However many answers come about other topics, the time stays the applicant's.
pub proof fn other_answers_settle_nothing(
  timeline: Timeline,
  roles: Roles,
  request: Work,
  asked: Int,
  i: Int,
) {
  require 0 <= asked <= i < timeline.ticks.size and timeline.ticks[asked].work.has(request)
  require roles.of(request.activity) is :asks and roles.topic_of(request.activity) is not none
  require every since in asked..=i {
    every work in timeline.ticks[since].work {
      match roles.of(work.activity) {
        :answers =>
          roles.topic_of(work.activity) is some(other) and roles.topic_of(request.activity) != other
        :closes => false
        else => true
      }
    }
  }

  claim turns_of(timeline, roles)[i].party is :applicant

  prove is_out(timeline.ticks, roles, roles.topic_of(request.activity), i)
}

// While no activity has a topic, any answer settles every earlier request.
pub proof fn topics_are_optional(timeline: Timeline, roles: Roles, i: Int) {
  require 0 <= i < timeline.ticks.size
  require every name: Name { roles.topic_of(name) is none }

  spec party = turns_of(timeline, roles)[i].party

  claim (party is :applicant) == is_unanswered(timeline.ticks, roles, i)
  claim (party is :agency)
    == (is_all_settled(timeline.ticks, roles, i)
      and timeline.ticks[i].work.all(work => roles.of(work.activity) is not :closes))

  prove every topic: Topic {
    if is_out(timeline.ticks, roles, topic, i) { topic is none }
  }

  prove every tick in timeline.ticks {
    requests.asks_for(tick, roles, none) == tick.work.any(work => roles.of(work.activity) is :asks)
  }

  prove every tick in timeline.ticks {
    requests.would_settle(tick, roles, none)
      == tick.work.any(work => roles.of(work.activity) is :answers | :closes)
  }

  prove is_out(timeline.ticks, roles, none, i) == is_unanswered(timeline.ticks, roles, i)
  prove is_unsettled(timeline.ticks, roles, none, i) != is_all_settled(timeline.ticks, roles, i)
}

// The applicant was asked for something, and from that timestamp through the tick `latest` there's
// been no answer and no closing.
spec fn is_unanswered(ticks: [Tick], roles: Roles, latest: Int) -> Bool {
  any asked in 0..=latest {
    ticks[asked].work.any(work => roles.of(work.activity) is :asks)
      and every since in asked..=latest {
        every work in ticks[since].work { roles.of(work.activity) is not :answers | :closes }
      }
  }
}

// Every request through the tick `latest` has been followed, strictly later, by an answer or a
// closing.
spec fn is_all_settled(ticks: [Tick], roles: Roles, latest: Int) -> Bool {
  every asked in 0..=latest {
    if ticks[asked].work.any(work => roles.of(work.activity) is :asks) {
      any later in asked + 1..=latest {
        ticks[later].work.any(work => roles.of(work.activity) is :answers | :closes)
      }
    }
  }
}
