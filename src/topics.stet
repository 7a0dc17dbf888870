// Adds up the rounds of all cases by topic. Only an answered round has an answer's time, which is
// kept apart from the ages of those that are still waiting.
import ./roles { Roles, Topic }
import ./rounds { Outcome }
import ./state { State }
import ./steps { Steps }
import ./walk

pub data Tally {
  cases: Int = 0,
  answered: List<Duration> = [],
  waiting: List<Duration> = [],
  closed: Int = 0,
  unclear: Int = 0,
}

// `asked` is the number of cases with any request.
pub data Tallies { asked: Int = 0, by_topic: Map<Topic, Tally> = Map() }

data TimedRound { topic: Topic, outcome: Outcome, length: Duration }

fn timed_rounds(steps: Steps, roles: Roles, now: Moment) -> List<TimedRound> {
  claim if steps is some(timeline) {
    found = rounds.of(timeline, roles)
    result.size == found.size and every i, round in result {
      round.topic == found[i].topic
        and round.outcome == found[i].outcome
        and round.length == found[i].length(timeline, now)
    }
  } else {
    result.is_empty()
  }

  timeline = steps else return []
  rounds.of(timeline, roles).map(round => {
    TimedRound { topic: round.topic, outcome: round.outcome, length: round.length(timeline, now) }
  })
}

pub fn measure(state: State, now: Moment) -> Tallies {
  spec cases = state.steps().map(steps => timed_rounds(steps, state.roles(), now))

  claim result.asked == cases.count(case => case.size > 0)

  // Each round is counted once, under its own topic and outcome, with its own time.
  claim every topic: Topic { tally_of(result.by_topic, topic).is_of(cases, topic) }

  roles = state.roles()
  var tallies = Tallies {}
  for done, case_steps in walk.over(state, roles) {
    invariant _rest.is_at(done, state)
    invariant tallies.asked == cases[..done].count(case => case.size > 0)
    invariant every topic: Topic {
      tally_of(tallies.by_topic, topic).is_of(cases[..done], topic)
    }

    case = timed_rounds(case_steps, roles, now)
    prove identical(cases[done], case)
    spec before = tallies.by_topic
    if not case.is_empty() { tallies.asked += 1 }
    add_case(edit tallies.by_topic, case)
    prove every topic: Topic {
      tally_of(tallies.by_topic, topic).is_of(cases[..done + 1], topic)
    } by {
      one_more_case(cases, done, topic, tally_of(before, topic), tally_of(tallies.by_topic, topic))
    }
  }

  tallies
}

fn add_case(edit by_topic: Map<Topic, Tally>, case: [TimedRound]) {
  claim every topic: Topic {
    tally_of(by_topic, topic).adds(case, topic, tally_of(old by_topic, topic))
  }

  var counted = Set<Topic>()
  for at, round in case {
    invariant every topic: Topic { counted.has(topic) == has_topic(case[..at], topic) }
    invariant every topic: Topic {
      tally_of(by_topic, topic).adds(case[..at], topic, tally_of(old by_topic, topic))
    }

    edit tally = by_topic.get_or_insert(round.topic, Tally {})
    if counted.add(round.topic) { tally.cases += 1 }
    match round.outcome {
      :answered => tally.answered.push(round.length)
      :waiting => tally.waiting.push(round.length)
      :closed => tally.closed += 1
      :unclear => tally.unclear += 1
    }
  }
}

spec fn tally_of(by_topic: Map<Topic, Tally>, topic: Topic) -> Tally {
  by_topic.get(topic) else Tally {}
}

spec fn Tally.is_of(self, cases: [List<TimedRound>], topic: Topic) -> Bool {
  @cases == cases.count(case => has_topic(case, topic))
    and @answered == cases.flat_map(case => lengths(case, topic, :answered))
    and @waiting == cases.flat_map(case => lengths(case, topic, :waiting))
    and @closed == cases.sum(case => lengths(case, topic, :closed).size)
    and @unclear == cases.sum(case => lengths(case, topic, :unclear).size)
}

spec fn Tally.adds(self, case: [TimedRound], topic: Topic, before: Tally) -> Bool {
  @cases == before.cases + Int(has_topic(case, topic))
    and @answered == before.answered + lengths(case, topic, :answered)
    and @waiting == before.waiting + lengths(case, topic, :waiting)
    and @closed == before.closed + lengths(case, topic, :closed).size
    and @unclear == before.unclear + lengths(case, topic, :unclear).size
}

spec fn has_topic(case: [TimedRound], topic: Topic) -> Bool {
  case.any(round => round.topic == topic)
}

spec fn lengths(case: [TimedRound], topic: Topic, outcome: Outcome) -> [Duration] {
  case.filter(round => round.topic == topic and round.outcome == outcome).map(round => round.length)
}

proof fn one_more_case(
  cases: [List<TimedRound>],
  done: Int,
  topic: Topic,
  before: Tally,
  after: Tally,
) {
  require 0 <= done < cases.size
  require before.is_of(cases[..done], topic), after.adds(cases[done], topic, before)

  claim after.is_of(cases[..done + 1], topic)
}
