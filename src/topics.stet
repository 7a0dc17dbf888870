// Adds up the rounds of all cases by topic. Only an answered round has an answer's time, which is
// kept apart from the ages of those that are still waiting.
import ./roles { Roles, Topic }
import ./rounds { Outcome }
import ./state { State }
import ./timeline { Timeline }

pub data Tally {
  cases: Int = 0,
  answered: List<Duration> = [],
  waiting: List<Duration> = [],
  closed: Int = 0,
  unclear: Int = 0,
}

// `asked` is the number of cases with any request.
pub data Tallies { asked: Int = 0, by_topic: Map<Topic, Tally> = Map() }

data TimedRound { topic: Topic, outcome: Outcome, length: Duration }

fn timed_rounds(timeline: Timeline, roles: Roles, now: Moment) -> List<TimedRound> {
  rounds.of(timeline, roles).map(round => {
    TimedRound { topic: round.topic, outcome: round.outcome, length: round.length(timeline, now) }
  })
}

pub fn measure(state: State, now: Moment) -> Tallies {
  roles = state.roles()
  var tallies = Tallies {}
  for row in state.cases.all() {
    case = timed_rounds(row.value(), roles, now)
    if not case.is_empty() { tallies.asked += 1 }
    add_case(edit tallies.by_topic, case)
  }

  tallies
}

fn add_case(edit by_topic: Map<Topic, Tally>, case: [TimedRound]) {
  var counted = Set<Topic>()
  for round in case {
    edit tally = by_topic.get_or_insert(round.topic, Tally {})
    if counted.add(round.topic) { tally.cases += 1 }
    match round.outcome {
      :answered => tally.answered.push(round.length)
      :waiting => tally.waiting.push(round.length)
      :closed => tally.closed += 1
      :unclear => tally.unclear += 1
    }
  }
}
