// Why one pass over the ticks finds each round.
part of rounds

// What's known of a round before the tick `at`.
spec fn is_going_on(begun: Begun?, ticks: [Tick], roles: Roles, topic: Topic, at: Int) -> Bool {
  some(Begun { first, had_doubt }) = begun else return not is_unsettled(ticks, roles, topic, at - 1)
  0 <= first < at
    and is_unsettled(ticks, roles, topic, at - 1)
    and is_unbroken(ticks, roles, topic, first, at)
    and had_doubt == has_doubt(ticks, roles, topic, first, at)
}

spec fn are_going_on(going_on: Map<Topic, Begun>, ticks: [Tick], roles: Roles, at: Int) -> Bool {
  opaque
  every topic: Topic { is_going_on(going_on.get(topic), ticks, roles, topic, at) }
}

// Each round that began before the tick `at` has ended or is going on.
spec fn are_all_found(
  ended: [Round],
  going_on: Map<Topic, Begun>,
  ticks: [Tick],
  roles: Roles,
  at: Int,
) -> Bool {
  opaque
  every topic: Topic {
    every i in 0..ticks.size {
      begun_at(ended, topic, i) + Int(going_on.get(topic)?.first == i)
        == Int(i < at and begins_at(ticks, roles, topic, i))
    }
  }
}

spec fn ends(exchange: Exchange, topic: Topic) -> Bool {
  exchange.settles(topic) and not exchange.asked.has(topic)
}

spec fn are_left(left: Map<Topic, Begun>, before: Map<Topic, Begun>, exchange: Exchange) -> Bool {
  every topic: Topic {
    left.get(topic) == if ends(exchange, topic) { none } else { before.get(topic) }
  }
}

spec fn are_moved(ended: [Round], left: Map<Topic, Begun>, before: Map<Topic, Begun>) -> Bool {
  every topic: Topic {
    every i: Int {
      begun_at(ended, topic, i) + Int(left.get(topic)?.first == i)
        == Int(before.get(topic)?.first == i)
    }
  }
}

spec fn Round.is_ended_by(self, exchange: Exchange, before: Map<Topic, Begun>, at: Int) -> Bool {
  ends(exchange, @topic)
    and before.get(@topic) is some(begun)
    and (@first, @end) == (begun.first, at)
    and @outcome == outcome_of(begun.had_doubt, exchange.answers(@topic), exchange.is_closing)
}

spec fn Round.is_unfinished(self, going_on: Map<Topic, Begun>, end: Int) -> Bool {
  going_on.get(@topic) is some(begun)
    and (@first, @end) == (begun.first, end)
    and @outcome == outcome_of(begun.had_doubt, false, false)
}

spec fn after_request(before: Begun?, is_asked: Bool, is_settled: Bool, at: Int) -> Begun? {
  if not is_asked { return before }
  begun = before else Begun { first: at }
  Begun { first: begun.first, had_doubt: begun.had_doubt or is_settled }
}

spec fn are_added(
  after: Map<Topic, Begun>,
  left: Map<Topic, Begun>,
  exchange: Exchange,
  at: Int,
) -> Bool {
  every topic: Topic {
    after.get(topic)
      == after_request(left.get(topic), exchange.asked.has(topic), exchange.settles(topic), at)
  }
}

proof fn none_is_missed(
  ticks: [Tick],
  roles: Roles,
  at: Int,
  exchange: Exchange,
  before: Map<Topic, Begun>,
  left: Map<Topic, Begun>,
  after: Map<Topic, Begun>,
  earlier: [Round],
  ended: [Round],
) {
  require 0 <= at < ticks.size and exchange == requests.exchange_at(ticks[at], roles)
  require are_going_on(before, ticks, roles, at), are_all_found(earlier, before, ticks, roles, at)
  require are_left(left, before, exchange),
    are_moved(ended, left, before),
    are_added(after, left, exchange, at)

  claim are_all_found(earlier + ended, after, ticks, roles, at + 1)
}
