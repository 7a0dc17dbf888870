// Which answers settle which requests.
import ./roles { Roles, Topic }
import ./timeline { Tick }

// What was asked, answered and closed at one timestamp.
pub data Exchange {
  asked: List<Topic> = [],
  answered: List<Topic> = [],  // Any answer also fits the requests that have no topic.
  answers_all: Bool = false,   // An answer had no topic, so it fits every request.
  is_closing: Bool = false,
}

pub fn exchange_at(tick: Tick, roles: Roles) -> Exchange {
  claim every topic: Topic { result.asked.has(topic) == asks_for(tick, roles, topic) }
  claim every topic: Topic { result.answers(topic) == has_answer(tick, roles, topic) }
  claim result.is_closing == has_closing(tick, roles)

  var exchange = Exchange {}
  for work in tick.work {
    match roles.of(work.activity) {
      :asks => exchange.asked.push(roles.topic_of(work.activity))
      :answers => match roles.topic_of(work.activity) {
        some(name) => exchange.answered.extend([some(name), none])
        none => exchange.answers_all = true
      }
      :closes => exchange.is_closing = true
      :work | :opens | :aside => {}
    }
  }

  exchange
}

pub fn Exchange.answers(self, topic: Topic) -> Bool { @answers_all or @answered.has(topic) }
pub fn Exchange.settles(self, topic: Topic) -> Bool { @is_closing or @answers(topic) }
pub fn Exchange.settles_all(self) -> Bool { @is_closing or @answers_all }

// The topics of a case's requests that haven't been settled.
pub data Outstanding {
  out: Set<Topic> = Set(),
  unsettled: Set<Topic> = Set(),  // out or in doubt
}

// A case may have hundreds of topics out, so this only visits those that the exchange names.
pub fn Outstanding.apply(edit self, exchange: Exchange) {
  claim every topic: Topic {
    @out.has(topic)
      == (((old @out).has(topic) or exchange.asked.has(topic)) and not exchange.settles(topic))
  }

  claim every topic: Topic {
    @unsettled.has(topic)
      == (exchange.asked.has(topic)
        or ((old @unsettled).has(topic) and not exchange.settles(topic)))
  }

  if exchange.settles_all() {
    @out.clear()
    @unsettled.clear()
  }

  for topic in exchange.answered {
    @out.swap_remove(topic)
    @unsettled.swap_remove(topic)
  }

  for topic in exchange.asked {
    @unsettled.add(topic)
    if not exchange.settles(topic) { @out.add(topic) }
  }
}

// What the applicant's time was spent on: one topic, or several that were out or in doubt.
pub type Holdup = alone(Topic) | shared

// Returns none unless a request is out.
pub fn Outstanding.holdup(self) -> Holdup? {
  proved require every topic in @out { @unsettled.has(topic) }
  claim (result is none) == @out.is_empty()
  claim every topic: Topic {
    (result == :alone(topic)) == (@out.has(topic) and every other in @unsettled { other == topic })
  }

  if @out.is_empty() { return none }
  if @unsettled.size == 1 { :alone(@unsettled.key_at(0)) } else { :shared }
}

pub spec fn Outstanding.is_after(self, ticks: [Tick], roles: Roles, latest: Int) -> Bool {
  every topic: Topic {
    @out.has(topic) == is_out(ticks, roles, topic, latest)
      and @unsettled.has(topic) == is_unsettled(ticks, roles, topic, latest)
  }
}

pub spec fn asks_for(tick: Tick, roles: Roles, topic: Topic) -> Bool {
  any work in tick.work {
    roles.of(work.activity) is :asks and roles.topic_of(work.activity) == topic
  }
}

// An answer fits a request unless both have topics, and those differ.
pub spec fn has_answer(tick: Tick, roles: Roles, topic: Topic) -> Bool {
  any work in tick.work {
    roles.of(work.activity) is :answers
      and (topic is none
        or roles.topic_of(work.activity) is none
        or roles.topic_of(work.activity) == topic)
  }
}

pub spec fn has_closing(tick: Tick, roles: Roles) -> Bool {
  any work in tick.work { roles.of(work.activity) is :closes }
}

pub spec fn would_settle(tick: Tick, roles: Roles, topic: Topic) -> Bool {
  has_closing(tick, roles) or has_answer(tick, roles, topic)
}

// The topic was asked for, and nothing from that timestamp through the tick `latest` would settle
// the request.
pub spec fn is_out(ticks: [Tick], roles: Roles, topic: Topic, latest: Int) -> Bool {
  any asked in 0..=latest {
    asks_for(ticks[asked], roles, topic)
      and every since in asked..=latest { not would_settle(ticks[since], roles, topic) }
  }
}

// The topic was asked for, and nothing strictly later, through the tick `latest`, has settled the
// request. So it's out or in doubt.
pub spec fn is_unsettled(ticks: [Tick], roles: Roles, topic: Topic, latest: Int) -> Bool {
  any asked in 0..=latest {
    asks_for(ticks[asked], roles, topic)
      and every later in asked + 1..=latest { not would_settle(ticks[later], roles, topic) }
  }
}
