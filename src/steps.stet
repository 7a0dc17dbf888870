// Which of a case's events are steps: those that are neither set aside nor late answers. The
// reports go by these alone.
part proofs/steps

import ./names { Name }
import ./roles { Role, Roles }
import ./timeline { Event, Tick, Timeline }

// All the steps of one case. It's none if the case has no steps.
pub type Steps = Timeline?

pub fn of(take case: Timeline, roles: Roles) -> Steps {
  // Each event is a step unless it's set aside or is a late answer, and no step is made up.
  claim every event: Event { has_step(result, event) == is_step(old case, roles, event) }

  var steps = try case.only(work => roles.of(work.activity) is not :aside)

  // What's set aside has no say in which closing is final, so the search can do without it.
  prove every closing: Event {
    is_final_closing(old case, roles, closing) == is_final_closing(steps, roles, closing)
  }

  if find_final_closing(steps, roles) is some(index) {
    prove is_final_closing(steps, roles, first_event(steps.ticks[index]))
    steps.end_at(index)
  }

  steps
}

// Finds the tick at which everything closes the case, if nothing but answers has come since.
fn find_final_closing(timeline: Timeline, roles: Roles) -> Int? {
  proved require every event: Event {
    timeline.has(event) == has_unless_aside(timeline, roles, event)
  }

  claim if result is some(index) { 0 <= index < timeline.ticks.size }
  claim every closing: Event {
    is_final_closing(timeline, roles, closing)
      == (result is some(index)
        and timeline.has(closing)
        and closing.at == timeline.ticks[index].at)
  }

  prove every tick in timeline.ticks {
    every work in tick.work {
      has_unless_aside(timeline, roles, Event { at: tick.at, work })
    }
  }

  index = try timeline.ticks.find_last_where(tick => not roles.all_have(tick, :answers))
  prove every j, tick in timeline.ticks {
    (j < index) == (tick.at < timeline.ticks[index].at)
      and (j > index) == (tick.at > timeline.ticks[index].at)
  }

  prove every event: Event {
    if timeline.has(event) and event.at > timeline.ticks[index].at {
      roles.of(event.work.activity) is :answers
    }
  }

  if roles.all_have(timeline.ticks[index], :closes) { index } else { none }
}

spec fn has_step(steps: Steps, event: Event) -> Bool {
  steps is some(timeline) and timeline.has(event)
}

spec fn is_step(case: Timeline, roles: Roles, event: Event) -> Bool {
  has_unless_aside(case, roles, event) and not is_late(case, roles, event)
}

// The case has the event, and its activity isn't set aside.
spec fn has_unless_aside(case: Timeline, roles: Roles, event: Event) -> Bool {
  case.has(event) and roles.of(event.work.activity) is not :aside
}

spec fn is_late(case: Timeline, roles: Roles, event: Event) -> Bool {
  any closing: Event {
    is_final_closing(case, roles, closing) and closing.at < event.at
  }
}

// Apart from what's set aside, all that shares its timestamp closes the case, and all that's later
// is an answer.
spec fn is_final_closing(case: Timeline, roles: Roles, closing: Event) -> Bool {
  has_unless_aside(case, roles, closing) and every other: Event {
    if has_unless_aside(case, roles, other) and other.at >= closing.at {
      roles.of(other.work.activity)
        == if other.at == closing.at { Role.closes } else { Role.answers }
    }
  }
}
