// What follows from the rule for which events are steps.
part of steps

// Two cases that differ only in events that are set aside have the same steps.
pub proof fn aside_events_change_nothing(a: Timeline, b: Timeline, roles: Roles) {
  require every event: Event {
    roles.of(event.work.activity) is :aside or a.has(event) == b.has(event)
  }

  claim of(a, roles) == of(b, roles)

  same_steps(of(a, roles), of(b, roles))
}

// Whatever answers a case gets after its closing, it has the same steps.
pub proof fn late_answers_change_nothing(case: Timeline, later: Timeline, roles: Roles) {
  require of(case, roles) is some(steps)
    and roles.all_have(steps.last(), :closes)
    and every event: Event {
      case.has(event) == later.has(event)
        or (roles.of(event.work.activity) is :answers and event.at > steps.last().at)
    }

  claim of(later, roles) == of(case, roles)

  if of(case, roles) is some(steps) {
    closing = first_event(steps.last())
    prove steps.has(closing) and is_step(case, roles, closing)
    prove is_final_closing(case, roles, closing)
  }

  same_steps(of(later, roles), of(case, roles))
}

// While nothing is set aside, a case that has no late answer is all steps.
pub proof fn nothing_else_is_left_out(case: Timeline, roles: Roles) {
  require every name: Name { roles.of(name) is not :aside }
  require every event: Event { not (case.has(event) and is_late(case, roles, event)) }

  claim of(case, roles) == case

  same_steps(of(case, roles), case)
}

proof fn same_steps(a: Steps, b: Steps) {
  require every event: Event { has_step(a, event) == has_step(b, event) }

  claim a == b

  if a is some(x) { prove has_step(a, first_event(x.ticks[0])) }
  if b is some(y) { prove has_step(b, first_event(y.ticks[0])) }
  if a is some(x) and b is some(y) { timeline.arrival_order_is_lost(x, y) }
}

spec fn first_event(tick: Tick) -> Event { Event { at: tick.at, work: tick.work[0] } }
