// Whether a case is finished.
import ./roles { Roles }
import ./steps
import ./timeline { Event, Timeline }

pub type Status =
  | completed  // It was opened, and the last thing that happened closed it.
  | open       // Nothing closed it, or something has happened since.
  | unclear    // It was closed at the same timestamp as other work, which may have come after.
  | partial    // It's closed, but its opening is missing, so it would look quicker than it was.

pub fn of(timeline: Timeline, roles: Roles) -> Status {
  spec first = timeline.ticks[0]
  spec last = timeline.ticks[timeline.ticks.size - 1]
  spec was_opened = any work in first.work { roles.of(work.activity) is :opens }
  spec is_closed = every work in last.work { roles.of(work.activity) is :closes }

  claim (result is :completed) == (was_opened and is_closed)
  claim (result is :partial) == (not was_opened and is_closed)
  claim (result is :open) == every work in last.work { roles.of(work.activity) is not :closes }

  if not roles.any_has(timeline.last(), :closes) { return :open }
  if not roles.all_have(timeline.last(), :closes) { return :unclear }
  if roles.any_has(timeline.first(), :opens) { :completed } else { :partial }
}

// Leaving out late answers hides no other work. If any of it comes after every closing, the case is
// open, and all that isn't set aside is a step.
pub proof fn other_steps_reopen(case: Timeline, roles: Roles, step: Event) {
  require case.has(step), roles.of(step.work.activity) is not :answers | :aside
  require every event: Event {
    if case.has(event) and roles.of(event.work.activity) is :closes { event.at < step.at }
  }

  claim steps.of(case, roles) is some(kept) and of(kept, roles) is :open and every event: Event {
    kept.has(event) == (case.has(event) and roles.of(event.work.activity) is not :aside)
  }

  if steps.of(case, roles) is some(kept) {
    prove every work in kept.last().work { kept.has(Event { at: kept.last().at, work }) }
  }
}

// A case isn't called completed while anything in it may have happened after its closing.
pub proof fn nothing_is_left_after_completion(timeline: Timeline, roles: Roles, event: Event) {
  require timeline.has(event), roles.of(event.work.activity) is not :closes

  claim if of(timeline, roles) is :completed {
    any closing in timeline.last().work {
      roles.of(closing.activity) is :closes and event.at < timeline.last().at
    }
  }
}
