// What each activity means for a case. Events don't say, so staff mark the activities.
import ./names { Name }
import ./timeline { Event, Tick, Timeline }

pub type Role =
  | work  // An ordinary step, which is what an activity is until it's marked.
  | opens  // A case begins with this.
  | asks  // The agency asks the applicant for something.
  | answers  // The applicant answers, or the agency stops waiting for that.
  | closes  // A case ends with this.
  | aside  // This isn't a step. Like a note or a call, it comes at any point and moves no case on.

// What a request asks for, or an answer supplies. It's none if staff haven't said.
pub type Topic = Name?

// A case without its late answers and the events that are set aside. It's none if the case has no
// others.
pub type Steps = Timeline?

pub data Roles { marked: Map<Name, Role> = Map(), topics: Map<Name, Name> = Map() }

pub fn Roles.of(self, activity: Name) -> Role { @marked.get(activity) else :work }
pub fn Roles.topic_of(self, activity: Name) -> Topic { @topics.get(activity) }

pub fn Roles.is_used(self, role: Role) -> Bool {
  claim role is :work or result == any name: Name { @of(name) == role }

  @marked.any((_, marked) => marked == role)
}

// Each topic that's marked, in alphabetical order, after none if any activity asks without one.
pub fn Roles.all_topics(self) -> List<Topic> {
  // No request's topic is left out.
  claim every activity: Name {
    if @of(activity) is :asks { result.has(@topic_of(activity)) }
  }

  named = Set.of(@topics.values()).keys().sorted().map(name => some(name))
  has_unnamed = @marked.any((activity, role) => role is :asks and not @topics.has(activity))
  if has_unnamed { [none] + named } else { named }
}

pub fn Roles.steps_in(self, take timeline: Timeline) -> Steps {
  // Each event is a step unless it's set aside or is a late answer, and no step is made up.
  claim every event: Event { has_step(result, event) == @is_step_in(old timeline, event) }

  var steps = try timeline.only(work => @of(work.activity) is not :aside)
  prove every closing: Event {
    @is_final_closing_in(old timeline, closing) == @is_final_closing_in(steps, closing)
  }

  if @find_final_closing(steps) is some(index) {
    prove @is_final_closing_in(steps, first_event(steps.ticks[index]))
    steps.end_at(index)
  }

  steps
}

// Finds the tick at which everything closes the case, if nothing but answers has come since.
fn Roles.find_final_closing(self, timeline: Timeline) -> Int? {
  proved require every event: Event { timeline.has(event) == @counts_in(timeline, event) }

  claim if result is some(index) { 0 <= index < timeline.ticks.size }
  claim every closing: Event {
    @is_final_closing_in(timeline, closing)
      == (result is some(index)
        and timeline.has(closing)
        and closing.at == timeline.ticks[index].at)
  }

  prove every tick in timeline.ticks {
    every work in tick.work { @counts_in(timeline, Event { at: tick.at, work }) }
  }

  index = try timeline.ticks.find_last_where(tick => not @all_have(tick, :answers))
  prove every j, tick in timeline.ticks {
    (j < index) == (tick.at < timeline.ticks[index].at)
      and (j > index) == (tick.at > timeline.ticks[index].at)
  }

  prove every event: Event {
    if timeline.has(event) and event.at > timeline.ticks[index].at {
      @of(event.work.activity) is :answers
    }
  }

  if @all_have(timeline.ticks[index], :closes) { index } else { none }
}

spec fn first_event(tick: Tick) -> Event { Event { at: tick.at, work: tick.work[0] } }

spec fn has_step(steps: Steps, event: Event) -> Bool {
  steps is some(timeline) and timeline.has(event)
}

spec fn Roles.is_step_in(self, case: Timeline, event: Event) -> Bool {
  @counts_in(case, event) and not @is_late_in(case, event)
}

spec fn Roles.counts_in(self, case: Timeline, event: Event) -> Bool {
  case.has(event) and @of(event.work.activity) is not :aside
}

spec fn Roles.is_late_in(self, case: Timeline, event: Event) -> Bool {
  any closing: Event {
    @is_final_closing_in(case, closing) and closing.at < event.at
  }
}

// Notes apart, all that shares its timestamp closes the case, and all that's later is an answer.
spec fn Roles.is_final_closing_in(self, case: Timeline, closing: Event) -> Bool {
  @counts_in(case, closing) and every other: Event {
    if @counts_in(case, other) and other.at >= closing.at {
      @of(other.work.activity) == if other.at == closing.at { Role.closes } else { Role.answers }
    }
  }
}

// Whatever notes a case gets, at any time and any office, the reports are given the same steps.
pub proof fn notes_change_nothing(a: Timeline, b: Timeline, roles: Roles) {
  require every event: Event {
    roles.of(event.work.activity) is :aside or a.has(event) == b.has(event)
  }

  claim roles.steps_in(a) == roles.steps_in(b)

  same_steps(roles.steps_in(a), roles.steps_in(b))
}

// While nothing is set aside, the reports are given the whole of a case that has no late answer.
pub proof fn aside_is_optional(case: Timeline, roles: Roles) {
  require every name: Name { roles.of(name) is not :aside }
  require every event: Event { not (case.has(event) and roles.is_late_in(case, event)) }

  claim roles.steps_in(case) == case

  same_steps(roles.steps_in(case), case)
}

// Whatever answers a case gets after its closing, the reports are given the same steps.
pub proof fn late_answers_change_nothing(case: Timeline, later: Timeline, roles: Roles) {
  require roles.steps_in(case) is some(steps)
    and roles.all_have(steps.last(), :closes)
    and every event: Event {
      case.has(event) == later.has(event)
        or (roles.of(event.work.activity) is :answers and event.at > steps.last().at)
    }

  claim roles.steps_in(later) == roles.steps_in(case)

  if roles.steps_in(case) is some(steps) {
    closing = first_event(steps.last())
    prove steps.has(closing) and roles.is_step_in(case, closing)
    prove roles.is_final_closing_in(case, closing)
  }

  same_steps(roles.steps_in(later), roles.steps_in(case))
}

proof fn same_steps(a: Steps, b: Steps) {
  require every event: Event { has_step(a, event) == has_step(b, event) }

  claim a == b

  if a is some(x) {
    prove has_step(a, Event { at: x.ticks[0].at, work: x.ticks[0].work[0] })
  }

  if b is some(y) {
    prove has_step(b, Event { at: y.ticks[0].at, work: y.ticks[0].work[0] })
  }

  if a is some(x) and b is some(y) { timeline.arrival_order_is_lost(x, y) }
}

pub fn Roles.any_has(self, tick: Tick, role: Role) -> Bool {
  tick.work.any(work => @of(work.activity) == role)
}

pub fn Roles.all_have(self, tick: Tick, role: Role) -> Bool {
  tick.work.all(work => @of(work.activity) == role)
}
