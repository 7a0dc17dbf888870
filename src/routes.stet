// The path that a case took, without its times or offices.
import ./names { Name }
import ./timeline { Tick, Timeline }

// The activities that share a timestamp, each once and in alphabetical order. Nothing is known
// about the order in which they happened.
pub type Stage { pub readonly activities: List<Name> }
  claim every j in 0..@activities.size {
    every i in 0..j { @activities[i] < @activities[j] }
  }

pub data Route { stages: List<Stage> }

pub fn stage_of(tick: Tick) -> Stage {
  claim every name: Name {
    result.activities.has(name) == tick.work.any(work => work.activity == name)
  }

  var activities = List<Name>()
  for at, work in tick.work {
    invariant every name in activities {
      every later in tick.work[at..] { name <= later.activity }
    }

    activities.push_unique(work.activity)
  }

  Stage { activities }
}

pub fn of(timeline: Timeline) -> Route {
  claim result.stages == timeline.ticks.map(tick => stage_of(tick))

  Route { stages: timeline.ticks.map(tick => stage_of(tick)) }
}

pub fn Stage.text(self) -> Text { @activities.join("+") }
pub fn Route.text(self) -> Text { @stages.map(stage => stage.text()).join(">") }

// The number of times that a case on this route took the step, in its first `stages` stages.
pub spec fn Route.times_within(self, step: Name, stages: Int) -> Int {
  range_list(0, stages).count(i => @has_at(i, step))
}

pub spec fn Route.has_at(self, stage: Int, step: Name) -> Bool {
  0 <= stage < @stages.size and @stages[stage].activities.has(step)
}

pub spec fn Route.has_last(self, step: Name) -> Bool { @has_at(@stages.size - 1, step) }
pub spec fn Route.times_taken(self, step: Name) -> Int { @times_within(step, @stages.size) }
