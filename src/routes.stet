// The path that a case took, without its times or offices.
import ./names { Name }
import ./timeline { Tick, Timeline }

// The activities that share a timestamp, each once and in alphabetical order. Nothing is known
// about the order in which they happened.
pub data Stage { activities: List<Name> }

pub data Route { stages: List<Stage> }

pub fn stage_of(tick: Tick) -> Stage {
  claim every name: Name {
    result.activities.has(name) == tick.work.any(work => work.activity == name)
  }

  var activities = List<Name>()
  for work in tick.work { activities.push_unique(work.activity) }
  Stage { activities }
}

pub fn of(timeline: Timeline) -> Route {
  claim result.stages == timeline.ticks.map(tick => stage_of(tick))

  Route { stages: timeline.ticks.map(tick => stage_of(tick)) }
}

pub fn Stage.text(self) -> Text { @activities.join("+") }
pub fn Route.text(self) -> Text { @stages.map(stage => stage.text()).join(">") }
