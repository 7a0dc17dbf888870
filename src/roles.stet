// What each activity means for a case. Events don't say, so staff mark the activities.
import ./names { Name }
import ./timeline { Tick }

pub type Role =
  | work  // An ordinary step, which is what an activity is until it's marked.
  | opens  // A case begins with this.
  | asks  // The agency asks the applicant for something.
  | answers  // The applicant answers, or the agency stops waiting for that.
  | closes  // A case ends with this.
  | aside  // This isn't a step. Like a note or a call, it comes at any point and moves no case on.

// What a request asks for, or an answer supplies. It's none if staff haven't said.
pub type Topic = Name?

pub data Roles { marked: Map<Name, Role> = Map(), topics: Map<Name, Name> = Map() }

pub fn Roles.of(self, activity: Name) -> Role { @marked.get(activity) else :work }
pub fn Roles.topic_of(self, activity: Name) -> Topic { @topics.get(activity) }

pub fn Roles.is_used(self, role: Role) -> Bool {
  claim role is :work or result == any name: Name { @of(name) == role }

  @marked.any((_, marked) => marked == role)
}

// Each topic that's marked, in alphabetical order, after none if any activity asks without one.
pub fn Roles.all_topics(self) -> List<Topic> {
  // No request's topic is left out.
  claim every activity: Name {
    if @of(activity) is :asks { result.has(@topic_of(activity)) }
  }

  named = Set.of(@topics.values()).keys().sorted().map(name => some(name))
  has_unnamed = @marked.any((activity, role) => role is :asks and not @topics.has(activity))
  if has_unnamed { [none] + named } else { named }
}

pub fn Roles.any_has(self, tick: Tick, role: Role) -> Bool {
  tick.work.any(work => @of(work.activity) == role)
}

pub fn Roles.all_have(self, tick: Tick, role: Role) -> Bool {
  tick.work.all(work => @of(work.activity) == role)
}
