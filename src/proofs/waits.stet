// Why each turn is the one that the rules give.
part of waits

proof fn turn_at_closing(timeline: Timeline, roles: Roles, at: Int, turn: Turn) {
  require 0 <= at < timeline.ticks.size and requests.has_closing(timeline.ticks[at], roles)
  require turn.party == party_at_closing(timeline.ticks[at], roles) and turn.holdup is none

  claim turn.is_after(timeline.ticks, roles, at)
}

proof fn turn_while_open(
  timeline: Timeline,
  roles: Roles,
  at: Int,
  outstanding: Outstanding,
  turn: Turn,
) {
  require 0 <= at < timeline.ticks.size and not requests.has_closing(timeline.ticks[at], roles)
  require outstanding.is_after(timeline.ticks, roles, at)
  require turn.party == party_with(outstanding) and turn.holdup == outstanding.holdup()

  spec ticks = timeline.ticks

  claim turn.is_after(ticks, roles, at)

  // A tick is never empty, so one that has no closing has other work.
  prove roles.of(ticks[at].work[0].activity) is not :closes
  prove outstanding.out.is_empty() == every topic: Topic { not is_out(ticks, roles, topic, at) }
  prove outstanding.unsettled.is_empty()
    == every topic: Topic { not is_unsettled(ticks, roles, topic, at) }
  prove every topic: Topic {
    (turn.holdup == :alone(topic)) == is_alone(ticks, roles, topic, at)
  }
}
