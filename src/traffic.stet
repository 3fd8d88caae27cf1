// The times at which channels are held. A route is the channels that one transfer needs.

import ./job { ChannelId, Ticks }
import ./timeline { Timeline }

// A channel has no timeline until it's first held.
pub type Traffic { timelines: Map<ChannelId, Timeline> }

pub fn Traffic.new() -> Traffic { Traffic { timelines: Map() } }

// The first time, from `ready` on, at which a whole route is free for this long. Returns none if
// that would end after the largest Int.
pub fn Traffic.earliest_start(
  edit self,
  route: [ChannelId],
  ready: Ticks,
  length: Ticks,
) -> Ticks? {
  var start = ready
  loop {
    next = try @next_chance(route, start, length)
    if next == start { return start }
    start = next
  }
}

// The same, where the route has to be free in other traffic as well.
pub fn Traffic.earliest_start_beside(
  edit self,
  edit other: Traffic,
  route: [ChannelId],
  ready: Ticks,
  length: Ticks,
) -> Ticks? {
  var start = ready
  loop {
    there = try other.earliest_start(route, start, length)
    start = try @earliest_start(route, there, length)
    if start == there { return start }
  }
}

// Each channel in turn puts the start off to its own next gap. If none does, the route is free.
fn Traffic.next_chance(self, route: [ChannelId], ready: Ticks, length: Ticks) -> Ticks? {
  if ready > Int.max_value() - length { return none }

  var start = ready
  for channel in route {
    timeline = @timelines.get(channel) else continue
    start = try timeline.earliest_start(start, length)
  }

  start
}

pub fn Traffic.hold(edit self, route: [ChannelId], start: Ticks, finish: Ticks) {
  for channel in route {
    @timelines.get_or_insert_by(channel, () => Timeline()).reserve(start, finish)
  }
}
