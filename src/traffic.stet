// The times at which channels are held. A route is the channels that one transfer needs.

import ./job { ChannelId, Ticks }
import ./timeline { Timeline }

// A transfer is searched for far more often than it's booked, and small blocks suit that.
const block_size = 64

pub type Traffic {
  // A channel has no timeline until it's first held.
  timelines: Map<ChannelId, Timeline>,
  // Busy channels have many gaps that don't line up, and each search would pass them all again. So
  // a route that was slow to search gets a timeline too, with the clashes found on it so far.
  clashes: Map<List<ChannelId>, Timeline>,
  patience: Size,
}

// `patience` is how many tries make a search slow. It affects only speed and memory.
pub fn Traffic.new(patience: Size = 16) -> Traffic {
  Traffic { timelines: Map(), clashes: Map(), patience }
}

// The first time, from `ready` on, at which a whole route is free for this long. Returns none if
// that would end after `due`.
pub fn Traffic.earliest_start(
  edit self,
  route: [ChannelId],
  ready: Ticks,
  length: Ticks,
  due: Int = Int.max_value(),
) -> Ticks? {
  if ready > due - length { return none }
  if route.is_empty() { return ready }

  var start = ready
  if not @clashes.has(route) {
    for _ in 0..@patience {
      next = try next_chance(@timelines, route, start, length)
      if next == start { return start }
      if next > due - length { return none }
      start = next
    }
  }

  edit known = @clashes.get_or_insert_by(route, () => Timeline(block_size))
  loop {
    start = try known.earliest_start(start, length)
    if start > due - length { return none }
    if not copy_clash(edit known, @timelines, route, start, start + length) { return start }
    start += 1
  }
}

// Each channel in turn puts the start off to its own next gap. If none does, the route is free.
fn next_chance(
  timelines: Map<ChannelId, Timeline>,
  route: [ChannelId],
  ready: Ticks,
  length: Ticks,
) -> Ticks? {
  var start = ready
  for channel in route {
    timeline = timelines.get(channel) else continue
    start = try timeline.earliest_start(start, length)
  }

  start
}

// Returns whether any of the channels is held during a time, and if so has `known` remember it.
fn copy_clash(
  edit known: Timeline,
  timelines: Map<ChannelId, Timeline>,
  route: [ChannelId],
  start: Ticks,
  finish: Ticks,
) -> Bool {
  for channel in route {
    timeline = timelines.get(channel) else continue
    if known.copy_clash(timeline, start, finish) { return true }
  }

  false
}

// The first start at which a route is free in `other` as well. Where the two clash, this one may
// take on what `other` holds, so that a task with many inputs doesn't pass the same gaps for each.
pub fn Traffic.earliest_start_beside(
  edit self,
  edit other: Traffic,
  route: [ChannelId],
  ready: Ticks,
  length: Ticks,
  due: Int,
) -> Ticks? {
  var start = try other.earliest_start(route, ready, length, due)
  loop {
    here = try @earliest_start(route, start, length, due)
    if here == start { return start }

    start = try other.earliest_start(route, here, length, due)
    if start == here { return start }

    for channel in route {
      held = other.timelines.get(channel) else continue
      edit timeline = @timelines.get_or_insert_by(channel, () => Timeline(block_size))
      if timeline.copy_clash(held, here, here + length) { break }
    }
  }
}

pub fn Traffic.hold(edit self, route: [ChannelId], start: Ticks, finish: Ticks) {
  for channel in route {
    @timelines.get_or_insert_by(channel, () => Timeline(block_size)).occupy(start, finish)
  }
}
