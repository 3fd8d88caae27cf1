// The times at which channels are held. A route is the channels that one transfer needs.

import ./job { ChannelId, Ticks }
import ./timeline { Timeline }

// A transfer is searched for far more often than it's booked, and small blocks suit that.
const block_size = 64

// A channel has no timeline until it's first held.
type Timelines = Map<ChannelId, Timeline>

pub type Traffic {
  pub readonly timelines: Timelines,
  // Busy channels have many gaps that don't line up, and each search would pass them all again. So
  // a route that was slow to search gets a timeline too, with the clashes found on it so far.
  clashes: Map<List<ChannelId>, Timeline>,
  plain_tries: Size,
}
  // What's remembered never hides a time that's free.
  claim every route, known in @clashes { allows_all(known, @timelines, route) }

spec fn is_idle(timelines: Timelines, channel: ChannelId, start: Int, finish: Int) -> Bool {
  timeline = timelines.get(channel) else return true
  timeline.is_idle(start, finish)
}

spec fn are_idle(timelines: Timelines, route: [ChannelId], start: Int, finish: Int) -> Bool {
  every channel in route { is_idle(timelines, channel, start, finish) }
}

spec fn allows_all(known: Timeline, timelines: Timelines, route: [ChannelId]) -> Bool {
  every start: Ticks, finish: Ticks {
    if start < finish and are_idle(timelines, route, start, finish) { known.is_idle(start, finish) }
  }
}

// These two are only asked about times of some length.
pub spec fn Traffic.is_free(self, channel: ChannelId, start: Int, finish: Int) -> Bool {
  is_idle(@timelines, channel, start, finish)
}

pub spec fn Traffic.is_clear(self, route: [ChannelId], start: Int, finish: Int) -> Bool {
  are_idle(@timelines, route, start, finish)
}

// No channel is held after `now`.
pub spec fn Traffic.is_quiet(self, now: Int) -> Bool {
  every channel: ChannelId, start: Ticks, finish: Ticks {
    if now <= start < finish { @is_free(channel, start, finish) }
  }
}

// `plain_tries` is how many tries make a search slow. It affects only speed and memory.
pub fn Traffic.new(plain_tries: Size = 16) -> Traffic {
  claim result.timelines.is_empty()

  Traffic { timelines: Map(), clashes: Map(), plain_tries }
}

// The first time, from `ready` on, at which a whole route is free for this long. Returns none if
// that would end after `due`.
pub fn Traffic.earliest_start(
  edit self,
  route: [ChannelId],
  ready: Ticks,
  length: Ticks,
  due: Ticks = Int.max_value(),
) -> Ticks? {
  proved require length > 0 or route.is_empty()
  claim never panics
  claim terminates
  claim identical(@timelines, old @timelines)
  claim if result is some(start) {
    ready <= start and start + length <= due and @is_clear(route, start, start + length)
  }

  claim every other: Ticks {
    if ready <= other and other + length <= due and @is_clear(route, other, other + length) {
      result is some(start) and start <= other
    }
  }

  if ready > due - length { return none }
  if route.is_empty() { return ready }

  var start = ready
  if not @clashes.has(route) {
    for _ in 0..@plain_tries {
      invariant ready <= start <= due - length
        and is_none_before(@timelines, route, ready, length, start)

      next = try next_chance(@timelines, route, start, length)
      if next == start { return start }
      if next > due - length { return none }
      start = next
    }
  }

  edit known = @clashes.get_or_insert_by(route, () => Timeline(block_size))
  search_with(edit known, @timelines, route, start, length, due)
}

// The route has no gap of this length that starts from `ready` until before `start`.
spec fn is_none_before(
  timelines: Timelines,
  route: [ChannelId],
  ready: Int,
  length: Int,
  start: Int,
) -> Bool {
  every other: Ticks {
    if ready <= other < start and other + length <= Int.max_value() {
      not are_idle(timelines, route, other, other + length)
    }
  }
}

// Each channel in turn puts the start off to its own next gap. If none does, the route is free.
fn next_chance(timelines: Timelines, route: [ChannelId], ready: Ticks, length: Ticks) -> Ticks? {
  claim never panics
  claim is_none_before(timelines, route, ready, length, result else Int.max_value() + 1)
  claim if result is some(next) {
    next > ready or (next == ready and are_idle(timelines, route, ready, ready + length))
  }

  var start = ready
  for channel in route {
    invariant is_none_before(timelines, route, ready, length, start) and start >= ready

    timeline = timelines.get(channel) else continue
    start = try timeline.earliest_start(start, length)
  }

  start
}

// Tries only the gaps that `known` leaves, and adds each clash that it finds to those.
fn search_with(
  edit known: Timeline,
  timelines: Timelines,
  route: [ChannelId],
  ready: Ticks,
  length: Ticks,
  due: Ticks,
) -> Ticks? {
  proved require length > 0 and allows_all(known, timelines, route)
  claim never panics
  claim terminates
  claim allows_all(known, timelines, route)
  claim is_none_before(timelines, route, ready, length, result else due - length + 1)
  claim if result is some(start) {
    ready <= start and start + length <= due and are_idle(timelines, route, start, start + length)
  }

  var start = ready
  loop {
    invariant is_none_before(timelines, route, ready, length, start) and start >= ready
    decreases Int.max_value() - start

    start = try known.earliest_start(start, length)
    if start > due - length { return none }
    if not copy_clash(edit known, timelines, route, start, start + length) { return start }
    start += 1
  }
}

// Returns whether any of the channels is held during a time, and if so has `known` remember it.
fn copy_clash(
  edit known: Timeline,
  timelines: Timelines,
  route: [ChannelId],
  start: Ticks,
  finish: Ticks,
) -> Bool {
  proved require known.is_idle(start, finish)
    and start < finish
    and allows_all(known, timelines, route)
  claim never panics
  claim result != are_idle(timelines, route, start, finish)
  claim allows_all(known, timelines, route)

  for channel in route {
    timeline = timelines.get(channel) else continue
    if known.copy_clash(timeline, start, finish) { return true }
  }

  false
}

// It has lost no time that's free in `other`, and gained none.
pub spec fn Traffic.has_only_learned(self, before: Traffic, other: Traffic) -> Bool {
  every channel: ChannelId, start: Ticks, finish: Ticks {
    if start < finish {
      if @is_free(channel, start, finish) {
        before.is_free(channel, start, finish)
      } else {
        not before.is_free(channel, start, finish) or not other.is_free(channel, start, finish)
      }
    }
  }
}

// The first start at which a route is free in `other` as well. Where the two clash, this one may
// take on what `other` holds, so that a task with many inputs doesn't pass the same gaps for each.
pub fn Traffic.earliest_start_beside(
  edit self,
  edit other: Traffic,
  route: [ChannelId],
  ready: Ticks,
  length: Ticks,
  due: Ticks,
) -> Ticks? {
  proved require length > 0 or route.is_empty()
  claim never panics
  claim terminates
  claim identical(other.timelines, old other.timelines)
  claim @has_only_learned(old self, other)
  claim if result is some(start) {
    ready <= start
      and start + length <= due
      and @is_clear(route, start, start + length)
      and other.is_clear(route, start, start + length)
  }

  claim every time: Ticks {
    is_clear =
      (old self).is_clear(route, time, time + length) and other.is_clear(route, time, time + length)
    if ready <= time and time + length <= due and is_clear {
      result is some(start) and start <= time
    }
  }

  var start = try other.earliest_start(route, ready, length, due)
  loop {
    invariant identical(other.timelines, old other.timelines) and @has_only_learned(old self, other)
    invariant every time: Ticks {
      if ready <= time < start {
        not ((old self).is_clear(route, time, time + length)
          and other.is_clear(route, time, time + length))
      }
    }

    decreases due - start

    here = try @earliest_start(route, start, length, due)
    if here == start { return start }

    start = try other.earliest_start(route, here, length, due)
    if start == here { return start }
    @learn_clash(other, route, here, here + length)
  }
}

fn Traffic.learn_clash(edit self, other: Traffic, route: [ChannelId], start: Ticks, finish: Ticks) {
  proved require @is_clear(route, start, finish) and (start < finish or route.is_empty())
  claim never panics
  claim @has_only_learned(old self, other)

  for channel in route {
    invariant every id: ChannelId, from: Ticks, to: Ticks {
      if from < to { @is_free(id, from, to) == (old self).is_free(id, from, to) }
    }

    held = other.timelines.get(channel) else continue
    edit timeline = @timelines.get_or_insert_by(channel, () => Timeline(block_size))
    if timeline.copy_clash(held, start, finish) { return }
  }
}

pub fn Traffic.hold(edit self, route: [ChannelId], start: Ticks, finish: Ticks) {
  proved require @is_clear(route, start, finish) and route.all_distinct(channel => channel)
  proved require start < finish or route.is_empty()
  claim never panics
  claim every channel: ChannelId, from: Ticks, to: Ticks {
    if from < to {
      is_clash = route.has(channel) and from < finish and start < to
      @is_free(channel, from, to) == ((old self).is_free(channel, from, to) and not is_clash)
    }
  }

  for at, channel in route {
    invariant every id: ChannelId, from: Ticks, to: Ticks {
      if from < to {
        is_clash = route[..at].has(id) and from < finish and start < to
        @is_free(id, from, to) == ((old self).is_free(id, from, to) and not is_clash)
      }
    }

    @timelines.get_or_insert_by(channel, () => Timeline(block_size)).occupy(start, finish)
  }
}
