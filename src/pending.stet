// The crossings of a draft that are still to be sent, in the order that they finish.

import ./draft { Crossing }
import ./job { ChannelId, Job, Ticks }

pub type Pending {
  pub readonly crossings: List<Crossing>,
  pub readonly next: Size,  // Those before this position have been taken.
  by_channel: Map<ChannelId, List<Size>>,
}
  claim @next <= @crossings.size
  claim every later in 0..@crossings.size {
    every earlier in 0..later { @crossings[earlier].finish <= @crossings[later].finish }
  }

spec fn lists(by_channel: Map<ChannelId, List<Size>>, channel: ChannelId, at: Int) -> Bool {
  by_channel.get(channel) is some(positions) and any position in positions { position == at }
}

// Each channel has the positions of those that hold it, in order.
spec fn is_index(job: Job, by_channel: Map<ChannelId, List<Size>>, crossings: [Crossing]) -> Bool {
  (every channel, positions in by_channel {
    positions.is_sorted()
      and every at in positions { at < crossings.size and crossings[at].holds(job, channel) }
  })
    and every channel: ChannelId {
      every at, crossing in crossings {
        if crossing.holds(job, channel) { lists(by_channel, channel, at) }
      }
    }
}

// On each channel, one ends before the next starts.
pub spec fn are_in_channel_order(job: Job, crossings: [Crossing]) -> Bool {
  every later in 0..crossings.size {
    every earlier in 0..later {
      crossings[earlier].finish <= crossings[later].start
        or not draft.share_a_channel(job, crossings[earlier], crossings[later])
    }
  }
}

pub spec fn Pending.is_for(self, job: Job) -> Bool {
  is_index(job, @by_channel, @crossings)
    and are_in_channel_order(job, @crossings)
    and every crossing in @crossings { crossing.start < crossing.finish }
}

pub fn Pending.new(job: Job, unsorted: [Crossing]) -> Pending {
  proved require draft.never_clash(job, unsorted)
  proved require every crossing in unsorted { crossing.start < crossing.finish }
  claim never panics
  claim result.is_for(job) and result.next == 0 and is_permutation(result.crossings, unsorted)

  crossings = unsorted.sorted_by(crossing => crossing.finish)
  prove draft.never_clash(job, crossings)
  var by_channel = Map<ChannelId, List<Size>>()
  for at, crossing in crossings {
    invariant is_index(job, by_channel, crossings[..at])

    route = crossing.route(job)
    spec before = by_channel
    for done, channel in route {
      invariant every other, positions in by_channel {
        positions.is_sorted()
          and every listed in positions { listed <= at and crossings[listed].holds(job, other) }
      }

      invariant every other: ChannelId, listed: Size {
        if lists(before, other, listed) or (listed == at and route[..done].has(other)) {
          lists(by_channel, other, listed)
        }
      }

      by_channel.get_or_insert(channel, []).push(at)
    }
  }

  Pending { crossings, next: 0, by_channel }
}

// Takes the next one, if it finishes by `now`.
pub fn Pending.take_by(edit self, now: Ticks) -> Crossing? {
  claim never panics
  claim identical(self, Pending { ..old self, next: @next })
  claim if result is some(crossing) {
    @next == old @next + 1 and crossing == @crossings[old @next] and crossing.finish <= now
  } else {
    @next == old @next and every at in @next..@crossings.size { @crossings[at].finish > now }
  }

  crossing = try @crossings.get(@next)
  if crossing.finish > now { return none }
  @next += 1
  crossing
}

pub spec fn Pending.is_free_until(self, job: Job, channel: ChannelId, time: Int) -> Bool {
  every at in @next..@crossings.size {
    time <= @crossings[at].start or not @crossings[at].holds(job, channel)
  }
}

// Whether none of them needs a channel before `time`.
pub fn Pending.leaves_free(self, job: Job, channel: ChannelId, time: Ticks) -> Bool {
  proved require @is_for(job)
  claim never panics
  claim result == @is_free_until(job, channel, time)

  positions = @by_channel.get(channel) else return true
  first = positions.get(positions.partition_point(at => at < @next)) else return true

  time <= @crossings[first].start
}
