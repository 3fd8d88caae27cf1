// What the links between workers share: a cable, a worker's port or a whole network.

import ./job { ChannelId, WorkerId }

// A channel's senders, or its receivers. Every worker includes those that are added later.
pub type Side = every_worker | only(List<WorkerId>)

// It carries one transfer at a time, on any of the links that it covers.
pub type Channel {
  pub readonly name: Text,
  // Each is none if it's every worker.
  senders: Set<WorkerId>?,
  receivers: Set<WorkerId>?,
}

pub spec fn Side.has(self, worker: WorkerId) -> Bool {
  match self {
    :every_worker => true
    :only(workers) => workers.has(worker)
  }
}

internal fn Side.is_within(self, worker_count: Int) -> Bool {
  match self {
    :every_worker => true
    :only(workers) => workers.all(worker => Int(worker) < worker_count)
  }
}

fn Side.members(self) -> Set<WorkerId>? {
  match self {
    :every_worker => none
    :only(workers) => Set.of(workers)
  }
}

internal fn Channel.of(name: Str, senders: Side, receivers: Side) -> Channel {
  claim result.name == name
  claim every from: WorkerId, to: WorkerId {
    result.covers(from, to) == (from != to and senders.has(from) and receivers.has(to))
  }

  Channel { name, senders: senders.members(), receivers: receivers.members() }
}

pub fn Channel.covers(self, from: WorkerId, to: WorkerId) -> Bool {
  from != to and includes(@senders, from) and includes(@receivers, to)
}

fn includes(members: Set<WorkerId>?, worker: WorkerId) -> Bool {
  if members is some(listed) { listed.has(worker) } else { true }
}

// Where the directory lists a channel. It's once for each worker that the channel names, and never
// once for each link.
type Heading =
  | everywhere          // Both sides are every worker.
  | out_of(WorkerId)    // From that worker to every worker.
  | into(WorkerId)      // From every worker to that worker.
  | sender(WorkerId)    // Both sides are lists, and it's in the first.
  | receiver(WorkerId)  // Both sides are lists, and it's in the second.

spec fn Channel.is_under(self, heading: Heading) -> Bool {
  match heading {
    :everywhere => @senders is none and @receivers is none
    :out_of(worker) => @senders is not none and @receivers is none and includes(@senders, worker)
    :into(worker) => @senders is none and @receivers is not none and includes(@receivers, worker)
    :sender(worker) =>
      @senders is not none and @receivers is not none and includes(@senders, worker)
    :receiver(worker) =>
      @senders is not none and @receivers is not none and includes(@receivers, worker)
  }
}

fn Channel.headings(self) -> List<Heading> {
  claim every heading: Heading {
    if @is_under(heading) { result.has(heading) }
  }

  senders = @senders else {
    receivers = @receivers else return [:everywhere]
    return receivers.keys().map(worker => Heading.into(worker))
  }

  receivers = @receivers else return senders.keys().map(worker => Heading.out_of(worker))
  senders.keys().map(worker => Heading.sender(worker))
    + receivers.keys().map(worker => Heading.receiver(worker))
}

// Finds a link's channels without looking at all of the job's.
pub type Directory { listed: Map<Heading, List<ChannelId>> }

spec fn Directory.lists(self, heading: Heading, id: ChannelId) -> Bool {
  @listed.get(heading) is some(ids) and ids.has(id)
}

// It lists each of these channels wherever it belongs, and no others.
pub spec fn Directory.is_of(self, channels: [Channel]) -> Bool {
  opaque

  every heading: Heading, id: ChannelId {
    if Int(id) >= channels.size {
      not @lists(heading, id)
    } else {
      @lists(heading, id) or not channels[Int(id)].is_under(heading)
    }
  }
}

pub fn Directory.new() -> Directory {
  claim result.is_of([])

  Directory { listed: Map() }
}

// Adds the last of the channels.
pub fn Directory.add(edit self, channels: [Channel]) {
  proved require 0 < channels.size <= 1 << 32 and @is_of(channels[..channels.size - 1])
  claim @is_of(channels)

  id = ChannelId(channels.size - 1)
  headings = channels[Int(id)].headings()
  for at, heading in headings {
    invariant every other: Heading, listed: ChannelId {
      @lists(other, listed)
        == ((old self).lists(other, listed) or listed == id and headings[..at].has(other))
    }

    @listed.get_or_insert(heading, []).push(id)
  }
}

fn Directory.under(self, heading: Heading) -> [ChannelId] {
  claim every id: ChannelId { result.has(id) == @lists(heading, id) }

  if @listed.get(heading) is some(ids) { ids } else { [] }
}

// The channels from every worker that cover the links into this one.
pub fn Directory.covering_all_into(self, channels: [Channel], to: WorkerId) -> List<ChannelId> {
  proved require @is_of(channels)
  claim never panics
  claim every id in result {
    Int(id) < channels.size
      and every from: WorkerId { from == to or channels[Int(id)].covers(from, to) }
  }

  ids = @under(:everywhere) + @under(:into(to))
  ids.filter(id => channels[Int(id)].senders is none and includes(channels[Int(id)].receivers, to))
}

// The channels that cover a link, in the order that they were added.
pub fn Directory.covering(
  self,
  channels: [Channel],
  from: WorkerId,
  to: WorkerId,
) -> List<ChannelId> {
  proved require @is_of(channels)
  claim never panics
  claim every id: ChannelId {
    result.has(id) == (Int(id) < channels.size and channels[Int(id)].covers(from, to))
  }

  claim every later in 0..result.size {
    every earlier in 0..later { result[earlier] < result[later] }
  }

  // A hub may have a cable to each of thousands of workers, so they're found from the other end.
  at_sender = @under(:sender(from))
  at_receiver = @under(:receiver(to))
  var ids = copy @under(:everywhere)
  ids.extend(@under(:out_of(from)))
  ids.extend(@under(:into(to)))
  ids.extend(if at_sender.size <= at_receiver.size { at_sender } else { at_receiver })

  prove every id in ids { Int(id) < channels.size }
  ids.retain(id => channels[Int(id)].covers(from, to))
  prove every id: ChannelId {
    ids.has(id) == (Int(id) < channels.size and channels[Int(id)].covers(from, to))
  }

  ids.sort()
  ids.dedup()
  ids
}
