// What the links between workers share: a cable, a worker's port or a whole network.

import ./job { ChannelId, WorkerId }

// A channel's senders, or its receivers. Every worker includes those that are added later.
pub type Side = every_worker | only(List<WorkerId>)

// It carries one transfer at a time, on any of the links that it covers.
pub type Channel {
  pub readonly name: Text,
  // Each is none if it's every worker.
  senders: Set<WorkerId>?,
  receivers: Set<WorkerId>?,
}

pub spec fn Side.has(self, worker: WorkerId) -> Bool {
  match self {
    :every_worker => true
    :only(workers) => workers.has(worker)
  }
}

internal fn Side.is_within(self, worker_count: Int) -> Bool {
  match self {
    :every_worker => true
    :only(workers) => workers.all(worker => Int(worker) < worker_count)
  }
}

fn Side.members(self) -> Set<WorkerId>? {
  match self {
    :every_worker => none
    :only(workers) => Set.of(workers)
  }
}

internal fn Channel.of(name: Str, senders: Side, receivers: Side) -> Channel {
  Channel { name, senders: senders.members(), receivers: receivers.members() }
}

pub fn Channel.covers(self, from: WorkerId, to: WorkerId) -> Bool {
  from != to and includes(@senders, from) and includes(@receivers, to)
}

fn includes(members: Set<WorkerId>?, worker: WorkerId) -> Bool {
  if members is some(listed) { listed.has(worker) } else { true }
}

// Where the directory lists a channel. It's once for each worker that the channel names, and never
// once for each link.
type Heading =
  | everywhere          // Both sides are every worker.
  | out_of(WorkerId)    // From that worker to every worker.
  | into(WorkerId)      // From every worker to that worker.
  | sender(WorkerId)    // Both sides are lists, and it's in the first.
  | receiver(WorkerId)  // Both sides are lists, and it's in the second.

fn Channel.headings(self) -> List<Heading> {
  senders = @senders else {
    receivers = @receivers else return [:everywhere]
    return receivers.keys().map(worker => Heading.into(worker))
  }

  receivers = @receivers else return senders.keys().map(worker => Heading.out_of(worker))
  senders.keys().map(worker => Heading.sender(worker))
    + receivers.keys().map(worker => Heading.receiver(worker))
}

// Finds a link's channels without looking at all of the job's.
pub type Directory { listed: Map<Heading, List<ChannelId>> }

pub fn Directory.new() -> Directory { Directory { listed: Map() } }

pub fn Directory.add(edit self, id: ChannelId, channel: Channel) {
  for heading in channel.headings() { @listed.get_or_insert(heading, []).push(id) }
}

fn Directory.under(self, heading: Heading) -> [ChannelId] {
  if @listed.get(heading) is some(ids) { ids } else { [] }
}

// All the channels that cover a link, and perhaps some others.
pub fn Directory.candidates(self, from: WorkerId, to: WorkerId) -> List<ChannelId> {
  // A hub may have a cable to each of thousands of workers, so they're found from the other end.
  at_sender = @under(:sender(from))
  at_receiver = @under(:receiver(to))
  var ids = copy @under(:everywhere)
  ids.extend(@under(:out_of(from)))
  ids.extend(@under(:into(to)))
  ids.extend(if at_sender.size <= at_receiver.size { at_sender } else { at_receiver })
  ids
}
