// The runs of one task, as the tasks that it feeds see them. One that's repeated on thousands of
// workers may feed as many tasks, so none of those can afford to look at every run.

import ./draft { Need }
import ./job { ChannelId, DataSize, Job, Ticks, WorkerId }

// Up to this many, an input looks at them all. Beyond it, it looks at shortlists, and where a queue
// makes several tie it may not see the first of those. So this isn't only for speed: changing it
// can change a plan, and NOTES.md gives the number.
const max_without_lookup = 128

// Only this many are kept in order of finish, so that adding one takes a bounded time. Like
// anything else that limits a shortlist, it can change such a tie too.
const max_leaders = 2048

// `index` is its position in a list of slots or runs.
pub data Source { index: Size, worker: WorkerId, finish: Ticks }

pub type Sources {
  pub readonly all: List<Source>,  // In the order that they were added.
  lookup: Box<Lookup>?,            // It's none while there are few.
}
  claim @all.all_distinct(source => source.worker)
  claim if @lookup is some(lookup) { lookup.is_of(@all) }

// The leaders are those that finish first. Of two that tie, the one that was added first leads.
type Lookup { by_worker: Map<WorkerId, Source>, leaders: List<Source> }

spec fn Lookup.is_of(self, all: [Source]) -> Bool {
  (every source in all { @by_worker.get(source.worker) == source })
    and (every worker, source in @by_worker { source.worker == worker and all.has(source) })
    and are_leaders(@leaders, all)
}

spec fn are_leaders(leaders: [Source], all: [Source]) -> Bool {
  (every leader in leaders { all.has(leader) })
    and (every later in 0..leaders.size {
      every earlier in 0..later { leaders[earlier].finish <= leaders[later].finish }
    })
    and every source in all {
      leaders.has(source)
        or (leaders.size == max_leaders
          and every leader in leaders { leader.finish <= source.finish })
    }
}

fn Lookup.new() -> Lookup {
  claim result.is_of([])

  Lookup { by_worker: Map(), leaders: [] }
}

// Adds the last of the sources.
fn Lookup.add(edit self, all: [Source]) {
  proved require all.size > 0 and @is_of(all[..all.size - 1])
  proved require all.all_distinct(source => source.worker)
  claim never panics
  claim @is_of(all)

  source = all[all.size - 1]
  @by_worker[source.worker] = source
  @leaders.insert(@leaders.partition_point(leader => leader.finish <= source.finish), source)
  @leaders.truncate(max_leaders)
}

pub fn Sources.new() -> Sources {
  claim result.all.is_empty()

  Sources { all: [], lookup: none }
}

pub inline fn Sources.add(edit self, source: Source) {
  proved require every other in @all { other.worker != source.worker }
  claim never panics
  claim @all == old @all + [source]

  @all.push(source)
  if edit @lookup is some(lookup) {
    lookup.add(@all)
  } else if @all.size > max_without_lookup {
    var lookup = Lookup()
    for at in 0..@all.size { lookup.add(@all[..at + 1]) }

    @lookup = Box.of(lookup)
  }
}

pub fn Sources.are_few(self) -> Bool { @lookup is none }

pub fn Sources.on(self, worker: WorkerId) -> Source? {
  claim never panics
  claim if result is some(source) {
    source.worker == worker and @all.has(source)
  } else {
    every source in @all { source.worker != worker }
  }

  lookup = @lookup else return @all.first_where(source => source.worker == worker)
  lookup.by_worker.get(worker)
}

pub fn Sources.first_finish(self) -> Ticks? {
  claim never panics
  claim @all.is_empty() or result is not none

  lookup = @lookup else return @all.min_by(source => source.finish)?.finish
  lookup.leaders.first()?.finish
}

// The sources that one worker should look at first, in the order that they were added. But for a
// queue, none that's left out could reach it sooner than `last` does.
pub data Shortlist { sources: List<Source>, last: Source }

pub spec fn Shortlist.stands_for(self, job: Job, all: [Source], worker: WorkerId) -> Bool {
  @sources.has(@last)
    and @last.worker != worker
    and Int(@last.worker) < job.workers.size
    and (every source in @sources { all.has(source) })
    and every source in all {
      @sources.has(source)
        or (source.worker != worker
          and source.finish >= @last.finish
          and Int(source.worker) < job.workers.size
          and job.rate(source.worker, worker) == job.rate(@last.worker, worker))
    }
}

// So each that's left out takes as long to send as `last` does.
pub proof fn Shortlist.times_the_rest(
  self,
  job: Job,
  all: [Source],
  size: DataSize,
  worker: WorkerId,
) {
  require @stands_for(job, all, worker)
  claim every source in all {
    @sources.has(source)
      or job.transfer_time(size, source.worker, worker)
        == job.transfer_time(size, @last.worker, worker)
  }
}

// Lists the source on the worker, those with a rate of their own to it, and the `count` that finish
// first of the rest. Returns none if it would be as quick to look at them all.
pub fn Sources.shortlist(self, job: Job, worker: WorkerId, count: Int = 1) -> Shortlist? {
  proved require count >= 1
  proved require every source in @all { Int(source.worker) < job.workers.size }
  claim never panics
  claim terminates
  claim if result is some(shortlist) {
    shortlist.stands_for(job, @all, worker) and count < @all.size
  }

  lookup = try @lookup
  senders = (try job.workers.get(Int(worker))).senders
  if count > min(@all.size / 8 - senders.size, max_leaders) { return none }

  var sources = (senders + [worker]).filter_map(sender => lookup.by_worker.get(sender))
  wanted = sources.size + count
  for at, last in lookup.leaders {
    invariant every source in sources { @all.has(source) }
    invariant every source in @all { sources.has(source) or has_default_rate(job, source, worker) }
    invariant every done in 0..at { sources.has(lookup.leaders[done]) }

    if not has_default_rate(job, last, worker) { continue }
    sources.push(last)
    if sources.size >= wanted {
      return Shortlist { sources: sources.sorted_by(source => source.index), last }
    }
  }

  none
}

// Longer and longer shortlists, for an input that may have to queue. Its caller picks the best on
// each, and stops once the traffic has no gap for the best case of the rest. If the shortlists run
// out, it has to look at all the sources.
pub type Shortlists { sources: read Sources, job: read Job, worker: WorkerId, count: Int }
  claim @count >= 1
  claim every source in @sources.all { Int(source.worker) < @job.workers.size }

pub fn Sources.shortlists(self, job: Job, worker: WorkerId) -> Shortlists {
  proved require every source in @all { Int(source.worker) < job.workers.size }

  Shortlists { sources: self, job, worker, count: 1 }
}

// Each shortlist makes this smaller, so a loop over them ends.
pub spec fn Shortlists.unlisted(self) -> Int { @sources.all.size - @count }

pub Shortlists is Iterator {
  fn next(edit self) -> Shortlist? {
    shortlist = try @sources.shortlist(@job, @worker, @count)
    @count *= 2
    shortlist
  }
}

// A gap to look for on some channels, in the terms of Traffic.earliest_start.
pub data BestCase { route: List<ChannelId>, ready: Ticks, length: Ticks, due: Ticks }

// The least that a source which is left out would need, to meet the need by `latest`. None can do
// better than `last` would, if that queued only for the channels that they all need. Returns none
// if `latest` is negative, or their transfers are too long for an Int.
pub fn Shortlist.best_case_of_rest(self, job: Job, need: Need, latest: Int) -> BestCase? {
  proved require need.is_in(job) and Int(@last.worker) < job.workers.size
  claim never panics

  size = job.tasks[need.task].inputs[need.input].size
  length = try job.arrival(size, @last.worker, need.worker, 0)
  due = try Ticks.of(latest)
  BestCase { route: job.shared_route(size, need.worker), ready: @last.finish, length, due }
}

fn has_default_rate(job: Job, source: Source, worker: WorkerId) -> Bool {
  source.worker != worker and job.workers.get(Int(source.worker))?.rates.has(worker) == false
}
