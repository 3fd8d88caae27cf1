// Decides where each input comes from and when it leaves, while a draft becomes a timetable.
//
// The draft's crossings are sent again in the order that they finish, each as early as it can go.
// So one moves up if its data is ready sooner, or if those ahead of it moved or were dropped.

import ./draft { Crossing, Need, Slot }
import ./job { ChannelId, Job, Ticks }
import ./pending { Pending }
import ./sources { BestCase, Source, Sources }
import ./timetable { Run, RunIndex }
import ./traffic { Traffic }

// The run that an input comes from, and how its data gets there.
pub data Supply { source: RunIndex, crossing: Crossing }

// The transfers so far that hold a channel.
pub type Sent = Map<Need, Supply>

pub type Dispatcher { pub readonly sent: Sent, pub readonly pending: Pending, traffic: Traffic }

// It brings the needed result from one of the runs, once that's ready.
pub spec fn Supply.meets(self, job: Job, runs: [Run], need: Need) -> Bool {
  @crossing.need == need
    and @crossing.takes_its_time(job)
    and @source < runs.size
    and need.is_for(job, runs[@source].task)
    and runs[@source].worker == @crossing.from
    and runs[@source].finish <= @crossing.start
}

// It leaves when its data is ready, or else just as another lets go of one of its channels.
pub spec fn Supply.is_prompt(self, job: Job, runs: [Run], sent: Sent) -> Bool {
  @source < runs.size
    and (@crossing.start == runs[@source].finish or any _, other in sent {
      other.crossing.finish == @crossing.start
        and draft.share_a_channel(job, other.crossing, @crossing)
    })
}

pub spec fn are_real(job: Job, runs: [Run], sent: Sent) -> Bool {
  every need, supply in sent {
    supply.meets(job, runs, need)
      and supply.crossing.queues(job)
      and supply.is_prompt(job, runs, sent)
  }
}

pub spec fn never_clash(job: Job, sent: Sent) -> Bool {
  every need, supply in sent {
    every other_need, other in sent {
      need == other_need or draft.are_apart(job, supply.crossing, other.crossing)
    }
  }
}

// An input's supply is the one that was sent for it, or else it needs no channel and leaves at
// once.
pub spec fn Supply.agrees_with(self, job: Job, runs: [Run], sent: Sent) -> Bool {
  if sent.get(@crossing.need) is some(supply) { return supply == self }
  not @crossing.queues(job) and @source < runs.size and @crossing.start == runs[@source].finish
}

spec fn is_traffic_of(job: Job, traffic: Traffic, sent: Sent) -> Bool {
  every channel: ChannelId, start: Ticks, finish: Ticks {
    if start < finish {
      traffic.is_free(channel, start, finish) == every _, supply in sent {
        not supply.crossing.is_in_the_way(job, channel, start, finish)
      }
    }
  }
}

spec fn leaves_room(job: Job, pending: Pending, crossing: Crossing) -> Bool {
  every channel: ChannelId {
    if crossing.holds(job, channel) { pending.is_free_until(job, channel, crossing.finish) }
  }
}

pub spec fn Dispatcher.is_sound(self, job: Job, runs: [Run]) -> Bool {
  opaque

  @pending.is_for(job)
    and are_real(job, runs, @sent)
    and never_clash(job, @sent)
    and is_traffic_of(job, @traffic, @sent)
    and every _, supply in @sent { leaves_room(job, @pending, supply.crossing) }
}

pub fn Dispatcher.new(job: Job, crossings: [Crossing]) -> Dispatcher {
  proved require draft.never_clash(job, crossings)
  proved require every crossing in crossings { crossing.start < crossing.finish }
  claim never panics
  claim result.is_sound(job, []) and result.sent.is_empty()
  claim result.pending.next == 0 and is_permutation(result.pending.crossings, crossings)

  Dispatcher { sent: Map(), pending: Pending(job, crossings), traffic: Traffic() }
}

pub proof fn another_run_keeps_it_sound(job: Job, dispatcher: Dispatcher, runs: [Run], run: Run) {
  require dispatcher.is_sound(job, runs)
  claim dispatcher.is_sound(job, runs + [run])
}

spec fn is_source(runs: [Run], task: Int, source: Source) -> Bool {
  source.index < runs.size
    and Int(runs[source.index].task) == task
    and runs[source.index].worker == source.worker
    and runs[source.index].finish == source.finish
}

// `by_task` has each task's runs.
pub spec fn are_listed(job: Job, runs: [Run], by_task: [Sources]) -> Bool {
  by_task.size == job.tasks.size
    and (every task, sources in by_task {
      every source in sources.all { is_source(runs, task, source) }
    })
    and every index, run in runs {
      Int(run.worker) < job.workers.size
        and Int(run.task) < by_task.size
        and any source in by_task[Int(run.task)].all { source.index == index }
    }
}

// Whether the run is on the need's worker, or could meet it by `due` without a channel.
pub spec fn is_direct_source(job: Job, run: Run, need: Need, due: Int) -> Bool {
  if not need.is_for(job, run.task) { return false }

  size = job.tasks[need.task].inputs[need.input].size
  run.worker == need.worker
    or (not job.queues(size, run.worker, need.worker)
      and run.finish + job.transfer_time(size, run.worker, need.worker) <= due)
}

// The need was sent, or has no need to be.
pub spec fn is_settled(job: Job, runs: [Run], sent: Sent, need: Need, due: Int) -> Bool {
  sent.has(need) or any run in runs { is_direct_source(job, run, need, due) }
}

// Nothing was sent, but for this need, and no transfer was changed.
pub spec fn sends_only(before: Sent, sent: Sent, need: Need) -> Bool {
  every other: Need {
    sent.get(other) == before.get(other) or (other == need and not before.has(other))
  }
}

// No transfer was changed, and none was added for a run that's made already.
pub spec fn spares(runs: [Run], before: Sent, sent: Sent) -> Bool {
  every need: Need {
    sent.get(need) == before.get(need)
      or (not before.has(need)
        and every run in runs { run.task != need.task or run.worker != need.worker })
  }
}

pub spec fn arrive_in_time(slots: [Slot], sent: Sent) -> Bool {
  every _, supply in sent { draft.has_receiver(slots, supply.crossing) }
}

// It has dealt with the crossings that finish by the time that the last of the runs was to start.
pub spec fn Dispatcher.has_kept_up(self, job: Job, slots: [Slot], runs: [Run]) -> Bool {
  arrive_in_time(slots, @sent) and every at, crossing in @pending.crossings {
    if at < @pending.next {
      is_settled(job, runs, @sent, crossing.need, crossing.finish)
    } else {
      every done in 0..runs.size { done < slots.size and slots[done].start < crossing.finish }
    }
  }
}

// Sends the crossings that the draft has finishing by the start of the next slot after `runs`.
pub fn Dispatcher.catch_up(edit self, job: Job, slots: [Slot], runs: [Run], by_task: [Sources]) {
  proved require @is_sound(job, runs)
    and are_listed(job, runs, by_task)
    and @has_kept_up(job, slots, runs)
  proved require runs.size < slots.size and timetable.keep_to(runs, slots)
  proved require draft.is_workable(job, slots) and draft.are_in_time_order(slots)
  proved require every crossing in @pending.crossings { draft.joins_slots(job, slots, crossing) }
  claim never panics
  claim terminates
  claim @is_sound(job, runs) and @has_kept_up(job, slots, runs) and spares(runs, old @sent, @sent)
  claim @pending.crossings == old @pending.crossings
  claim every at in @pending.next..@pending.crossings.size {
    @pending.crossings[at].finish > slots[runs.size].start
  }

  now = slots[runs.size].start
  prove every crossing in @pending.crossings {
    crossing.finish > now or any run in runs {
      crossing.need.is_for(job, run.task)
        and run.worker == crossing.from
        and run.finish <= crossing.start
    }
  } by {
    prove every at, slot in slots { at < runs.size or slot.start >= now }
  }

  loop {
    invariant @is_sound(job, runs) and @pending.crossings == old @pending.crossings
    invariant @has_kept_up(job, slots, runs)
    invariant spares(runs, old @sent, @sent)
    decreases @pending.crossings.size - @pending.next

    prove every at in @pending.next..@pending.crossings.size {
      every run in runs {
        run.task != @pending.crossings[at].need.task
          or run.worker != @pending.crossings[at].need.worker
      }
    } by {
      its_run_is_still_to_come(job, slots, runs, @pending.crossings[at])
    }

    if not @send_next(job, runs, by_task, now) { return }
  }
}

proof fn its_run_is_still_to_come(job: Job, slots: [Slot], runs: [Run], crossing: Crossing) {
  require draft.is_workable(job, slots)
    and timetable.keep_to(runs, slots)
    and draft.has_receiver(slots, crossing)
  require every done in 0..runs.size { slots[done].start < crossing.finish }
  claim every run in runs {
    run.task != crossing.need.task or run.worker != crossing.need.worker
  }
}

// Sends the next of the draft's crossings, if it finishes by `now`, and returns whether it did.
fn Dispatcher.send_next(edit self, job: Job, runs: [Run], by_task: [Sources], now: Ticks) -> Bool {
  proved require @is_sound(job, runs) and are_listed(job, runs, by_task)
  proved require every crossing in @pending.crossings {
    crossing.takes_its_time(job)
      and (crossing.finish > now or any run in runs {
        crossing.need.is_for(job, run.task)
          and run.worker == crossing.from
          and run.finish <= crossing.start
      })
  }

  claim never panics
  claim terminates
  claim @is_sound(job, runs) and @pending.crossings == old @pending.crossings
  claim if result {
    crossing = @pending.crossings[old @pending.next]
    @pending.next == old @pending.next + 1
      and crossing.finish <= now
      and sends_only(old @sent, @sent, crossing.need)
      and is_settled(job, runs, @sent, crossing.need, crossing.finish)
      and ((old @sent).has(crossing.need)
        or (@sent.get(crossing.need)?.crossing.finish else 0) <= crossing.finish)
  } else {
    identical(@sent, old @sent)
      and @pending.next == old @pending.next
      and every at in @pending.next..@pending.crossings.size { @pending.crossings[at].finish > now }
  }

  crossing = @pending.take_by(now) else return false

  // Its own place is still free, since all that were sent before it left room for it.
  prove leaves_room(job, @pending, crossing)

  prove is_open(job, @pending, @traffic, crossing)
  _ = @supply(job, runs, by_task, crossing.need) else panic("a crossing fits where it was booked")
  true
}

// Whether the crossing could be sent.
spec fn is_open(job: Job, pending: Pending, traffic: Traffic, crossing: Crossing) -> Bool {
  leaves_room(job, pending, crossing) and every channel: ChannelId {
    if crossing.holds(job, channel) { traffic.is_free(channel, crossing.start, crossing.finish) }
  }
}

// Whether the run could send the crossing.
spec fn can_send(job: Job, run: Run, need: Need, crossing: Crossing) -> Bool {
  crossing.need == need
    and crossing.takes_its_time(job)
    and run.worker == crossing.from
    and run.finish <= crossing.start
}

spec fn Supply.is_as_good_as(self, due: Int) -> Bool {
  @crossing.from == @crossing.need.worker or @crossing.finish <= due
}

// Gets an input on its way, unless it is already. Returns none if no run can get it there.
pub fn Dispatcher.supply(
  edit self,
  job: Job,
  runs: [Run],
  by_task: [Sources],
  need: Need,
) -> Supply? {
  proved require @is_sound(job, runs) and are_listed(job, runs, by_task) and need.is_in(job)
  claim never panics
  claim terminates
  claim @is_sound(job, runs)
    and identical(@pending, old @pending)
    and sends_only(old @sent, @sent, need)
  claim if result is some(supply) {
    supply.meets(job, runs, need) and supply.agrees_with(job, runs, @sent)
  }

  claim if (old @sent).has(need) {
    result is not none
  } else {
    (every crossing: Crossing {
      every run in runs {
        if need.is_for(job, run.task)
            and can_send(job, run, need, crossing)
            and is_open(job, old @pending, old @traffic, crossing) {
          result is some(supply) and supply.is_as_good_as(crossing.finish)
        }
      }
    })
      and every due: Ticks {
        every run in runs {
          if is_direct_source(job, run, need, due) {
            result is some(supply) and supply.is_as_good_as(due)
          }
        }
      }
  }

  if not @sent.is_empty() and @sent.get(need) is some(supply) { return supply }

  input = job.tasks[need.task].inputs[need.input]
  best = try best_source(job, runs, by_task[Int(input.task)], need, @pending, edit @traffic)
  route = best.crossing.route(job)
  if not route.is_empty() {
    prove is_traffic_of(job, @traffic, @sent)
    proof a_late_start_follows_another(job, runs, @traffic, @sent, best)
    @traffic.hold(route, best.crossing.start, best.crossing.finish)
    @sent[need] = best
    prove are_real(job, runs, @sent)
    prove never_clash(job, @sent)
    prove is_traffic_of(job, @traffic, @sent)
  }

  best
}

// It couldn't have left a tick sooner.
spec fn is_earliest(job: Job, runs: [Run], traffic: Traffic, supply: Supply) -> Bool {
  Crossing { start, finish, .. } = supply.crossing
  supply.source < runs.size
    and (start == runs[supply.source].finish or any channel: ChannelId {
      supply.crossing.holds(job, channel) and not traffic.is_free(channel, start - 1, finish - 1)
    })
}

proof fn a_late_start_follows_another(
  job: Job,
  runs: [Run],
  traffic: Traffic,
  sent: Sent,
  supply: Supply,
) {
  require is_traffic_of(job, traffic, sent) and is_earliest(job, runs, traffic, supply)
  require runs[supply.source].finish <= supply.crossing.start < supply.crossing.finish
  require every channel: ChannelId {
    if supply.crossing.holds(job, channel) {
      traffic.is_free(channel, supply.crossing.start, supply.crossing.finish)
    }
  }

  claim supply.is_prompt(job, runs, sent)
}

spec fn can_supply(job: Job, runs: [Run], sources: [Source], need: Need) -> Bool {
  need.is_in(job) and every source in sources {
    is_source(runs, Int(job.tasks[need.task].inputs[need.input].task), source)
      and Int(source.worker) < job.workers.size
  }
}

// Picks the run to take an input from.
fn best_source(
  job: Job,
  runs: [Run],
  sources: Sources,
  need: Need,
  pending: Pending,
  edit traffic: Traffic,
) -> Supply? {
  proved require pending.is_for(job) and can_supply(job, runs, sources.all, need)
  claim never panics
  claim terminates
  claim identical(traffic.timelines, old traffic.timelines)
  claim if result is some(supply) { is_sendable(job, runs, need, pending, old traffic, supply) }
  claim every source in sources.all {
    is_no_worse(job, result, runs[source.index], need, pending, old traffic)
  }

  // One on the same worker is always best, since the worker has to finish it first anyway.
  size = job.tasks[need.task].inputs[need.input].size
  if sources.on(need.worker) is some(Source { index, worker: from, finish }) {
    return Supply { source: index, crossing: Crossing { need, from, size, start: finish, finish } }
  }

  for shortlist in sources.shortlists(job, need.worker) {
    decreases _rest.unlisted()

    best = best_sender(job, runs, shortlist.sources, need, pending, edit traffic)
    proof shortlist.times_the_rest(job, sources.all, size, need.worker)
    to_beat = if best is some(supply) { supply.crossing.finish - 1 } else { Int.max_value() }
    BestCase { route, ready, length, due } =
      shortlist.best_case_of_rest(job, need, to_beat) else return best

    // Any crossing that's open to one of the rest would be a gap for the best case too.
    prove every source in sources.all {
      shortlist.sources.has(source) or every crossing: Crossing {
        if can_send(job, runs[source.index], need, crossing)
            and is_open(job, pending, old traffic, crossing) {
          crossing.start >= ready
            and crossing.finish == crossing.start + length
            and traffic.is_clear(route, crossing.start, crossing.finish)
        }
      }
    }

    if traffic.earliest_start(route, ready, length, due) is none { return best }
  }

  best_sender(job, runs, sources.all, need, pending, edit traffic)
}

// A tie goes to the first.
fn best_sender(
  job: Job,
  runs: [Run],
  sources: [Source],
  need: Need,
  pending: Pending,
  edit traffic: Traffic,
) -> Supply? {
  proved require pending.is_for(job) and can_supply(job, runs, sources, need)
  proved require every source in sources { source.worker != need.worker }
  claim never panics
  claim terminates
  claim identical(traffic.timelines, old traffic.timelines)
  claim if result is some(supply) { is_sendable(job, runs, need, pending, old traffic, supply) }
  claim every source in sources {
    is_no_worse(job, result, runs[source.index], need, pending, old traffic)
  }

  var best: Supply? = none
  for at, source in sources {
    invariant identical(traffic.timelines, old traffic.timelines)
    invariant if best is some(supply) { is_sendable(job, runs, need, pending, old traffic, supply) }
    invariant if best is some(supply) { supply.crossing.from != supply.crossing.need.worker }
    invariant every done in 0..at {
      is_no_worse(job, best, runs[sources[done].index], need, pending, old traffic)
    }

    supply = earliest_supply(job, runs, source.index, need, pending, edit traffic) else continue
    prove supply.crossing.from != supply.crossing.need.worker
    if best is some(other) and other.crossing.finish <= supply.crossing.finish { continue }
    best = supply
  }

  best
}

spec fn is_sendable(
  job: Job,
  runs: [Run],
  need: Need,
  pending: Pending,
  traffic: Traffic,
  supply: Supply,
) -> Bool {
  supply.meets(job, runs, need)
    and is_open(job, pending, traffic, supply.crossing)
    and is_earliest(job, runs, traffic, supply)
}

// Whether the run has no way to meet the need that beats `best`.
spec fn is_no_worse(
  job: Job,
  best: Supply?,
  run: Run,
  need: Need,
  pending: Pending,
  traffic: Traffic,
) -> Bool {
  (every crossing: Crossing {
    if can_send(job, run, need, crossing) and is_open(job, pending, traffic, crossing) {
      best is some(supply) and supply.is_as_good_as(crossing.finish)
    }
  })
    and every due: Ticks {
      if is_direct_source(job, run, need, due) {
        best is some(supply) and supply.is_as_good_as(due)
      }
    }
}

// Another source than the draft's may need other channels. Returns none if it would hold up a
// crossing that was booked on those.
fn earliest_supply(
  job: Job,
  runs: [Run],
  source: RunIndex,
  need: Need,
  pending: Pending,
  edit traffic: Traffic,
) -> Supply? {
  proved require pending.is_for(job) and source < runs.size
  proved require need.is_for(job, runs[source].task) and Int(runs[source].worker) < job.workers.size
  claim never panics
  claim terminates
  claim identical(traffic.timelines, old traffic.timelines)
  claim if result is some(supply) {
    supply.source == source and is_sendable(job, runs, need, pending, old traffic, supply)
  }

  claim is_no_worse(job, result, runs[source], need, pending, old traffic)

  from = runs[source].worker
  size = job.tasks[need.task].inputs[need.input].size
  route = job.route(size, from, need.worker)
  length = try job.arrival(size, from, need.worker, 0)
  start = try traffic.earliest_start(route, runs[source].finish, length)
  finish = start + length
  if not route.all(channel => pending.leaves_free(job, channel, finish)) { return none }
  prove start == runs[source].finish or not traffic.is_clear(route, start - 1, finish - 1)
  Supply { source, crossing: Crossing { need, from, size, start, finish } }
}
