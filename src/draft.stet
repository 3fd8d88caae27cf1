// A draft is a list of slots, each of which says when and where a task could run. The searches
// propose one, and the timetable makes a plan of it. Here is what each has to keep true.

import ./job { ChannelId, DataSize, Input, Job, TaskId, Ticks, WorkerId }

pub data Slot { task: TaskId, worker: WorkerId, start: Ticks, finish: Ticks }

// One input of one slot. A task has at most one slot on each worker.
pub data Need { task: TaskId, worker: WorkerId, input: Size }

// When a transfer could hold its channels. A draft has one for each transfer that needs any.
pub data Crossing { need: Need, from: WorkerId, size: DataSize, start: Ticks, finish: Ticks }

pub fn Crossing.route(self, job: Job) -> List<ChannelId> { job.route(@size, @from, @need.worker) }

// Its worker is eligible, and it's as long as its task takes there.
pub spec fn takes_its_time(job: Job, slot: Slot) -> Bool {
  Int(slot.task) < job.tasks.size
    and Int(slot.worker) < job.workers.size
    and job.tasks[slot.task].time_on(slot.worker) is some(time)
    and slot.finish - slot.start == time
}

pub spec fn may_start(job: Job, slot: Slot) -> Bool {
  Int(slot.task) < job.tasks.size and slot.start >= job.tasks[slot.task].earliest_start
}

pub spec fn is_free(slots: [Slot], worker: WorkerId, start: Int, finish: Int) -> Bool {
  every slot in slots {
    slot.worker != worker or finish <= slot.start or slot.finish <= start
  }
}

// Whether `source` can get an input to a worker by `due`.
pub spec fn supplies(job: Job, source: Slot, input: Input, worker: WorkerId, due: Int) -> Bool {
  source.task == input.task
    and source.finish + job.transfer_time(input.size, source.worker, worker) <= due
}

pub spec fn has_input(job: Job, slots: [Slot], input: Input, worker: WorkerId, due: Int) -> Bool {
  any source in slots { supplies(job, source, input, worker, due) }
}

pub spec fn has_inputs(job: Job, slots: [Slot], slot: Slot) -> Bool {
  Int(slot.task) < job.tasks.size and every input in job.tasks[slot.task].inputs {
    has_input(job, slots, input, slot.worker, slot.start)
  }
}

// Whether the slot may start, there's room for it, and its inputs arrive in time.
pub spec fn fits(job: Job, slots: [Slot], slot: Slot) -> Bool {
  takes_its_time(job, slot)
    and may_start(job, slot)
    and is_free(slots, slot.worker, slot.start, slot.finish)
    and has_inputs(job, slots, slot)
}

// A task may run again only if it's repeatable, and only on another worker.
pub spec fn may_run(job: Job, slots: [Slot], task: TaskId, worker: WorkerId) -> Bool {
  Int(task) < job.tasks.size and every slot in slots {
    slot.task != task or (job.tasks[task].is_repeatable and slot.worker != worker)
  }
}

// Each slot could be added to those before it.
pub spec fn is_workable(job: Job, slots: [Slot]) -> Bool {
  every at, slot in slots {
    fits(job, slots[..at], slot) and may_run(job, slots[..at], slot.task, slot.worker)
  }
}

pub spec fn has_task(slots: [Slot], task: TaskId) -> Bool {
  any slot in slots { slot.task == task }
}

pub spec fn is_complete(job: Job, slots: [Slot]) -> Bool {
  every task in 0..job.tasks.size {
    any slot in slots { Int(slot.task) == task }
  }
}

// Each slot ends before the next on its worker starts.
pub spec fn are_in_worker_order(slots: [Slot]) -> Bool {
  every later in 0..slots.size {
    every earlier in 0..later {
      if slots[earlier].worker == slots[later].worker {
        slots[earlier].finish <= slots[later].start
      }
    }
  }
}

// All that it takes to make a plan.
pub spec fn is_ready(job: Job, slots: [Slot]) -> Bool {
  is_workable(job, slots) and is_complete(job, slots) and are_in_worker_order(slots)
}

pub spec fn Need.is_of(self, task: TaskId, worker: WorkerId, input: Int) -> Bool {
  @task == task and @worker == worker and @input == input
}

pub spec fn Need.is_in(self, job: Job) -> Bool {
  Int(@task) < job.tasks.size and @input < job.tasks[@task].inputs.size
}

// Whether the need is for that task's result.
pub spec fn Need.is_for(self, job: Job, task: TaskId) -> Bool {
  @is_in(job) and job.tasks[@task].inputs[@input].task == task
}

pub spec fn Crossing.holds(self, job: Job, channel: ChannelId) -> Bool {
  job.holds(@size, @from, @need.worker, channel)
}

pub spec fn Crossing.queues(self, job: Job) -> Bool { job.queues(@size, @from, @need.worker) }

// It carries all of its input, and is as long as that takes.
pub spec fn Crossing.takes_its_time(self, job: Job) -> Bool {
  @need.is_in(job)
    and @size == job.tasks[@need.task].inputs[@need.input].size
    and Int(@from) < job.workers.size
    and @finish - @start == job.transfer_time(@size, @from, @need.worker)
}

pub spec fn Crossing.is_in_the_way(
  self,
  job: Job,
  channel: ChannelId,
  start: Int,
  finish: Int,
) -> Bool {
  @holds(job, channel) and @start < finish and start < @finish
}

pub spec fn is_channel_free(
  job: Job,
  crossings: [Crossing],
  channel: ChannelId,
  start: Int,
  finish: Int,
) -> Bool {
  every crossing in crossings { not crossing.is_in_the_way(job, channel, start, finish) }
}

pub spec fn share_a_channel(job: Job, a: Crossing, b: Crossing) -> Bool {
  any channel: ChannelId { a.holds(job, channel) and b.holds(job, channel) }
}

pub spec fn are_apart(job: Job, a: Crossing, b: Crossing) -> Bool {
  a.finish <= b.start or b.finish <= a.start or not share_a_channel(job, a, b)
}

pub spec fn never_clash(job: Job, crossings: [Crossing]) -> Bool {
  every later in 0..crossings.size {
    every earlier in 0..later { are_apart(job, crossings[earlier], crossings[later]) }
  }
}

// One of the slots has its data ready in time.
pub spec fn has_sender(job: Job, slots: [Slot], crossing: Crossing) -> Bool {
  any slot in slots {
    crossing.need.is_for(job, slot.task)
      and slot.worker == crossing.from
      and slot.finish <= crossing.start
  }
}

// It arrives in time for the slot that needs it.
pub spec fn has_receiver(slots: [Slot], crossing: Crossing) -> Bool {
  any slot in slots {
    slot.task == crossing.need.task
      and slot.worker == crossing.need.worker
      and crossing.finish <= slot.start
  }
}

pub spec fn joins_slots(job: Job, slots: [Slot], crossing: Crossing) -> Bool {
  crossing.takes_its_time(job)
    and crossing.queues(job)
    and has_sender(job, slots, crossing)
    and has_receiver(slots, crossing)
}

// Whether an input can be on a worker by `due` without needing a channel.
pub spec fn has_direct_input(
  job: Job,
  slots: [Slot],
  input: Input,
  worker: WorkerId,
  due: Int,
) -> Bool {
  any source in slots {
    supplies(job, source, input, worker, due) and not job.queues(input.size, source.worker, worker)
  }
}

pub spec fn has_crossing(
  crossings: [Crossing],
  task: TaskId,
  worker: WorkerId,
  input: Int,
) -> Bool {
  any crossing in crossings { crossing.need.is_of(task, worker, input) }
}

// Each of the slot's inputs has a crossing, or needs none.
pub spec fn is_routed(job: Job, earlier: [Slot], crossings: [Crossing], slot: Slot) -> Bool {
  Int(slot.task) < job.tasks.size and every at, input in job.tasks[slot.task].inputs {
    has_crossing(crossings, slot.task, slot.worker, at)
      or has_direct_input(job, earlier, input, slot.worker, slot.start)
  }
}

pub spec fn are_routed(job: Job, slots: [Slot], crossings: [Crossing]) -> Bool {
  every at, slot in slots { is_routed(job, slots[..at], crossings, slot) }
}

// The crossings get the slots their inputs, and no two have a channel at once.
pub spec fn are_connected(job: Job, slots: [Slot], crossings: [Crossing]) -> Bool {
  opaque

  never_clash(job, crossings)
    and (every crossing in crossings { joins_slots(job, slots, crossing) })
    and are_routed(job, slots, crossings)
}

pub spec fn are_in_time_order(slots: [Slot]) -> Bool { slots.sorted(is_sooner) }

fn is_sooner(a: Slot, b: Slot) -> Bool { (a.start, a.finish) < (b.start, b.finish) }

pub fn is_sorted(slots: [Slot]) -> Bool {
  claim result == are_in_time_order(slots)

  for at in 1..slots.size {
    if is_sooner(slots[at], slots[at - 1]) { return false }
  }

  true
}

// The sort is stable, which keeps a task that takes no time after any inputs that take none either.
pub fn in_time_order(job: Job, slots: [Slot]) -> List<Slot> {
  proved require is_workable(job, slots) and is_complete(job, slots)
  claim is_permutation(result, slots) and are_in_time_order(result)
  claim is_ready(job, result) and keeps_sources_first(slots, result)

  sorted = slots.sorted_by(slot => (slot.start, slot.finish))
  proof sorting_keeps_it_workable(job, slots, sorted)
  sorted
}

// A slot that was listed before another, and ends by the time that starts, is still before it.
pub spec fn keeps_sources_first(slots: [Slot], sorted: [Slot]) -> Bool {
  opaque

  every at, slot in sorted {
    every listed in 0..slots.size {
      every source in 0..listed {
        if slots[listed] == slot and slots[source].finish <= slot.start {
          sorted[..at].has(slots[source])
        }
      }
    }
  }
}

proof fn sorting_keeps_it_workable(job: Job, slots: [Slot], sorted: [Slot]) {
  require is_workable(job, slots)
  require keeps_ties(sorted, slots, is_sooner) and are_in_time_order(sorted)
  claim is_workable(job, sorted)
    and are_in_worker_order(sorted)
    and keeps_sources_first(slots, sorted)

  prove every slot in sorted { takes_its_time(job, slot) }
  prove slots.all_distinct(slot => slot)
  prove every at, slot in sorted {
    every listed in 0..slots.size {
      every source in 0..listed {
        if slots[listed] == slot and slots[source].finish <= slot.start {
          sorted[..at].has(slots[source])
        }
      }
    }
  } by {
    // A source could only end up later if the two tie, and ties keep their order.
    if sorted.find(slots[source]) is some(moved) and at < moved {
      tied_items_kept_order(sorted, slots, at, moved, is_sooner)
    }
  }

  prove every at, slot in sorted { has_inputs(job, sorted[..at], slot) } by {
    if slots.find(slot) is some(listed) { prove has_inputs(job, slots[..listed], slot) }
  }
}

pub proof fn sorting_keeps_it_connected(
  job: Job,
  slots: [Slot],
  sorted: [Slot],
  crossings: [Crossing],
) {
  require is_permutation(sorted, slots) and keeps_sources_first(slots, sorted)
  require are_connected(job, slots, crossings)
  claim are_connected(job, sorted, crossings)

  prove every at, slot in sorted { is_routed(job, sorted[..at], crossings, slot) } by {
    if slots.find(slot) is some(listed) { prove is_routed(job, slots[..listed], crossings, slot) }
  }
}
