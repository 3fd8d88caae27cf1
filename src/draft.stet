// A draft is a list of slots, each of which says when and where a task could run. The searches
// propose one, and the timetable makes a plan of it. Here is what each has to keep true.

import ./job { ChannelId, DataSize, Input, Job, TaskId, Ticks, WorkerId }

pub data Slot { task: TaskId, worker: WorkerId, start: Ticks, finish: Ticks }

// One input of one slot. A task has at most one slot on each worker.
pub data Need { task: TaskId, worker: WorkerId, input: Size }

// When a transfer could hold its channels. A draft has one for each transfer that needs any.
pub data Crossing { need: Need, from: WorkerId, size: DataSize, start: Ticks, finish: Ticks }

pub fn Crossing.route(self, job: Job) -> List<ChannelId> { job.route(@size, @from, @need.worker) }

// Its worker is eligible, and it's as long as its task takes there.
pub spec fn takes_its_time(job: Job, slot: Slot) -> Bool {
  Int(slot.task) < job.tasks.size
    and Int(slot.worker) < job.workers.size
    and job.tasks[slot.task].time_on(slot.worker) is some(time)
    and slot.finish - slot.start == time
}

pub spec fn is_free(slots: [Slot], worker: WorkerId, start: Int, finish: Int) -> Bool {
  every slot in slots {
    slot.worker != worker or finish <= slot.start or slot.finish <= start
  }
}

// Whether `source` can get an input to a worker by `due`.
pub spec fn supplies(job: Job, source: Slot, input: Input, worker: WorkerId, due: Int) -> Bool {
  source.task == input.task
    and source.finish + job.transfer_time(input.size, source.worker, worker) <= due
}

pub spec fn has_input(job: Job, slots: [Slot], input: Input, worker: WorkerId, due: Int) -> Bool {
  any source in slots { supplies(job, source, input, worker, due) }
}

pub spec fn has_inputs(job: Job, slots: [Slot], slot: Slot) -> Bool {
  Int(slot.task) < job.tasks.size and every input in job.tasks[slot.task].inputs {
    has_input(job, slots, input, slot.worker, slot.start)
  }
}

// Whether there's room for the slot, and its inputs arrive in time.
pub spec fn fits(job: Job, slots: [Slot], slot: Slot) -> Bool {
  takes_its_time(job, slot)
    and is_free(slots, slot.worker, slot.start, slot.finish)
    and has_inputs(job, slots, slot)
}

// A task may run again only if it's repeatable, and only on another worker.
pub spec fn may_run(job: Job, slots: [Slot], task: TaskId, worker: WorkerId) -> Bool {
  Int(task) < job.tasks.size and every slot in slots {
    slot.task != task or (job.tasks[task].is_repeatable and slot.worker != worker)
  }
}

// Each slot could be added to those before it.
pub spec fn is_workable(job: Job, slots: [Slot]) -> Bool {
  every at, slot in slots {
    fits(job, slots[..at], slot) and may_run(job, slots[..at], slot.task, slot.worker)
  }
}

pub spec fn has_task(slots: [Slot], task: TaskId) -> Bool {
  any slot in slots { slot.task == task }
}

pub spec fn is_complete(job: Job, slots: [Slot]) -> Bool {
  every task in 0..job.tasks.size {
    any slot in slots { Int(slot.task) == task }
  }
}

// Each slot ends before the next on its worker starts.
pub spec fn takes_turns(slots: [Slot]) -> Bool {
  every later in 0..slots.size {
    every earlier in 0..later {
      if slots[earlier].worker == slots[later].worker {
        slots[earlier].finish <= slots[later].start
      }
    }
  }
}

// All that it takes to make a plan.
pub spec fn is_ready(job: Job, slots: [Slot]) -> Bool {
  is_workable(job, slots) and is_complete(job, slots) and takes_turns(slots)
}

pub spec fn are_in_time_order(slots: [Slot]) -> Bool { slots.sorted(is_sooner) }

fn is_sooner(a: Slot, b: Slot) -> Bool { (a.start, a.finish) < (b.start, b.finish) }

pub fn is_sorted(slots: [Slot]) -> Bool {
  claim result == are_in_time_order(slots)

  for at in 1..slots.size {
    if is_sooner(slots[at], slots[at - 1]) { return false }
  }

  true
}

// The sort is stable, which keeps a task that takes no time after any inputs that take none either.
pub fn in_time_order(job: Job, slots: [Slot]) -> List<Slot> {
  proved require is_workable(job, slots) and is_complete(job, slots)
  claim is_permutation(result, slots) and are_in_time_order(result)
  claim is_ready(job, result)

  sorted = slots.sorted_by(slot => (slot.start, slot.finish))
  proof sorting_keeps_it_workable(job, slots, sorted)
  sorted
}

proof fn sorting_keeps_it_workable(job: Job, slots: [Slot], sorted: [Slot]) {
  require is_workable(job, slots)
  require keeps_ties(sorted, slots, is_sooner) and are_in_time_order(sorted)
  claim is_workable(job, sorted) and takes_turns(sorted)

  prove every slot in sorted { takes_its_time(job, slot) }
  prove slots.all_distinct(slot => slot)
  prove every at, slot in sorted { has_inputs(job, sorted[..at], slot) } by {
    if slots.find(slot) is some(booked) {
      prove every source in 0..booked {
        if slots[source].finish <= slot.start { sorted[..at].has(slots[source]) }
      } by {
        // A source could only end up later if the two tie, and ties keep their order.
        if sorted.find(slots[source]) is some(moved) and at < moved {
          tied_items_kept_order(sorted, slots, at, moved, is_sooner)
        }
      }
    }
  }
}
