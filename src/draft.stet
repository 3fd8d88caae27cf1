// A draft is a list of slots, each of which says when and where a task could run. The searches
// propose one, and the timetable makes a plan of it. Here is what each has to keep true.

import ./job { Input, Job, TaskId, Ticks, WorkerId }

pub data Slot { task: TaskId, worker: WorkerId, start: Ticks, finish: Ticks }

// Its worker is eligible, and it's as long as its task takes there.
pub spec fn takes_its_time(job: Job, slot: Slot) -> Bool {
  Int(slot.task) < job.tasks.size
    and Int(slot.worker) < job.workers.size
    and job.tasks[slot.task].time_on(slot.worker) is some(time)
    and slot.finish - slot.start == time
}

pub spec fn is_free(slots: [Slot], worker: WorkerId, start: Int, finish: Int) -> Bool {
  every slot in slots {
    slot.worker != worker or finish <= slot.start or slot.finish <= start
  }
}

// Whether `source` can get an input to a worker by `due`.
pub spec fn supplies(job: Job, source: Slot, input: Input, worker: WorkerId, due: Int) -> Bool {
  source.task == input.task
    and source.finish + job.transfer_time(input.size, source.worker, worker) <= due
}

pub spec fn has_input(job: Job, slots: [Slot], input: Input, worker: WorkerId, due: Int) -> Bool {
  any source in slots { supplies(job, source, input, worker, due) }
}

pub spec fn has_inputs(job: Job, slots: [Slot], slot: Slot) -> Bool {
  Int(slot.task) < job.tasks.size and every input in job.tasks[slot.task].inputs {
    has_input(job, slots, input, slot.worker, slot.start)
  }
}

// Whether there's room for the slot, and its inputs arrive in time.
pub spec fn fits(job: Job, slots: [Slot], slot: Slot) -> Bool {
  takes_its_time(job, slot)
    and is_free(slots, slot.worker, slot.start, slot.finish)
    and has_inputs(job, slots, slot)
}

// A task may run again only if it's repeatable, and only on another worker.
pub spec fn may_run(job: Job, slots: [Slot], task: TaskId, worker: WorkerId) -> Bool {
  Int(task) < job.tasks.size and every slot in slots {
    slot.task != task or (job.tasks[task].is_repeatable and slot.worker != worker)
  }
}

// Each slot could be added to those before it.
pub spec fn is_workable(job: Job, slots: [Slot]) -> Bool {
  every at, slot in slots {
    fits(job, slots[..at], slot) and may_run(job, slots[..at], slot.task, slot.worker)
  }
}

pub spec fn has_task(slots: [Slot], task: TaskId) -> Bool {
  any slot in slots { slot.task == task }
}

pub spec fn is_complete(job: Job, slots: [Slot]) -> Bool {
  every task in 0..job.tasks.size {
    any slot in slots { Int(slot.task) == task }
  }
}
