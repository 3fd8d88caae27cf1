// A timetable while it's being filled in.

import ./draft { Slot }
import ./job { Input, Job, TaskId, Ticks, WorkerId }
import ./timeline { Timeline }

pub type Board {
  pub readonly slots: List<Slot>,  // In the order that they were booked.
  by_task: List<List<Slot>>,
  timelines: List<Timeline>,
}
  // The other two lists only make it quicker to answer questions about `slots`.
  claim every slot in @slots {
    Int(slot.worker) < @timelines.size
      and Int(slot.task) < @by_task.size
      and @by_task[Int(slot.task)].has(slot)
  }

  claim every task, slots in @by_task {
    every slot in slots { Int(slot.task) == task and @slots.has(slot) }
  }

  claim every worker: WorkerId, start: Ticks, finish: Ticks {
    if Int(worker) < @timelines.size and start <= finish {
      @timelines[Int(worker)].is_idle(start, finish) == draft.is_free(@slots, worker, start, finish)
    }
  }

pub spec fn Board.is_for(self, job: Job) -> Bool {
  @by_task.size == job.tasks.size and @timelines.size == job.workers.size
}

pub fn Board.new(job: Job) -> Board {
  claim result.is_for(job) and result.slots.is_empty()

  Board {
    slots: [],
    by_task: List.filled(job.tasks.size, List<Slot>()),
    timelines: List.filled(job.workers.size, Timeline()),
  }
}

// The soonest that an input can be on a worker. Returns none if that doesn't fit in an Int.
fn Board.arrival(self, job: Job, input: Input, worker: WorkerId) -> Ticks? {
  proved require @is_for(job) and Int(input.task) < job.tasks.size
  claim never panics
  claim every due: Ticks {
    draft.has_input(job, @slots, input, worker, due) == (result is some(soonest) and soonest <= due)
  }

  var soonest: Ticks? = none
  sources = @by_task[Int(input.task)]
  for at, slot in sources {
    invariant if soonest is some(time) { draft.has_input(job, sources, input, worker, time) }
    invariant every done in 0..at {
      time = sources[done].finish + job.transfer_time(input.size, sources[done].worker, worker)
      time >= (soonest else Int.max_value() + 1)
    }

    arrival = job.arrival(input.size, slot.worker, worker, slot.finish) else continue
    soonest = min(arrival, soonest else arrival)
  }

  soonest
}

// The soonest that they all can.
pub fn Board.last_arrival(self, job: Job, inputs: [Input], worker: WorkerId) -> Ticks? {
  proved require @is_for(job) and every input in inputs { Int(input.task) < job.tasks.size }
  claim never panics
  claim every due: Ticks {
    (result is some(last) and last <= due)
      == every input in inputs { draft.has_input(job, @slots, input, worker, due) }
  }

  var last: Ticks = 0
  for at, input in inputs {
    invariant every due: Ticks {
      (last <= due)
        == every done in 0..at { draft.has_input(job, @slots, inputs[done], worker, due) }
    }

    last = max(last, try @arrival(job, input, worker))
  }

  last
}

// Whether an input can be on a worker by `due`.
pub fn Board.arrives_by(self, job: Job, input: Input, worker: WorkerId, due: Ticks) -> Bool {
  proved require @is_for(job)
  claim result == draft.has_input(job, @slots, input, worker, due)

  @by_task[Int(input.task)].any(
    slot => job.arrives_by(input.size, slot.worker, worker, slot.finish, due)
  )
}

// The first idle time on a worker that holds the task, once it may start and its inputs have
// arrived. Returns none if the worker isn't eligible, or the times don't fit in an Int.
pub fn Board.earliest_slot(self, job: Job, task: TaskId, worker: WorkerId) -> Slot? {
  proved require @is_for(job)
  claim if result is some(slot) {
    slot.task == task and slot.worker == worker and draft.fits(job, @slots, slot)
  }

  claim every other: Slot {
    if other.task == task and other.worker == worker and draft.fits(job, @slots, other) {
      result is some(slot) and slot.finish <= other.finish
    }
  }

  time = try job.tasks[task].time_on(worker)
  arrival = try @last_arrival(job, job.tasks[task].inputs, worker)
  ready = max(arrival, job.tasks[task].earliest_start)
  start = try @timelines[Int(worker)].earliest_start(ready, time)
  Slot { task, worker, start, finish: start + time }
}

pub fn Board.earliest_start(self, worker: WorkerId, ready: Ticks, length: Ticks) -> Ticks? {
  claim if result is some(start) {
    start >= ready
      and start + length <= Int.max_value()
      and draft.is_free(@slots, worker, start, start + length)
  }

  claim every other: Ticks {
    if other >= ready
        and other + length <= Int.max_value()
        and draft.is_free(@slots, worker, other, other + length) {
      result is some(start) and start <= other
    }
  }

  @timelines[Int(worker)].earliest_start(ready, length)
}

pub fn Board.latest_start(self, worker: WorkerId, due: Ticks, length: Ticks) -> Ticks? {
  claim if result is some(start) {
    start + length <= due and draft.is_free(@slots, worker, start, start + length)
  }

  @timelines[Int(worker)].latest_start(due, length)
}

// In the order that they were booked.
pub fn Board.slots_of(self, task: TaskId) -> [Slot] {
  claim every slot: Slot { result.has(slot) == (slot.task == task and @slots.has(slot)) }

  @by_task[Int(task)]
}

// When a task's result is first ready, on any worker.
pub fn Board.first_finish(self, task: TaskId) -> Ticks {
  proved require draft.has_task(@slots, task)
  claim never panics

  first =
    @slots_of(task).min_by(slot => slot.finish) else panic("a task is booked after its inputs")
  first.finish
}

pub fn Board.book(edit self, job: Job, slot: Slot) {
  proved require @is_for(job) and draft.fits(job, @slots, slot)
  proved require draft.may_run(job, @slots, slot.task, slot.worker)
  claim never panics
  claim if draft.is_workable(job, old @slots) { draft.is_workable(job, @slots) }
  claim @slots == old @slots + [slot]
  claim @is_for(job)

  @timelines[Int(slot.worker)].reserve(slot.start, slot.finish)
  @by_task[Int(slot.task)].push(slot)
  @slots.push(slot)
}
