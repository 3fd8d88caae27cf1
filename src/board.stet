// A timetable while it's being filled in.

import ./draft { Slot }
import ./job { DataSize, Input, Job, TaskId, Ticks, WorkerId }
import ./sources { Source, Sources }
import ./timeline { Timeline }

pub type Board {
  pub readonly slots: List<Slot>,  // In the order that they were booked.
  by_task: List<Sources>,
  timelines: List<Timeline>,
}
  // The other two lists only make it quicker to answer questions about `slots`.
  claim every index, slot in @slots {
    Int(slot.worker) < @timelines.size
      and Int(slot.task) < @by_task.size
      and @by_task[Int(slot.task)].all.has(source_of(index, slot))
  }

  claim every task, sources in @by_task {
    every source in sources.all { is_source(@slots, task, source) }
  }

  claim every worker: WorkerId, start: Ticks, finish: Ticks {
    if Int(worker) < @timelines.size and start <= finish {
      @timelines[Int(worker)].is_idle(start, finish) == draft.is_free(@slots, worker, start, finish)
    }
  }

fn source_of(index: Size, slot: Slot) -> Source {
  Source { index, worker: slot.worker, finish: slot.finish }
}

pub spec fn is_source(slots: [Slot], task: Int, source: Source) -> Bool {
  slots.get(source.index) is some(slot)
    and Int(slot.task) == task
    and slot.worker == source.worker
    and slot.finish == source.finish
}

pub spec fn Board.is_for(self, job: Job) -> Bool {
  @by_task.size == job.tasks.size and @timelines.size == job.workers.size
}

pub fn Board.new(job: Job) -> Board {
  claim result.is_for(job) and result.slots.is_empty()

  Board {
    slots: [],
    by_task: List.filled(job.tasks.size, Sources()),
    timelines: List.filled(job.workers.size, Timeline()),
  }
}

// The soonest that an input can be on a worker. Returns none if that doesn't fit in an Int.
inline fn Board.arrival(self, job: Job, input: Input, worker: WorkerId) -> Ticks? {
  proved require @is_for(job) and Int(input.task) < job.tasks.size
  claim never panics
  claim every due: Ticks {
    draft.has_input(job, @slots, input, worker, due) == (result is some(soonest) and soonest <= due)
  }

  sources = @by_task[Int(input.task)]
  if not sources.are_few() and sources.shortlist(job, worker) is some(shortlist) {
    return first_arrival(job, shortlist.sources, input.size, worker)
  }

  first_arrival(job, sources.all, input.size, worker)
}

fn first_arrival(job: Job, sources: [Source], size: DataSize, worker: WorkerId) -> Ticks? {
  proved require every source in sources { Int(source.worker) < job.workers.size }
  claim never panics
  claim every source in sources {
    arrival_from(job, source, size, worker) >= (result else Int.max_value() + 1)
  }

  claim result is none
    or any source in sources { result == arrival_from(job, source, size, worker) }

  var soonest: Ticks? = none
  for source in sources {
    arrival = job.arrival(size, source.worker, worker, source.finish) else continue
    soonest = min(arrival, soonest else arrival)
  }

  soonest
}

spec fn arrival_from(job: Job, source: Source, size: DataSize, worker: WorkerId) -> Int {
  source.finish + job.transfer_time(size, source.worker, worker)
}

// The soonest that they all can. This and `arrival` are the search's inner loop, and ordinary jobs
// take a few percent longer unless they're inlined.
pub inline fn Board.last_arrival(self, job: Job, inputs: [Input], worker: WorkerId) -> Ticks? {
  proved require @is_for(job) and every input in inputs { Int(input.task) < job.tasks.size }
  claim never panics
  claim every due: Ticks {
    (result is some(last) and last <= due)
      == every input in inputs { draft.has_input(job, @slots, input, worker, due) }
  }

  var last: Ticks = 0
  for at, input in inputs {
    // `last` is the soonest that the inputs so far can all be there.
    invariant every due: Ticks {
      (last <= due)
        == every done in 0..at { draft.has_input(job, @slots, inputs[done], worker, due) }
    }

    last = max(last, try @arrival(job, input, worker))
  }

  last
}

// Whether an input can be on a worker by `due`.
pub fn Board.arrives_by(self, job: Job, input: Input, worker: WorkerId, due: Ticks) -> Bool {
  proved require @is_for(job)
  claim result == draft.has_input(job, @slots, input, worker, due)

  sources = @by_task[Int(input.task)]
  if not sources.are_few() {
    return @arrival(job, input, worker) is some(time) and time <= due
  }

  sources.all.any(source => job.arrives_by(input.size, source.worker, worker, source.finish, due))
}

// The first idle time on a worker that holds the task, once it may start and its inputs have
// arrived. Returns none if the worker isn't eligible, or the times don't fit in an Int.
pub fn Board.earliest_slot(self, job: Job, task: TaskId, worker: WorkerId) -> Slot? {
  proved require @is_for(job)
  claim if result is some(slot) {
    slot.task == task and slot.worker == worker and draft.fits(job, @slots, slot)
  }

  claim every other: Slot {
    if other.task == task and other.worker == worker and draft.fits(job, @slots, other) {
      result is some(slot) and slot.finish <= other.finish
    }
  }

  time = try job.tasks[task].time_on(worker)
  arrival = try @last_arrival(job, job.tasks[task].inputs, worker)
  ready = max(arrival, job.tasks[task].earliest_start)
  start = try @timelines[Int(worker)].earliest_start(ready, time)
  Slot { task, worker, start, finish: start + time }
}

pub fn Board.earliest_start(self, worker: WorkerId, ready: Ticks, length: Ticks) -> Ticks? {
  claim if result is some(start) {
    start >= ready
      and start + length <= Int.max_value()
      and draft.is_free(@slots, worker, start, start + length)
  }

  claim every other: Ticks {
    if other >= ready
        and other + length <= Int.max_value()
        and draft.is_free(@slots, worker, other, other + length) {
      result is some(start) and start <= other
    }
  }

  @timelines[Int(worker)].earliest_start(ready, length)
}

pub fn Board.latest_start(self, worker: WorkerId, due: Ticks, length: Ticks) -> Ticks? {
  claim if result is some(start) {
    start + length <= due and draft.is_free(@slots, worker, start, start + length)
  }

  @timelines[Int(worker)].latest_start(due, length)
}

pub fn Board.sources_of(self, task: TaskId) -> read Sources {
  claim every source in result.all { is_source(@slots, Int(task), source) }
  claim every slot in @slots {
    slot.task != task or any source in result.all { source.worker == slot.worker }
  }

  @by_task[Int(task)]
}

// When a task's result is first ready, on any worker.
pub fn Board.first_finish(self, task: TaskId) -> Ticks {
  proved require draft.has_task(@slots, task)
  claim never panics

  @sources_of(task).first_finish() else panic("a task is booked after its inputs")
}

pub fn Board.book(edit self, job: Job, slot: Slot) {
  proved require @is_for(job) and draft.fits(job, @slots, slot)
  proved require draft.may_run(job, @slots, slot.task, slot.worker)
  claim never panics
  claim if draft.is_workable(job, old @slots) { draft.is_workable(job, @slots) }
  claim @slots == old @slots + [slot]
  claim @is_for(job)

  @timelines[Int(slot.worker)].reserve(slot.start, slot.finish)
  @by_task[Int(slot.task)].add(source_of(@slots.size, slot))
  @slots.push(slot)
}
