// A timetable while it's being filled in.

import ./job { Input, Job, TaskId, Ticks, WorkerId }
import ./timeline { Timeline }
import ./timetable { Assignment }

pub data Slot { task: TaskId, worker: WorkerId, start: Ticks, finish: Ticks }

pub type Board {
  slots: List<Slot>,  // In the order that they were booked.
  by_task: List<List<Slot>>,
  timelines: List<Timeline>,
}

pub fn Board.new(job: Job) -> Board {
  Board {
    slots: [],
    by_task: List.filled(job.tasks.size, List<Slot>()),
    timelines: List.filled(job.workers.size, Timeline()),
  }
}

// The soonest that an input can be on a worker. Returns none if that doesn't fit in an Int.
fn Board.arrival(self, job: Job, input: Input, worker: WorkerId) -> Ticks? {
  var soonest: Ticks? = none
  for slot in @by_task[Int(input.task)] {
    arrival = job.arrival(input.size, slot.worker, worker, slot.finish) else continue
    soonest = min(arrival, soonest else arrival)
  }

  soonest
}

// Whether an input can be on a worker by `due`.
pub fn Board.arrives_by(self, job: Job, input: Input, worker: WorkerId, due: Ticks) -> Bool {
  @by_task[Int(input.task)].any(
    slot => job.arrives_by(input.size, slot.worker, worker, slot.finish, due)
  )
}

// The first idle time on a worker that holds the task, once its inputs have arrived. Returns none
// if the worker isn't eligible, or the times don't fit in an Int.
pub fn Board.earliest_slot(self, job: Job, task: TaskId, worker: WorkerId) -> Slot? {
  time = try job.tasks[task].time_on(worker)
  var ready: Ticks = 0
  for input in job.tasks[task].inputs { ready = max(ready, try @arrival(job, input, worker)) }

  start = try @timelines[Int(worker)].earliest_start(ready, time)
  Slot { task, worker, start, finish: start + time }
}

pub fn Board.latest_start(self, worker: WorkerId, due: Ticks, length: Ticks) -> Ticks? {
  @timelines[Int(worker)].latest_start(due, length)
}

// In the order that they were booked.
pub fn Board.slots_of(self, task: TaskId) -> [Slot] { @by_task[Int(task)] }

pub fn Board.book(edit self, slot: Slot) {
  @timelines[Int(slot.worker)].reserve(slot.start, slot.finish)
  @by_task[Int(slot.task)].push(slot)
  @slots.push(slot)
}

pub fn Board.assignments(self) -> List<Assignment> { in_time_order(@slots) }

// The sort is stable, which keeps a task that takes no time after any inputs that take none either.
pub fn in_time_order(slots: [Slot]) -> List<Assignment> {
  sorted = slots.sorted_by(slot => (slot.start, slot.finish))
  sorted.map(slot => Assignment { task: slot.task, worker: slot.worker })
}
