// Tries a task on a worker, in a job with channels. Its inputs may queue behind each other, so they
// have to be booked to find out when it could start. A trial keeps those bookings to itself.

import ./board { Board }
import ./draft { Crossing, Need, Slot }
import ./job { Job, TaskId, Ticks, WorkerId }
import ./traffic { Traffic }

pub type Trial {
  worker: WorkerId,
  pub readonly slots: List<Slot>,
  pub readonly crossings: List<Crossing>,
  traffic: Traffic,  // Just that of its own crossings.
}

// Returns none if the worker isn't eligible, or the times don't fit in an Int.
pub fn of(job: Job, board: Board, edit booked: Traffic, task: TaskId, worker: WorkerId) -> Trial? {
  var trial = Trial { worker, slots: [], crossings: [], traffic: Traffic() }
  _ = try trial.add(job, board, edit booked, task)
  trial
}

// When its last slot ends.
pub fn Trial.finish(self) -> Ticks { @slots[@slots.size - 1].finish }

pub fn Trial.book(
  self,
  job: Job,
  edit board: Board,
  edit booked: Traffic,
  edit crossings: List<Crossing>,
) {
  for slot in @slots { board.book(job, slot) }
  for crossing in @crossings {
    booked.hold(crossing.route(job), crossing.start, crossing.finish)
    crossings.push(crossing)
  }
}

fn Trial.add(edit self, job: Job, board: Board, edit booked: Traffic, task: TaskId) -> Slot? {
  time = try job.tasks[task].time_on(@worker)
  var ready: Ticks = 0
  for input in inputs_as_ready(job, board, task) {
    need = Need { task, worker: @worker, input }
    ready = max(ready, try @fetch(job, board, edit booked, need))
  }

  start = try board.earliest_start(@worker, ready, time)
  slot = Slot { task, worker: @worker, start, finish: start + time }
  @slots.push(slot)
  slot
}

// The positions of a task's inputs, in the order that they're ready. Ties keep their order.
fn inputs_as_ready(job: Job, board: Board, task: TaskId) -> List<Size> {
  inputs = job.tasks[task].inputs
  var ready: List<(Ticks, Size)> =
    List.filled_by(inputs.size, at => (board.first_finish(inputs[at].task), at))
  ready.sort()
  ready.map(((_, at)) => at)
}

// Gets an input from whichever source has it here first, and returns when that is.
fn Trial.fetch(edit self, job: Job, board: Board, edit booked: Traffic, need: Need) -> Ticks? {
  input = job.tasks[need.task].inputs[need.input]
  var best: Crossing? = none
  for source in board.slots_of(input.task) {
    route = job.route(input.size, source.worker, @worker)
    length = job.arrival(input.size, source.worker, @worker, 0) else continue
    start = @traffic.earliest_start_beside(edit booked, route, source.finish, length) else continue
    if best is some(other) and other.finish <= start + length { continue }
    best = Crossing { need, from: source.worker, size: input.size, start, finish: start + length }
  }

  crossing = try best
  route = crossing.route(job)
  if not route.is_empty() {
    @traffic.hold(route, crossing.start, crossing.finish)
    @crossings.push(crossing)
  }

  crossing.finish
}
