// Tries tasks on a worker, in a job with channels. Their inputs may queue behind each other, so
// they have to be booked to find out when each could start. A trial keeps those bookings to itself.

import ./board { Board }
import ./draft { Crossing, Need, Slot }
import ./job { Job, TaskId, Ticks, WorkerId }
import ./timeline { Timeline }
import ./traffic { Traffic }

pub type Trial {
  worker: WorkerId,
  due: Ticks,  // It gives up on an input that wouldn't arrive by then.
  pub readonly slots: List<Slot>,
  pub readonly crossings: List<Crossing>,
  // These know only of the trial's own slots and crossings.
  by_task: Map<TaskId, Slot>,
  timeline: Timeline,
  traffic: Traffic,
}

fn Trial.new(worker: WorkerId, due: Ticks) -> Trial {
  Trial {
    worker,
    due,
    slots: [],
    crossings: [],
    by_task: Map(),
    timeline: Timeline(),
    traffic: Traffic(),
  }
}

// Puts each task in turn as early as it can go. Returns none if the worker isn't eligible, an input
// can't be there by `due`, or the times don't fit in an Int.
pub fn of(
  job: Job,
  board: Board,
  edit booked: Traffic,
  tasks: [TaskId],
  worker: WorkerId,
  due: Ticks = Int.max_value(),
) -> Trial? {
  // It can be quicker to send an input than to wait for a copy on this worker. But if the task
  // turns out to start after that copy anyway, the transfer would only hold up others.
  first = try Trial(worker, due).with_tasks(job, board, edit booked, tasks, unsent: Set())
  unsent = first.needless(job, board)
  if unsent.is_empty() { return first }
  Trial(worker, due).with_tasks(job, board, edit booked, tasks, unsent)
}

// When each of a task's inputs could be on a worker, if it were the only one to be sent.
pub fn arrivals(
  job: Job,
  board: Board,
  edit booked: Traffic,
  task: TaskId,
  worker: WorkerId,
) -> List<Ticks?> {
  var empty = Trial(worker, Int.max_value()), arrivals = List<Ticks?>()
  for at, input in job.tasks[task].inputs {
    made = empty.finish_here(board, input.task)
    crossing =
      empty.quickest_crossing(job, board, edit booked, Need { task, worker, input: at }, made)
    arrivals.push(crossing?.finish else made)
  }

  arrivals
}

fn Trial.with_tasks(
  take self,
  job: Job,
  board: Board,
  edit booked: Traffic,
  tasks: [TaskId],
  unsent: Set<Need>,
) -> Trial? {
  for task in tasks { _ = try @add(job, board, edit booked, task, unsent) }
  self
}

// The inputs that are sent, though they're made on this worker before they're needed.
fn Trial.needless(self, job: Job, board: Board) -> Set<Need> {
  var needless = Set<Need>()
  for Crossing { need, .. } in @crossings {
    made = @finish_here(board, job.tasks[need.task].inputs[need.input].task) else continue
    if @by_task.get(need.task) is some(slot) and made <= slot.start { needless.add(need) }
  }

  needless
}

fn Trial.finish_here(self, board: Board, task: TaskId) -> Ticks? {
  if @by_task.get(task) is some(slot) { return slot.finish }
  board.slots_of(task).first_where(slot => slot.worker == @worker)?.finish
}

// When its last slot ends.
pub fn Trial.finish(self) -> Ticks { @slots[@slots.size - 1].finish }

pub fn Trial.book(
  self,
  job: Job,
  edit board: Board,
  edit booked: Traffic,
  edit crossings: List<Crossing>,
) {
  for slot in @slots { board.book(job, slot) }
  for crossing in @crossings {
    booked.hold(crossing.route(job), crossing.start, crossing.finish)
    crossings.push(crossing)
  }
}

fn Trial.add(
  edit self,
  job: Job,
  board: Board,
  edit booked: Traffic,
  task: TaskId,
  unsent: Set<Need>,
) -> Slot? {
  time = try job.tasks[task].time_on(@worker)
  var ready: Ticks = 0
  for input in inputs_as_ready(job, board, task) {
    need = Need { task, worker: @worker, input }
    ready = max(ready, try @fetch(job, board, edit booked, need, unsent))
  }

  start = try @earliest_start(board, ready, time)
  slot = Slot { task, worker: @worker, start, finish: start + time }
  @slots.push(slot)
  @by_task[task] = slot
  @timeline.reserve(slot.start, slot.finish)
  slot
}

// The first time that the worker is idle, both on the board and in the trial.
fn Trial.earliest_start(self, board: Board, ready: Ticks, length: Ticks) -> Ticks? {
  var start = ready
  loop {
    on_board = try board.earliest_start(@worker, start, length)
    start = try @timeline.earliest_start(on_board, length)
    if start == on_board { return start }
  }
}

// The positions of a task's inputs, in the order that they're ready. Ties keep their order.
fn inputs_as_ready(job: Job, board: Board, task: TaskId) -> List<Size> {
  inputs = job.tasks[task].inputs
  var ready: List<(Ticks, Size)> =
    List.filled_by(inputs.size, at => (board.first_finish(inputs[at].task), at))
  ready.sort()
  ready.map(((_, at)) => at)
}

// Gets an input from whichever source has it here first, and returns when that is.
fn Trial.fetch(
  edit self,
  job: Job,
  board: Board,
  edit booked: Traffic,
  need: Need,
  unsent: Set<Need>,
) -> Ticks? {
  made = @finish_here(board, job.tasks[need.task].inputs[need.input].task)
  if made is not none and unsent.has(need) { return made }

  crossing = @quickest_crossing(job, board, edit booked, need, made) else return made
  route = crossing.route(job)
  if not route.is_empty() {
    @traffic.hold(route, crossing.start, crossing.finish)
    @crossings.push(crossing)
  }

  crossing.finish
}

// Of those that would arrive before the input is `made` here. A tie goes to the source that was
// booked first.
fn Trial.quickest_crossing(
  edit self,
  job: Job,
  board: Board,
  edit booked: Traffic,
  need: Need,
  made: Ticks?,
) -> Crossing? {
  input = job.tasks[need.task].inputs[need.input]
  var best: Crossing? = none, due: Int = @due
  if made is some(finish) { due = min(due, finish - 1) }
  for source in board.slots_of(input.task) {
    if source.worker == @worker or source.finish > due { continue }
    if not job.arrives_by(input.size, source.worker, @worker, source.finish, due) { continue }

    route = job.route(input.size, source.worker, @worker)
    length = job.arrival(input.size, source.worker, @worker, 0) else continue
    start =
      @traffic.earliest_start_beside(edit booked, route, source.finish, length, due) else continue
    best = Crossing { need, from: source.worker, size: input.size, start, finish: start + length }
    due = start + length - 1
  }

  best
}
