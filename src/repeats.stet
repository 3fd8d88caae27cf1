// Finds when a task would finish sooner if its worker ran some earlier tasks again, in place of
// waiting for their results.
//
// Repeats often pay only together: two inputs are equally late, or a repeat needs a late input of
// its own. So this doesn't try them one at a time. It picks a deadline, works backward to all the
// repeats that it would take, and bisects for the tightest deadline that can be met.

import ./board { Board }
import ./job { Job, TaskId, Ticks, WorkerId }

// If `repeats` are booked on the worker in order, the task can then finish there by `finish`.
pub data Shortcut { worker: WorkerId, repeats: List<TaskId>, finish: Ticks }

// The soonest finish on a worker, if that's by `latest`. `positions` gives each task's place
// in the order of booking, and repeats run in that order too.
pub fn best_shortcut(
  job: Job,
  board: Board,
  positions: [Int],
  task: TaskId,
  worker: WorkerId,
  latest: Ticks,
) -> Shortcut? {
  proved require board.is_for(job)

  // Whatever meets one deadline meets all the later ones, and most searches end with this first
  // try.
  var best = try meet_deadline(job, board, positions, task, worker, latest)
  var earliest = 0
  while earliest < best.finish {
    deadline = earliest + (best.finish - earliest) / 2
    match meet_deadline(job, board, positions, task, worker, deadline) {
      some(shortcut) => best = shortcut
      none => earliest = deadline + 1
    }
  }

  best
}

// Fits the task as late as the deadline allows. Each input that would then come too late has to be
// repeated, as late as it can be before that, and so on back through the graph.
fn meet_deadline(
  job: Job,
  board: Board,
  positions: [Int],
  task: TaskId,
  worker: WorkerId,
  deadline: Ticks,
) -> Shortcut? {
  proved require board.is_for(job)

  var late = Heap<(Int, TaskId)>(), latest_first = List<TaskId>()
  var current = task, due = deadline
  loop {
    time = try job.tasks[current].time_on(worker)
    start = try board.latest_start(worker, due, time)
    if current != task and not may_repeat(job, board, current, worker, start + time) { return none }

    for input in job.tasks[current].inputs {
      if board.arrives_by(job, input, worker, start) { continue }
      if not may_repeat(job, board, input.task, worker, start) { return none }
      late.push((positions[Int(input.task)], input.task), (a, b) => a > b)
    }

    // A task is in the heap once for each edge that's late.
    while late.peek() is some((_, next)) and next == current { late.pop((a, b) => a > b) }
    (_, next) = late.pop((a, b) => a > b) else break
    latest_first.push(next)
    (current, due) = (next, start)
  }

  Shortcut { worker, repeats: latest_first.reversed(), finish: deadline }
}

// Whether it's worth looking for a repeat that finishes by `due`. The first run went wherever it
// would finish earliest, so a repeat is never counted on to beat it. Without that, each task in a
// long pipeline would follow the whole pipeline back, only to give up at its start.
fn may_repeat(job: Job, board: Board, task: TaskId, worker: WorkerId, due: Ticks) -> Bool {
  slots = board.slots_of(task)
  job.tasks[task].is_repeatable
    and slots[0].finish <= due
    and slots.all(slot => slot.worker != worker)
}
