// Puts each task in turn where it would finish earliest. This is the HEFT heuristic.

import ./board { Board, in_time_order }
import ./draft { Slot }
import ./job { Job, TaskId, Ticks, WorkerId }
import ./ranking
import ./repeats { Shortcut }
import ./rules
import ./timetable { Assignment, Plan }

// Returns none if the times don't fit in an Int.
pub fn without_repeats(job: Job, order: [TaskId]) -> Plan? {
  proved require rules.is_order(job, order)

  spec positions = ranking.positions_in(job, order)
  var board = Board(job)
  for at, task in order {
    invariant has_booked(job, board, positions, at)

    board.book(job, try best_slot(job, board, task))
  }

  prove draft.is_complete(job, board.slots)
  timetable.of(job, board.assignments())
}

// The same, but a worker runs earlier tasks again wherever that lets the next one finish sooner.
pub fn with_repeats(job: Job, order: [TaskId]) -> Plan? {
  proved require rules.is_order(job, order)

  positions = ranking.positions_in(job, order)
  var board = Board(job)
  for at, task in order {
    invariant has_booked(job, board, positions, at)

    slot = best_slot(job, board, task)
    latest = if slot is some(to_beat) { to_beat.finish - 1 } else { Int.max_value() }
    match best_shortcut(job, board, positions, task, latest) {
      some(shortcut) => book_shortcut(job, edit board, shortcut, task)
      none => board.book(job, try slot)
    }
  }

  prove draft.is_complete(job, board.slots)
  without_unused_runs(job, board.assignments())
}

// The board is workable, and has just the first `count` tasks.
spec fn has_booked(job: Job, board: Board, positions: [Int], count: Int) -> Bool {
  board.is_for(job) and draft.is_workable(job, board.slots) and every task: TaskId {
    draft.has_task(board.slots, task)
      == (Int(task) < positions.size and positions[Int(task)] < count)
  }
}

// Each run goes as early as it can, which leaves the later ones the slots that were found for them.
fn book_shortcut(job: Job, edit board: Board, shortcut: Shortcut, task: TaskId) {
  proved require board.is_for(job) and draft.is_workable(job, board.slots)
  proved require shortcut.works(job, board.slots, task)
  claim never panics
  claim board.is_for(job) and draft.is_workable(job, board.slots)
  claim every other: TaskId {
    draft.has_task(board.slots, other) == (other == task or draft.has_task(old board.slots, other))
  }

  for at, next in shortcut.repeats + [task] {
    invariant board.is_for(job) and draft.is_workable(job, board.slots)
    invariant repeats.can_follow(job, board.slots, shortcut.worker, shortcut.slots[at..])
    invariant every other: TaskId {
      draft.has_task(board.slots, other)
        == (draft.has_task(old board.slots, other)
          or (other == task and at > shortcut.repeats.size))
    }

    prove draft.fits(job, board.slots, shortcut.slots[at])
    slot = board.earliest_slot(job, next, shortcut.worker) else panic("a shortcut fits")
    proof repeats.the_rest_can_follow(job, board.slots, shortcut.slots[at..], slot)
    board.book(job, slot)
  }
}

// A tie goes to the worker that was added first.
fn best_slot(job: Job, board: Board, task: TaskId) -> Slot? {
  proved require board.is_for(job)
  claim if result is some(slot) { slot.task == task and draft.fits(job, board.slots, slot) }
  claim every other: Slot {
    if other.task == task and draft.fits(job, board.slots, other) {
      result is some(slot) and slot.finish <= other.finish
    }
  }

  var best: Slot? = none
  for worker: WorkerId, _ in job.workers {
    invariant if best is some(slot) { slot.task == task and draft.fits(job, board.slots, slot) }
    invariant every other: Slot {
      if other.task == task and Int(other.worker) < worker and draft.fits(job, board.slots, other) {
        best is some(slot) and slot.finish <= other.finish
      }
    }

    slot = board.earliest_slot(job, task, worker) else continue
    if best is some(other) and other.finish <= slot.finish { continue }
    best = slot
  }

  best
}

// The best on any worker, if one lets the task finish by `latest`.
fn best_shortcut(job: Job, board: Board, positions: [Int], task: TaskId, latest: Int) -> Shortcut? {
  proved require repeats.is_next(job, board, positions, task)
  claim if result is some(shortcut) { shortcut.works(job, board.slots, task) }

  var best: Shortcut? = none, deadline = latest
  for worker: WorkerId, _ in job.workers {
    due = Ticks.of(deadline) else break
    shortcut = repeats.best_shortcut(job, board, positions, task, worker, due) else continue
    deadline = shortcut.finish - 1
    best = shortcut
  }

  best
}

// Repeats can leave a run whose result nobody takes. Dropping it lets others start sooner, which
// can change their order and their sources, so this goes on until nothing changes. No pass adds a
// run or delays one, so it ends.
fn without_unused_runs(job: Job, take first: List<Assignment>) -> Plan {
  var assignments = first
  loop {
    plan = timetable.of(job, assignments)
    used = in_time_order(used_slots(job, plan))
    if used == assignments { return plan }
    assignments = used
  }
}

// A run is used if it supplies one that is, or if its task feeds no other and so is a goal.
fn used_slots(job: Job, plan: Plan) -> List<Slot> {
  var is_goal = List.filled(job.tasks.size, true)
  for task in job.tasks {
    for input in task.inputs { is_goal[Int(input.task)] = false }
  }

  var is_used = plan.runs.map(run => is_goal[Int(run.task)]), latest_first = List<Slot>()
  for index, run in reverse plan.runs {
    if not is_used[index] { continue }
    for source in run.sources { is_used[source] = true }
    latest_first.push(Slot {
      task: run.task,
      worker: run.worker,
      start: run.start,
      finish: run.finish,
    })
  }

  latest_first.reversed()
}
