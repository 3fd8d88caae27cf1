// Puts each task in turn where it would finish earliest. This is the HEFT heuristic.

import ./board { Board, Slot }
import ./job { Job, TaskId, WorkerId }
import ./timetable { Plan }

// `order` has each task after its inputs. Returns none if the times don't fit in an Int.
pub fn earliest_finish(job: Job, order: [TaskId]) -> Plan? {
  var board = Board(job)
  for task in order { board.book(try best_slot(job, board, task)) }
  timetable.of(job, board.assignments())
}

// A tie goes to the worker that was added first.
fn best_slot(job: Job, board: Board, task: TaskId) -> Slot? {
  var best: Slot? = none
  for worker: WorkerId, _ in job.workers {
    slot = board.earliest_slot(job, task, worker) else continue
    if best is some(other) and other.finish <= slot.finish { continue }
    best = slot
  }

  best
}
