// The plan to beat: everything on one worker, with nothing to transfer.

import ./job { Job, TaskId, Ticks, WorkerId }
import ./timetable { Assignment, Plan }

// `order` has each task once, after its inputs. Returns none if no worker can run every task in a
// time that fits in an Int.
pub fn on_fastest_worker(job: Job, order: [TaskId]) -> Plan? {
  worker = try fastest_worker(job)
  timetable.of(job, order.map(task => Assignment { task, worker }))
}

fn fastest_worker(job: Job) -> WorkerId? {
  var fastest: WorkerId? = none, least: Ticks = 0
  for worker: WorkerId, _ in job.workers {
    total = total_time(job, worker) else continue
    if fastest is none or total < least { (fastest, least) = (worker, total) }
  }

  fastest
}

fn total_time(job: Job, worker: WorkerId) -> Ticks? {
  var total: Ticks = 0
  for task in job.tasks { total = try total.checked_add(try task.time_on(worker)) }
  total
}
