// The plan to beat: everything on one worker, with nothing to transfer.

import ./job { Job, TaskId, Ticks, WorkerId }
import ./rules
import ./timetable { Assignment, Plan }

// `order` has each task once, after its inputs. Returns none if no worker can run every task in a
// time that fits in an Int.
pub fn on_fastest_worker(job: Job, order: [TaskId]) -> Plan? {
  proved require rules.has_all_the_work(job, order)
  claim if result is some(plan) { rules.is_valid(job, plan) }
  claim every other: WorkerId {
    if rules.can_do_it_all(job, other) {
      if result is some(plan) {
        plan.finish <= rules.time_alone(job, other)
      } else {
        rules.time_alone(job, other) > Int.max_value()
      }
    }
  }

  worker = try fastest_worker(job)
  timetable.of(job, order.map(task => Assignment { task, worker }))
}

fn fastest_worker(job: Job) -> WorkerId? {
  claim every other: WorkerId {
    if rules.can_do_it_all(job, other) {
      if result is some(chosen) {
        rules.time_alone(job, chosen) <= rules.time_alone(job, other)
      } else {
        rules.time_alone(job, other) > Int.max_value()
      }
    }
  }

  var fastest: WorkerId? = none, least: Ticks = 0
  for worker: WorkerId, _ in job.workers {
    invariant if fastest is some(chosen) { least == rules.time_alone(job, chosen) }

    total = total_time(job, worker) else continue
    if fastest is none or total < least { (fastest, least) = (worker, total) }
  }

  fastest
}

fn total_time(job: Job, worker: WorkerId) -> Ticks? {
  claim if result is some(sum) {
    sum == rules.time_alone(job, worker)
  } else {
    not rules.can_do_it_all(job, worker) or rules.time_alone(job, worker) > Int.max_value()
  }

  var total: Ticks = 0
  for task in job.tasks { total = try total.checked_add(try task.time_on(worker)) }
  total
}
