// The plan to beat: everything on one worker, with nothing to transfer.

import ./draft { Slot }
import ./job { Job, Task, TaskId, Ticks, WorkerId }
import ./rules
import ./timetable { Plan }

// `order` has each task once, after its inputs. Returns none if no worker can run every task in a
// time that fits in an Int.
pub fn on_fastest_worker(job: Job, order: [TaskId]) -> Plan? {
  proved require rules.is_order(job, order) and rules.has_all_the_work(job, order)
  claim never panics
  claim if result is some(plan) { rules.is_valid(job, plan) }
  claim every other: WorkerId {
    if rules.can_do_it_all(job, other) {
      if result is some(plan) {
        plan.finish <= rules.time_alone(job, other)
      } else {
        rules.time_alone(job, other) > Int.max_value()
      }
    }
  }

  quickest = quickest_order(job, order)
  worker = try fastest_worker(job, quickest)
  timetable.of(job, back_to_back(job, quickest, worker))
}

// Takes the tasks as they're released, so a worker is never idle while it has one that it could
// run. No other order finishes sooner, whichever worker it is. Ties keep their order.
fn quickest_order(job: Job, order: [TaskId]) -> List<TaskId> {
  releases = releases_of(job, order)
  order.sorted_by(task => releases[Int(task)])
}

// A task is released at the latest earliest start of itself and all that it depends on.
fn releases_of(job: Job, order: [TaskId]) -> List<Ticks> {
  var releases = job.tasks.map(task => task.earliest_start)
  for task in order {
    for input in job.tasks[task].inputs {
      releases[Int(task)] = max(releases[Int(task)], releases[Int(input.task)])
    }
  }

  releases
}

fn back_to_back(job: Job, order: [TaskId], worker: WorkerId) -> List<Slot> {
  proved require rules.is_order(job, order) and rules.has_all_the_work(job, order)
  proved require rules.can_do_it_all(job, worker)
    and rules.time_alone(job, worker) <= Int.max_value()
  claim never panics
  claim draft.is_ready(job, result) and draft.are_in_time_order(result)
  claim draft.are_connected(job, result, [])
  claim every slot in result { slot.finish <= rules.time_alone(job, worker) }

  var slots = List<Slot>(), start: Ticks = 0
  for at, task in order {
    invariant start == order[..at].sum(done => rules.time_of(job, done, worker))
    invariant slots.size == at and draft.is_workable(job, slots) and draft.takes_turns(slots)
    invariant every done, slot in slots {
      slot.task == order[done] and slot.worker == worker and slot.finish <= start
    }

    time = job.tasks[task].time_on(worker) else panic("the worker can do it all")
    start = max(start, job.tasks[task].earliest_start)
    slots.push(Slot { task, worker, start, finish: start + time })
    start += time
  }

  prove every at, slot in slots { draft.is_routed(job, slots[..at], [], slot) }
  slots
}

fn fastest_worker(job: Job, order: [TaskId]) -> WorkerId? {
  claim if result is some(chosen) {
    rules.can_do_it_all(job, chosen) and rules.time_alone(job, chosen) <= Int.max_value()
  }

  claim every other: WorkerId {
    if rules.can_do_it_all(job, other) {
      if result is some(chosen) {
        rules.time_alone(job, chosen) <= rules.time_alone(job, other)
      } else {
        rules.time_alone(job, other) > Int.max_value()
      }
    }
  }

  // The workers that are still in the running, and when each is free. They all take a task before
  // any takes the next, since the order jumps about in memory.
  var finishes: List<(WorkerId, Ticks)> = List.filled_by(job.workers.size, at => (WorkerId(at), 0))
  for task in order {
    finishes =
      finishes.filter_map(((worker, now)) => (worker, try finish_of(job.tasks[task], worker, now)))
  }

  finishes.min_by(((_, finish)) => finish)?.0
}

// Returns none if the worker isn't eligible, or the time doesn't fit in an Int.
fn finish_of(task: Task, worker: WorkerId, now: Ticks) -> Ticks? {
  try max(now, task.earliest_start).checked_add(try task.time_on(worker))
}
