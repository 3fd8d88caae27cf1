// The plan to beat: everything on one worker, with nothing to transfer.

import ./draft { Slot }
import ./job { Job, TaskId, Ticks, WorkerId }
import ./rules
import ./timetable { Plan }

// `order` has each task once, after its inputs. Returns none if no worker can run every task in a
// time that fits in an Int.
pub fn on_fastest_worker(job: Job, order: [TaskId]) -> Plan? {
  proved require rules.is_order(job, order) and rules.has_all_the_work(job, order)
  claim never panics
  claim if result is some(plan) { rules.is_valid(job, plan) }
  claim every other: WorkerId {
    if rules.can_do_it_all(job, other) {
      if result is some(plan) {
        plan.finish <= rules.time_alone(job, other)
      } else {
        rules.time_alone(job, other) > Int.max_value()
      }
    }
  }

  worker = try fastest_worker(job)
  timetable.of(job, back_to_back(job, order, worker))
}

fn back_to_back(job: Job, order: [TaskId], worker: WorkerId) -> List<Slot> {
  proved require rules.is_order(job, order) and rules.has_all_the_work(job, order)
  proved require rules.can_do_it_all(job, worker)
    and rules.time_alone(job, worker) <= Int.max_value()
  claim never panics
  claim draft.is_ready(job, result) and draft.are_in_time_order(result)
  claim draft.are_connected(job, result, [])
  claim every slot in result { slot.finish <= rules.time_alone(job, worker) }

  var slots = List<Slot>(), start: Ticks = 0
  for at, task in order {
    invariant start == order[..at].sum(done => rules.time_of(job, done, worker))
    invariant slots.size == at and draft.is_workable(job, slots) and draft.takes_turns(slots)
    invariant every done, slot in slots {
      slot.task == order[done] and slot.worker == worker and slot.finish <= start
    }

    time = job.tasks[task].time_on(worker) else panic("the worker can do it all")
    slots.push(Slot { task, worker, start, finish: start + time })
    start += time
  }

  prove every at, slot in slots { draft.is_routed(job, slots[..at], [], slot) }
  slots
}

fn fastest_worker(job: Job) -> WorkerId? {
  claim if result is some(chosen) {
    rules.can_do_it_all(job, chosen) and rules.time_alone(job, chosen) <= Int.max_value()
  }

  claim every other: WorkerId {
    if rules.can_do_it_all(job, other) {
      if result is some(chosen) {
        rules.time_alone(job, chosen) <= rules.time_alone(job, other)
      } else {
        rules.time_alone(job, other) > Int.max_value()
      }
    }
  }

  var fastest: WorkerId? = none, least: Ticks = 0
  for worker: WorkerId, _ in job.workers {
    invariant if fastest is some(chosen) {
      rules.can_do_it_all(job, chosen) and least == rules.time_alone(job, chosen)
    }

    total = total_time(job, worker) else continue
    if fastest is none or total < least { (fastest, least) = (worker, total) }
  }

  fastest
}

fn total_time(job: Job, worker: WorkerId) -> Ticks? {
  claim if result is some(sum) {
    sum == rules.time_alone(job, worker)
      and every task in job.tasks { task.time_on(worker) is not none }
  } else {
    not rules.can_do_it_all(job, worker) or rules.time_alone(job, worker) > Int.max_value()
  }

  var total: Ticks = 0
  for task in job.tasks { total = try total.checked_add(try task.time_on(worker)) }
  total
}
