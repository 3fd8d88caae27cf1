// The plan to beat: everything on one worker, with nothing to transfer.

import ./board { Board }
import ./draft { Slot }
import ./job { Job, Task, TaskId, Ticks, WorkerId }
import ./rules
import ./timetable { Plan }

// `order` has each task once, after its inputs. Returns none if no worker can run every task in a
// time that fits in an Int.
pub fn on_fastest_worker(job: Job, order: [TaskId]) -> Plan? {
  proved require rules.is_order(job, order)
  claim never panics
  claim if result is some(plan) { rules.is_valid(job, plan) }
  claim every other: WorkerId, tasks: List<TaskId> {
    if rules.can_do_it_all(job, other) and rules.is_order(job, tasks) {
      if result is some(plan) {
        plan.finish <= rules.time_alone(job, other, tasks)
      } else {
        rules.time_alone(job, other, tasks) > Int.max_value()
      }
    }
  }

  quickest = quickest_order(job, order)
  worker = try fastest_worker(job, quickest)
  plan = timetable.of(job, back_to_back(job, quickest, worker))

  // The ranks give way only where they'd make it slower.
  if quickest != order
      and by_rank(job, order, worker) is some(ranked)
      and ranked.finish <= plan.finish {
    return ranked
  }

  plan
}

// Puts each task in turn in the first idle time that holds it, as the search would if there were no
// other worker. Returns none if the times don't fit in an Int.
fn by_rank(job: Job, order: [TaskId], worker: WorkerId) -> Plan? {
  proved require rules.is_order(job, order)
  claim never panics
  claim if result is some(plan) { rules.is_valid(job, plan) }

  var board = Board(job)
  for at, task in order {
    invariant board.is_for(job) and draft.is_workable(job, board.slots) and board.slots.size == at
    invariant every done, slot in board.slots { slot.task == order[done] and slot.worker == worker }

    board.book(job, try board.earliest_slot(job, task, worker))
  }

  slots = draft.in_time_order(job, board.slots)
  timetable.of(job, slots)
}

// Takes the tasks as they're released, so a worker is never idle while it has one that it could
// run. No other order finishes sooner, whichever worker it is. Ties keep their order.
fn quickest_order(job: Job, order: [TaskId]) -> List<TaskId> {
  proved require rules.is_order(job, order)
  claim never panics
  claim rules.is_order(job, result)
  claim every worker: WorkerId, other: List<TaskId> {
    if rules.is_order(job, other) {
      rules.time_alone(job, worker, result) <= rules.time_alone(job, worker, other)
    }
  }

  releases = releases_of(job, order)
  sorted = order.sorted_by(task => releases[Int(task)])
  prove rules.is_order(job, sorted)
  prove every worker: WorkerId, other: List<TaskId> {
    if rules.is_order(job, other) {
      rules.time_alone(job, worker, sorted) <= rules.time_alone(job, worker, other)
    }
  } by {
    no_order_is_quicker(job, releases, worker, sorted, other)
  }

  sorted
}

// A task is released at the latest earliest start of itself and all that it depends on.
spec fn is_release(job: Job, releases: [Ticks], task: TaskId) -> Bool {
  if Int(task) >= job.tasks.size { return false }

  release = release_of(releases, task)
  Task { earliest_start, inputs, .. } = job.tasks[task]
  release >= earliest_start
    and (every input in inputs { release >= release_of(releases, input.task) })
    and (release == earliest_start
      or any input in inputs { release == release_of(releases, input.task) })
}

spec fn release_of(releases: [Ticks], task: TaskId) -> Int { releases.get(Int(task)) else 0 }

fn releases_of(job: Job, order: [TaskId]) -> List<Ticks> {
  proved require rules.is_order(job, order)
  claim never panics
  claim result.size == job.tasks.size and every task in order { is_release(job, result, task) }

  var releases = List.filled(job.tasks.size, Ticks(0))
  for task in order {
    var release = job.tasks[task].earliest_start
    inputs = job.tasks[task].inputs
    for next, input in inputs {
      invariant release >= job.tasks[task].earliest_start
      invariant every done in 0..next { release >= release_of(releases, inputs[done].task) }
      invariant release == job.tasks[task].earliest_start
        or any done in 0..next { release == release_of(releases, inputs[done].task) }

      release = max(release, releases[Int(input.task)])
    }

    releases[Int(task)] = release
  }

  releases
}

// The time that a worker takes for those of the tasks that aren't released before `now`.
spec fn work_from(job: Job, releases: [Ticks], worker: WorkerId, tasks: [TaskId], now: Int) -> Int {
  tasks.sum(task => if release_of(releases, task) >= now {
    rules.time_of(job, task, worker)
  } else {
    0
  })
}

// In order of release, the worker is last idle just before some release. In any order, it has all
// the same work to do from then on.
proof fn no_order_is_quicker(
  job: Job,
  releases: [Ticks],
  worker: WorkerId,
  sorted: [TaskId],
  other: [TaskId],
) {
  require rules.is_order(job, sorted) and rules.is_order(job, other)
  require are_as_released(releases, sorted)
    and every task in sorted { is_release(job, releases, task) }
  claim rules.time_alone(job, worker, sorted) <= rules.time_alone(job, worker, other)

  prove is_permutation(sorted, other)

  it_is_busy_from_some_release(job, releases, worker, sorted)
  prove every task in sorted {
    now = release_of(releases, task)
    now + work_from(job, releases, worker, sorted, now) <= rules.time_alone(job, worker, other)
  } by {
    work_waits_for_its_release(job, releases, worker, other, release_of(releases, task))
  }
}

spec fn are_as_released(releases: [Ticks], tasks: [TaskId]) -> Bool {
  every later in 0..tasks.size {
    every earlier in 0..later {
      release_of(releases, tasks[earlier]) <= release_of(releases, tasks[later])
    }
  }
}

proof fn it_is_busy_from_some_release(
  job: Job,
  releases: [Ticks],
  worker: WorkerId,
  tasks: [TaskId],
) {
  require are_as_released(releases, tasks)
    and every task in tasks { is_release(job, releases, task) }
  claim tasks.size == 0 or any task in tasks {
    now = release_of(releases, task)
    rules.time_alone(job, worker, tasks) <= now + work_from(job, releases, worker, tasks, now)
  }

  if tasks.size > 0 {
    it_is_busy_from_some_release(job, releases, worker, tasks[..tasks.size - 1])
  }
}

proof fn work_waits_for_its_release(
  job: Job,
  releases: [Ticks],
  worker: WorkerId,
  tasks: [TaskId],
  now: Int,
) {
  require rules.has_inputs_first(job, tasks)
    and every task in tasks { is_release(job, releases, task) }
  claim if any task in tasks { release_of(releases, task) >= now } {
    now + work_from(job, releases, worker, tasks, now) <= rules.time_alone(job, worker, tasks)
  } else {
    work_from(job, releases, worker, tasks, now) == 0
  }

  if tasks.size > 0 {
    work_waits_for_its_release(job, releases, worker, tasks[..tasks.size - 1], now)
  }
}

fn back_to_back(job: Job, order: [TaskId], worker: WorkerId) -> List<Slot> {
  proved require rules.is_order(job, order) and rules.can_do_it_all(job, worker)
  proved require rules.time_alone(job, worker, order) <= Int.max_value()
  claim never panics
  claim draft.is_ready(job, result) and draft.are_in_time_order(result)
  claim draft.are_connected(job, result, [])
  claim every slot in result { slot.finish <= rules.time_alone(job, worker, order) }

  var slots = List<Slot>(), start: Ticks = 0
  for at, task in order {
    invariant start == rules.time_alone(job, worker, order[..at])
    invariant slots.size == at
      and draft.is_workable(job, slots)
      and draft.are_in_worker_order(slots)
    invariant every done, slot in slots {
      slot.task == order[done] and slot.worker == worker and slot.finish <= start
    }

    proof fewer_tasks_take_no_longer(job, worker, order, at + 1)
    time = job.tasks[task].time_on(worker) else panic("the worker can do it all")
    start = max(start, job.tasks[task].earliest_start)
    slots.push(Slot { task, worker, start, finish: start + time })
    start += time
  }

  prove every at, slot in slots { draft.is_routed(job, slots[..at], [], slot) }
  slots
}

proof fn fewer_tasks_take_no_longer(job: Job, worker: WorkerId, tasks: [TaskId], count: Int) {
  require 0 <= count <= tasks.size
  claim rules.time_alone(job, worker, tasks[..count]) <= rules.time_alone(job, worker, tasks)

  if count < tasks.size {
    fewer_tasks_take_no_longer(job, worker, tasks[..tasks.size - 1], count)
  }
}

fn fastest_worker(job: Job, order: [TaskId]) -> WorkerId? {
  proved require rules.is_order(job, order)
  claim if result is some(chosen) {
    rules.can_do_it_all(job, chosen) and rules.time_alone(job, chosen, order) <= Int.max_value()
  }

  claim every other: WorkerId {
    if rules.can_do_it_all(job, other) {
      if result is some(chosen) {
        rules.time_alone(job, chosen, order) <= rules.time_alone(job, other, order)
      } else {
        rules.time_alone(job, other, order) > Int.max_value()
      }
    }
  }

  // The workers that are still in the running, and when each is free. They all take a task before
  // any takes the next, since the order jumps about in memory.
  var finishes: List<(WorkerId, Ticks)> = List.filled_by(job.workers.size, at => (WorkerId(at), 0))
  for at, task in order {
    invariant every (worker, now) in finishes {
      Int(worker) < job.workers.size
        and now == rules.time_alone(job, worker, order[..at])
        and every done in 0..at { job.tasks[order[done]].time_on(worker) is not none }
    }

    invariant every other: WorkerId {
      if rules.can_do_it_all(job, other)
          and rules.time_alone(job, other, order[..at]) <= Int.max_value() {
        any (worker, _) in finishes { worker == other }
      }
    }

    finishes =
      finishes.filter_map(((worker, now)) => (worker, try finish_of(job.tasks[task], worker, now)))
  }

  finishes.min_by(((_, finish)) => finish)?.0
}

// Returns none if the worker isn't eligible, or the time doesn't fit in an Int.
fn finish_of(task: Task, worker: WorkerId, now: Ticks) -> Ticks? {
  try max(now, task.earliest_start).checked_add(try task.time_on(worker))
}
