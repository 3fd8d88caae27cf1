// Drops the runs whose results nobody takes, which repeats can leave behind, and their transfers.

import ./draft { Crossing, Need, Slot }
import ./job { Job, TaskId, WorkerId }
import ./rules
import ./timetable { Plan, Run, Transfer }

// Dropping a run lets others start sooner, which can change their order and their sources, so this
// goes on until nothing changes.
pub fn without_unused_runs(
  job: Job,
  order: [TaskId],
  take first: List<Slot>,
  booked: [Crossing],
) -> Plan {
  proved require rules.is_order(job, order)
  proved require draft.is_ready(job, first) and draft.are_in_time_order(first)
  claim never panics
  claim terminates
  claim rules.is_valid(job, result)

  var crossings = still_needed(job, first, booked), slots = first
  var last_total = i128.max_value()
  loop {
    invariant draft.is_ready(job, slots) and draft.are_in_time_order(slots)
    decreases (lateness(slots), last_total)

    plan = timetable.of(job, slots, crossings)
    is_used = find_used(job, plan.runs)
    used = used_slots(job, plan.runs, is_used)

    // Where there are channels, whatever moves can open a gap for a transfer from another source.
    total = total_of_arrivals(plan.transfers)
    are_queues_settled = job.channels.is_empty() or (used == slots and total >= last_total)
    if used.size == slots.size and draft.is_sorted(used) and are_queues_settled { return plan }

    proof goals_need_every_task(job, order, used, 0)
    proof a_change_is_a_gain(slots, plan.runs, used)
    slots = draft.in_time_order(job, used)
    crossings = used_crossings(job, plan, is_used)
    last_total = total
  }
}

fn total_of_arrivals(transfers: [Transfer]) -> i128 {
  transfers.sum(transfer => i128(transfer.finish))
}

// An input needn't be sent after all if its task was later repeated, earlier on the same worker.
fn still_needed(job: Job, slots: [Slot], crossings: [Crossing]) -> List<Crossing> {
  if crossings.is_empty() { return [] }

  var made = Set<(TaskId, WorkerId)>(), met = Set<Need>()
  for Slot { task, worker, .. } in slots {
    for at, input in job.tasks[task].inputs {
      if made.has((input.task, worker)) { met.add(Need { task, worker, input: at }) }
    }

    made.add((task, worker))
  }

  crossings.filter(crossing => not met.has(crossing.need))
}

fn used_crossings(job: Job, plan: Plan, is_used: [Bool]) -> List<Crossing> {
  var crossings = List<Crossing>()
  for Transfer { from_run, to_run, input, size, start, finish, .. } in plan.transfers {
    need = Need { task: plan.runs[to_run].task, worker: plan.runs[to_run].worker, input }
    crossing = Crossing { need, from: plan.runs[from_run].worker, size, start, finish }
    if is_used[to_run] and not crossing.route(job).is_empty() { crossings.push(crossing) }
  }

  crossings
}

// Each pass drops a run or starts one sooner, and delays none, so this falls.
spec fn lateness(slots: [Slot]) -> Int { slots.sum(slot => slot.start + 1) }

fn slot_of(run: Run) -> Slot {
  Slot { task: run.task, worker: run.worker, start: run.start, finish: run.finish }
}

fn used_slots(job: Job, runs: [Run], is_used: [Bool]) -> List<Slot> {
  proved require rules.is_feasible(job, runs)
  claim never panics
  claim draft.is_workable(job, result)
  claim every task: TaskId {
    if Int(task) < job.tasks.size and rules.is_goal(job, task) { draft.has_task(result, task) }
  }

  claim is_part_of(result, runs)

  var slots = List<Slot>()
  for index, run in runs {
    invariant is_part_of(slots, runs[..index])
    invariant every slot in slots {
      any done in 0..index { slot == slot_of(runs[done]) }
    }

    invariant every done in 0..index {
      if is_used[done] { slots.has(slot_of(runs[done])) }
    }

    if not is_used[index] { continue }
    prove draft.has_inputs(job, slots, slot_of(run))
    slots.push(slot_of(run))
  }

  slots
}

// The slots are those of all the runs, or else they add up to less.
spec fn is_part_of(slots: [Slot], runs: [Run]) -> Bool {
  slots.size <= runs.size
    and lateness(slots) + (runs.size - slots.size) <= runs.sum(run => run.start + 1)
    and (slots.size < runs.size or every index, run in runs { slots[index] == slot_of(run) })
}

// A run is used if it supplies one that is, or if its task feeds no other and so is a goal.
fn find_used(job: Job, runs: [Run]) -> List<Bool> {
  proved require rules.waits_for_inputs(job, runs)
  claim never panics
  claim result.size == runs.size
  claim every index, run in runs {
    if rules.is_goal(job, run.task) { result[index] }
  }

  claim every index, run in runs {
    if result[index] {
      every source in run.sources { source < index and result[source] }
    }
  }

  is_goal = find_goals(job)
  var is_used = runs.map(run => is_goal[Int(run.task)])
  for index, run in reverse runs {
    if not is_used[index] { continue }
    for source in run.sources { is_used[source] = true }
  }

  is_used
}

fn find_goals(job: Job) -> List<Bool> {
  claim never panics
  claim result.size == job.tasks.size
  claim every task: TaskId {
    if Int(task) < job.tasks.size { result[Int(task)] == rules.is_goal(job, task) }
  }

  var is_goal = List.filled(job.tasks.size, true)
  for task in job.tasks {
    for input in task.inputs { is_goal[Int(input.task)] = false }
  }

  is_goal
}

// Working back from the end of the order, each task is a goal or feeds one that has a slot.
proof fn goals_need_every_task(job: Job, order: [TaskId], slots: [Slot], from: Int) {
  require rules.is_order(job, order) and draft.is_workable(job, slots) and 0 <= from <= order.size
  require every task: TaskId {
    if Int(task) < job.tasks.size and rules.is_goal(job, task) { draft.has_task(slots, task) }
  }

  claim every at in from..order.size { draft.has_task(slots, order[at]) }
  decreases order.size - from

  if from < order.size { goals_need_every_task(job, order, slots, from + 1) }
}

proof fn a_change_is_a_gain(slots: [Slot], runs: [Run], used: [Slot]) {
  require runs.size == slots.size and timetable.keep_to(runs, slots) and is_part_of(used, runs)
  require every index, run in runs {
    run.finish - run.start == slots[index].finish - slots[index].start
  }

  claim used == slots or lateness(used) < lateness(slots)
}
