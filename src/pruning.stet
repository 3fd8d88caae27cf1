// Drops the runs whose results nobody takes, which repeats can leave behind, and their transfers.

import ./draft { Crossing, Need, Slot }
import ./job { Job, TaskId, WorkerId }
import ./rules
import ./timetable { Plan, Run, Transfer }

// Dropping a run lets others start sooner, which can change their order and their sources, so this
// goes on until nothing changes.
pub fn without_unused_runs(
  job: Job,
  order: [TaskId],
  take first_slots: List<Slot>,
  first_crossings: [Crossing],
) -> Plan {
  proved require rules.is_order(job, order)
  proved require draft.is_ready(job, first_slots) and draft.are_in_time_order(first_slots)
  proved require draft.are_connected(job, first_slots, first_crossings)
  claim never panics
  claim terminates
  claim rules.is_valid(job, result)

  var crossings = still_needed(job, first_slots, first_crossings), slots = first_slots
  var last_total = i128.max_value()
  loop {
    // What's left of a plan is a draft for the next one.
    invariant draft.is_ready(job, slots) and draft.are_in_time_order(slots)

    // Its transfers still fit, since dropping a run takes nothing from the others.
    invariant draft.are_connected(job, slots, crossings)
    decreases (lateness(slots), last_total)

    plan = timetable.of(job, slots, crossings)
    is_used = find_used(job, plan.runs)
    used = used_slots(job, plan.runs, is_used)

    // Where there are channels, whatever moves can open a gap for a transfer from another source.
    total = total_of_arrivals(plan.transfers)
    are_queues_settled = job.channels.is_empty() or (used == slots and total >= last_total)
    if used.size == slots.size and draft.is_sorted(used) and are_queues_settled { return plan }

    proof goals_need_every_task(job, order, used, 0)
    proof a_change_is_a_gain(slots, plan.runs, used)
    slots = draft.in_time_order(job, used)
    crossings = used_crossings(job, plan.runs, plan.transfers, is_used)
    proof what_is_used_is_connected(job, plan.runs, plan.transfers, is_used, used, crossings)
    proof draft.sorting_keeps_it_connected(job, used, slots, crossings)
    last_total = total
  }
}

fn total_of_arrivals(transfers: [Transfer]) -> i128 {
  claim result >= 0

  transfers.sum(transfer => i128(transfer.finish))
}

// An input needn't be sent after all if its task was later repeated, earlier on the same worker.
fn still_needed(job: Job, slots: [Slot], crossings: [Crossing]) -> List<Crossing> {
  proved require draft.is_ready(job, slots) and draft.are_connected(job, slots, crossings)
  claim never panics
  claim draft.are_connected(job, slots, result)

  if crossings.is_empty() { return [] }

  met = met_locally(job, slots)
  needed = crossings.filter(crossing => not met.has(crossing.need))
  prove every at, slot in slots { draft.is_routed(job, slots[..at], needed, slot) } by {
    prove draft.is_routed(job, slots[..at], crossings, slot)
    prove every crossing in crossings {
      if crossing.need.task == slot.task
          and crossing.need.worker == slot.worker
          and not needed.has(crossing) {
        crossing.need.is_in(job)
          and draft.has_direct_input(
            job,
            slots[..at],
            job.tasks[slot.task].inputs[crossing.need.input],
            slot.worker,
            slot.start,
          )
      }
    } by {
      prove is_met_locally(job, slots, crossing.need)
    }
  }

  needed
}

// The inputs that are made earlier on the worker that needs them.
fn met_locally(job: Job, slots: [Slot]) -> Set<Need> {
  proved require draft.is_workable(job, slots)
  claim never panics
  claim every need in result { is_met_locally(job, slots, need) }

  var made = Set<(TaskId, WorkerId)>(), met = Set<Need>()
  for index, Slot { task, worker, .. } in slots {
    invariant every (other, on) in made {
      any done in 0..index { slots[done].task == other and slots[done].worker == on }
    }

    for at, input in job.tasks[task].inputs {
      if made.has((input.task, worker)) { met.add(Need { task, worker, input: at }) }
    }

    made.add((task, worker))
  }

  met
}

spec fn is_met_locally(job: Job, slots: [Slot], need: Need) -> Bool {
  every at, slot in slots {
    if slot.task == need.task and slot.worker == need.worker {
      any earlier in 0..at {
        need.is_for(job, slots[earlier].task) and slots[earlier].worker == need.worker
      }
    }
  }
}

spec fn is_kept(job: Job, runs: [Run], is_used: [Bool], transfer: Transfer) -> Bool {
  transfer.from_run < runs.size
    and transfer.to_run < runs.size
    and is_used.get(transfer.to_run) == true
    and timetable.crossing_of(runs, transfer).queues(job)
}

// They're those of the transfers that hold a channel, and go to a run that's used.
spec fn are_kept(
  job: Job,
  runs: [Run],
  transfers: [Transfer],
  is_used: [Bool],
  crossings: [Crossing],
) -> Bool {
  (every crossing in crossings {
    any transfer in transfers {
      is_kept(job, runs, is_used, transfer) and crossing == timetable.crossing_of(runs, transfer)
    }
  })
    and every transfer in transfers {
      if is_kept(job, runs, is_used, transfer) {
        crossings.has(timetable.crossing_of(runs, transfer))
      }
    }
}

fn used_crossings(job: Job, runs: [Run], transfers: [Transfer], is_used: [Bool]) -> List<Crossing> {
  proved require rules.lists_only_real_transfers(job, runs, transfers) and is_used.size == runs.size
  proved require rules.never_shares_a_channel(job, runs, transfers)
  claim never panics
  claim are_kept(job, runs, transfers, is_used, result) and draft.never_clash(job, result)

  var crossings = List<Crossing>()
  for at, transfer in transfers {
    invariant are_kept(job, runs, transfers[..at], is_used, crossings)
      and draft.never_clash(job, crossings)

    crossing = timetable.crossing_of(runs, transfer)
    if is_used[transfer.to_run] and not crossing.route(job).is_empty() { crossings.push(crossing) }
  }

  crossings
}

// They're the slots of the runs that are used, each after its sources.
spec fn are_used_slots(runs: [Run], is_used: [Bool], slots: [Slot]) -> Bool {
  is_used.size >= runs.size
    and (every index, run in runs {
      if is_used[index] { slots.has(timetable.slot_of(run)) }
    })
    and every at, slot in slots {
      any index, run in runs {
        is_used[index] and slot == timetable.slot_of(run) and every source in run.sources {
          source < runs.size and slots[..at].has(timetable.slot_of(runs[source]))
        }
      }
    }
}

spec fn includes_sources(runs: [Run], is_used: [Bool]) -> Bool {
  is_used.size == runs.size and every index, run in runs {
    if is_used[index] {
      every source in run.sources { source < index and is_used[source] }
    }
  }
}

proof fn what_is_used_is_connected(
  job: Job,
  runs: [Run],
  transfers: [Transfer],
  is_used: [Bool],
  slots: [Slot],
  crossings: [Crossing],
) {
  require rules.is_feasible(job, runs) and rules.has_exact_transfers(job, runs, transfers)
  require runs.size <= Size.max_items()
  require includes_sources(runs, is_used) and are_used_slots(runs, is_used, slots)
  require are_kept(job, runs, transfers, is_used, crossings) and draft.never_clash(job, crossings)
  claim draft.are_connected(job, slots, crossings)

  prove every transfer in transfers {
    if is_kept(job, runs, is_used, transfer) {
      draft.joins_slots(job, slots, timetable.crossing_of(runs, transfer))
    }
  }
}

// Each pass drops a run or starts one sooner, and delays none, so this falls.
spec fn lateness(slots: [Slot]) -> Int { slots.sum(slot => slot.start + 1) }

fn used_slots(job: Job, runs: [Run], is_used: [Bool]) -> List<Slot> {
  proved require rules.is_feasible(job, runs) and includes_sources(runs, is_used)
  proved require every index, run in runs {
    if rules.is_goal(job, run.task) { is_used[index] }
  }

  claim never panics
  claim draft.is_workable(job, result)
  claim every task: TaskId {
    if Int(task) < job.tasks.size and rules.is_goal(job, task) { draft.has_task(result, task) }
  }

  claim is_part_of(result, runs) and are_used_slots(runs, is_used, result)

  var slots = List<Slot>()
  for index, run in runs {
    invariant is_part_of(slots, runs[..index])
    invariant are_used_slots(runs[..index], is_used, slots)

    invariant every done in 0..index {
      if is_used[done] { slots.has(timetable.slot_of(runs[done])) }
    }

    if not is_used[index] { continue }
    prove draft.has_inputs(job, slots, timetable.slot_of(run))
    slots.push(timetable.slot_of(run))
  }

  slots
}

// The slots are those of all the runs, or else they add up to less.
spec fn is_part_of(slots: [Slot], runs: [Run]) -> Bool {
  slots.size <= runs.size
    and lateness(slots) + (runs.size - slots.size) <= runs.sum(run => run.start + 1)
    and (slots.size < runs.size
      or every index, run in runs { slots[index] == timetable.slot_of(run) })
}

// A run is used if it supplies one that is, or if its task feeds no other and so is a goal.
fn find_used(job: Job, runs: [Run]) -> List<Bool> {
  proved require rules.waits_for_inputs(job, runs)
  claim never panics
  claim result.size == runs.size
  claim every index, run in runs {
    if rules.is_goal(job, run.task) { result[index] }
  }

  claim every index, run in runs {
    if result[index] {
      every source in run.sources { source < index and result[source] }
    }
  }

  is_goal = find_goals(job)
  var is_used = runs.map(run => is_goal[Int(run.task)])
  for index, run in reverse runs {
    if not is_used[index] { continue }
    for source in run.sources { is_used[source] = true }
  }

  is_used
}

fn find_goals(job: Job) -> List<Bool> {
  claim never panics
  claim result.size == job.tasks.size
  claim every task: TaskId {
    if Int(task) < job.tasks.size { result[Int(task)] == rules.is_goal(job, task) }
  }

  var is_goal = List.filled(job.tasks.size, true)
  for task in job.tasks {
    for input in task.inputs { is_goal[Int(input.task)] = false }
  }

  is_goal
}

// Working back from the end of the order, each task is a goal or feeds one that has a slot.
proof fn goals_need_every_task(job: Job, order: [TaskId], slots: [Slot], from: Int) {
  require rules.is_order(job, order) and draft.is_workable(job, slots) and 0 <= from <= order.size
  require every task: TaskId {
    if Int(task) < job.tasks.size and rules.is_goal(job, task) { draft.has_task(slots, task) }
  }

  claim every at in from..order.size { draft.has_task(slots, order[at]) }
  decreases order.size - from

  if from < order.size { goals_need_every_task(job, order, slots, from + 1) }
}

proof fn a_change_is_a_gain(slots: [Slot], runs: [Run], used: [Slot]) {
  require runs.size == slots.size and timetable.keep_to(runs, slots) and is_part_of(used, runs)
  require every index, run in runs {
    run.finish - run.start == slots[index].finish - slots[index].start
  }

  claim used == slots or lateness(used) < lateness(slots)
}
