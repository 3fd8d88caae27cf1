// Why a plan with no repeats is never slower than its tasks taking turns, as rules.time_in_turn
// defines that. Nothing here runs.
//
// search.without_repeats keeps all that it has booked within the turns of the tasks so far (part
// 1). So when the next turn begins, every worker and channel is free, and that turn is enough for
// its task (part 2). The search picks a finish that's at least as soon. With no channels, that's
// because it finds the earliest slot of all. With them, it's shown of a trial step by step (part
// 3).

import ./draft { Need, Slot }
import ./job { Job, TaskId, Ticks, WorkerId }
import ./ledger { Ledger }
import ./rules
import ./sources { Source }
import ./traffic { Traffic }
import ./trial { Trial }

// Part 1: the turns of all the tasks add up to the limit.

// When the last of these tasks' turns ends.
pub spec fn end_of_all(job: Job, tasks: [TaskId]) -> Int {
  rules.latest_earliest_start(job) + tasks.sum(task => if Int(task) < job.tasks.size {
    rules.turn_of(job, job.tasks[task])
  } else {
    0
  })
}

pub proof fn they_add_up(job: Job, order: [TaskId]) {
  require rules.is_order(job, order)
  claim end_of_all(job, order) == rules.time_in_turn(job)

  all = range_list(0, job.tasks.size).map(task => TaskId(task))
  prove every task in order + all { order.count_of(task) == 1 and all.count_of(task) == 1 } by {
    prove order.has(task) and all[Int(task)] == task
  }

  prove is_permutation(order, all)
}

// Part 2: one turn is enough for one task.

// Once everything else has finished, a task fits in its turn.
pub proof fn one_is_enough(job: Job, slots: [Slot], task: TaskId, now: Int) {
  require Int(task) < job.tasks.size and now >= job.tasks[task].earliest_start
  require every slot in slots { slot.finish <= now and Int(slot.worker) < job.workers.size }
  require every input in job.tasks[task].inputs { draft.has_task(slots, input.task) }

  spec end = now + rules.turn_of(job, job.tasks[task])
  claim end > Int.max_value() or any slot: Slot {
    slot.task == task and slot.finish == end and draft.fits(job, slots, slot)
  }

  prove job.tasks[task].time_on(job.tasks[task].times[0].0) is not none
  if end <= Int.max_value() and rules.least_time(job.tasks[task], job.workers.size) is some(time) {
    prove every worker: WorkerId {
      if job.tasks[task].time_on(worker) == time {
        draft.fits(job, slots, Slot { task, worker, start: end - time, finish: end })
      }
    }
  }
}

// Everything that's booked is over by `now`.
pub spec fn is_quiet(ledger: Ledger, now: Int) -> Bool {
  (every slot in ledger.board.slots { slot.finish <= now }) and ledger.traffic.is_quiet(now)
}

// The most time that a task's inputs can take, if they cross one after another.
pub spec fn time_to_fetch(job: Job, task: TaskId) -> Int {
  if Int(task) >= job.tasks.size { return 0 }
  job.tasks[task].inputs.map(input => rules.slowest_transfer(job, input.size)).sum()
}

// When a task would finish on a worker, if its inputs began to cross at `now`.
pub spec fn end_of_turn(job: Job, task: TaskId, worker: WorkerId, now: Int) -> Int {
  if Int(task) >= job.tasks.size { return Int.max_value() + 1 }

  time = job.tasks[task].time_on(worker) else return Int.max_value() + 1
  max(now + time_to_fetch(job, task), job.tasks[task].earliest_start) + time
}

// By then, all the channels are free too.
pub proof fn one_is_enough_to_queue(job: Job, ledger: Ledger, task: TaskId, now: Int) {
  require Int(task) < job.tasks.size and job.channels.size > 0
  require now >= job.tasks[task].earliest_start
  require ledger.is_sound(job) and every slot in ledger.board.slots { slot.finish <= now }
  claim is_quiet(ledger, now)
  claim any (worker, _) in job.tasks[task].times {
    end_of_turn(job, task, worker, now) == now + rules.turn_of(job, job.tasks[task])
  }

  prove every crossing in ledger.crossings { crossing.finish <= now }
}

// Part 3: a trial does at least as well as if it had waited until all was quiet. Each of these four
// steps is claimed by the function that it names, and is proved from the step before.

// Step 1, by sourcing.quickest_crossing. If the source is on another worker, sending from it once
// all is quiet wouldn't beat `arrival`.
pub spec fn is_no_later(
  job: Job,
  traffic: Traffic,
  tried: Traffic,
  need: Need,
  source: Source,
  arrival: Int,
) -> Bool {
  if not need.is_in(job) { return false }

  size = job.tasks[need.task].inputs[need.input].size
  source.worker == need.worker or every now: Ticks {
    if source.finish <= now and traffic.is_quiet(now) and tried.is_quiet(now) {
      arrival <= now + job.transfer_time(size, source.worker, need.worker)
    }
  }
}

// Step 2, by Trial.fetch. One input arrives within the time that it can take to cross.
pub spec fn fetches_one_in_time(
  job: Job,
  ledger: Ledger,
  trial: Trial,
  need: Need,
  arrival: Ticks?,
) -> Bool {
  arrives_within(ledger, trial, crossing_time(job, need.task, need.input), arrival)
}

// Step 3, by Trial.fetch_all. All is quiet again once an input has arrived, so their times add up,
// in whichever order they're fetched.
pub spec fn fetches_all_in_time(
  job: Job,
  ledger: Ledger,
  trial: Trial,
  task: TaskId,
  ready: Ticks?,
) -> Bool {
  arrives_within(ledger, trial, time_to_fetch(job, task), ready)
}

// Step 4, by Trial.add, and so by trial.of and search.best_trial. A trial of one task ends within
// its turn, whenever that comes after all that's booked.
pub spec fn is_within_turn(
  job: Job,
  ledger: Ledger,
  task: TaskId,
  worker: WorkerId,
  finish: Ticks?,
) -> Bool {
  every now: Ticks {
    end = end_of_turn(job, task, worker, now)
    if is_quiet(ledger, now) and end <= Int.max_value() { finish is some(time) and time <= end }
  }
}

// The arrival is at most `length` after any time at which all is quiet, unless the trial would have
// given up by then.
spec fn arrives_within(ledger: Ledger, trial: Trial, length: Int, arrival: Ticks?) -> Bool {
  every now: Ticks {
    if are_quiet(ledger, trial, now) and now + length <= trial.due {
      arrival is some(time) and time <= now + length
    }
  }
}

// The trial's own slots and crossings are over too.
pub spec fn are_quiet(ledger: Ledger, trial: Trial, now: Int) -> Bool {
  is_quiet(ledger, now)
    and (every slot in trial.slots { slot.finish <= now })
    and every crossing in trial.crossings { crossing.finish <= now }
}

// The most time that an input can take to cross.
pub spec fn crossing_time(job: Job, task: TaskId, input: Int) -> Int {
  claim result >= 0

  if Int(task) >= job.tasks.size { return 0 }
  found = job.tasks[task].inputs.get(input) else return 0
  rules.slowest_transfer(job, found.size)
}

// The same for several, given their positions among the task's inputs.
pub spec fn crossing_times(job: Job, task: TaskId, inputs: [Size]) -> Int {
  inputs.sum(input => crossing_time(job, task, input))
}
