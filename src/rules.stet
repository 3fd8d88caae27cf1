// What it means for a plan to be right. These definitions are only for claims, and never run.

import ./job { ChannelId, DataSize, Job, Task, TaskId, Ticks, WorkerId }
import ./timetable { Plan, Run, RunIndex, Transfer }

// Each run is on a worker that's eligible for its task, and lasts as long as the task takes there.
pub spec fn takes_its_time(job: Job, run: Run) -> Bool {
  Int(run.task) < job.tasks.size
    and Int(run.worker) < job.workers.size
    and job.tasks[run.task].time_on(run.worker) is some(time)
    and run.finish - run.start == time
}

pub spec fn runs_every_task(job: Job, runs: [Run]) -> Bool {
  (every run in runs { takes_its_time(job, run) }) and every task in 0..job.tasks.size {
    any run in runs { Int(run.task) == task }
  }
}

pub spec fn earliest_start_of(job: Job, task: TaskId) -> Int {
  if Int(task) < job.tasks.size { job.tasks[task].earliest_start } else { 0 }
}

pub spec fn never_starts_early(job: Job, runs: [Run]) -> Bool {
  every run in runs { run.start >= earliest_start_of(job, run.task) }
}

// When a run's inputs have to be there. If one came just as it starts, it would name that as its
// wait, and not its earliest start.
pub spec fn inputs_due(run: Run) -> Int {
  if run.waited_for is :earliest_start { run.start - 1 } else { run.start }
}

// Whether the result of `source` can be on a worker at time `now`.
pub spec fn has_reached(job: Job, source: Run, size: DataSize, worker: WorkerId, now: Int) -> Bool {
  source.finish <= now and job.can_move(size, source.worker, worker, now - source.finish)
}

// Each input of `run` comes from one of the first `count` runs, and is there when it starts.
pub spec fn has_its_inputs(job: Job, runs: [Run], count: Int, run: Run) -> Bool {
  Int(run.task) < job.tasks.size
    and run.sources.size == job.tasks[run.task].inputs.size
    and every at, input in job.tasks[run.task].inputs {
      run.sources[at] < count <= runs.size
        and runs[run.sources[at]].task == input.task
        and has_reached(job, runs[run.sources[at]], input.size, run.worker, inputs_due(run))
    }
}

pub spec fn waits_for_inputs(job: Job, runs: [Run]) -> Bool {
  every index, run in runs { has_its_inputs(job, runs, index, run) }
}

pub spec fn never_shares_a_worker(runs: [Run]) -> Bool {
  every later in 0..runs.size {
    every earlier in 0..later {
      if runs[earlier].worker == runs[later].worker { runs[earlier].finish <= runs[later].start }
    }
  }
}

pub spec fn repeats_only_repeatable(job: Job, runs: [Run]) -> Bool {
  every later in 0..runs.size {
    every earlier in 0..later {
      if runs[earlier].task == runs[later].task {
        Int(runs[later].task) < job.tasks.size
          and job.tasks[runs[later].task].is_repeatable
          and runs[earlier].worker != runs[later].worker
      }
    }
  }
}

pub spec fn is_feasible(job: Job, runs: [Run]) -> Bool {
  runs_every_task(job, runs)
    and never_starts_early(job, runs)
    and waits_for_inputs(job, runs)
    and never_shares_a_worker(runs)
    and repeats_only_repeatable(job, runs)
}

// The transfer carries an input between two workers, leaves once the data is ready, takes the
// fewest whole ticks that the rate allows, and arrives in time.
pub spec fn is_real_transfer(job: Job, source: Run, run: Run, transfer: Transfer) -> Bool {
  took = transfer.finish - transfer.start
  source.worker != run.worker
    and run.sources.get(transfer.input) == transfer.from_run
    and Int(run.task) < job.tasks.size
    and job.tasks[run.task].inputs.get(transfer.input)?.size == transfer.size
    and transfer.start >= source.finish
    and transfer.finish <= inputs_due(run)
    and job.can_move(transfer.size, source.worker, run.worker, took)
    and not job.can_move(transfer.size, source.worker, run.worker, took - 1)
}

pub spec fn lists_only_real_transfers(job: Job, runs: [Run], transfers: [Transfer]) -> Bool {
  every transfer in transfers {
    transfer.from_run < transfer.to_run < runs.size
      and is_real_transfer(job, runs[transfer.from_run], runs[transfer.to_run], transfer)
  }
}

// Whether an input is either on its worker already, or in one of the transfers.
pub spec fn is_supplied(runs: [Run], transfers: [Transfer], to_run: Int, input: Int) -> Bool {
  0 <= to_run < runs.size
    and runs[to_run].sources.get(input) is some(source)
    and source < runs.size
    and (runs[source].worker == runs[to_run].worker
      or any transfer in transfers { transfer.to_run == to_run and transfer.input == input })
}

pub spec fn comes_before(transfer: Transfer, to_run: Int, input: Int) -> Bool {
  transfer.to_run < to_run or (transfer.to_run == to_run and transfer.input < input)
}

// They're in a strict order, so none is listed twice.
pub spec fn are_in_order(transfers: [Transfer]) -> Bool {
  every at in 1..transfers.size {
    comes_before(transfers[at - 1], transfers[at].to_run, transfers[at].input)
  }
}

pub spec fn has_exact_transfers(job: Job, runs: [Run], transfers: [Transfer]) -> Bool {
  lists_only_real_transfers(job, runs, transfers)
    and are_in_order(transfers)
    and every to_run, run in runs {
      every input in 0..run.sources.size { is_supplied(runs, transfers, to_run, input) }
    }
}

pub spec fn holds(job: Job, runs: [Run], transfer: Transfer, channel: ChannelId) -> Bool {
  transfer.from_run < runs.size
    and transfer.to_run < runs.size
    and job.holds(
      transfer.size,
      runs[transfer.from_run].worker,
      runs[transfer.to_run].worker,
      channel,
    )
}

pub spec fn never_shares_a_channel(job: Job, runs: [Run], transfers: [Transfer]) -> Bool {
  every later in 0..transfers.size {
    every earlier in 0..later {
      (a, b) = (transfers[earlier], transfers[later])
      a.finish <= b.start or b.finish <= a.start or every channel: ChannelId {
        not (holds(job, runs, a, channel) and holds(job, runs, b, channel))
      }
    }
  }
}

// Whether `holder` lets go of one of the transfer's channels just as that starts.
pub spec fn hands_over(
  job: Job,
  runs: [Run],
  holder: Transfer,
  transfer: Transfer,
  channel: ChannelId,
) -> Bool {
  holder.start < holder.finish
    and holder.finish == transfer.start
    and holds(job, runs, holder, channel)
    and holds(job, runs, transfer, channel)
}

// What a transfer says that it waited for ends just as it starts. On a tie that's its data, and
// otherwise the first channel.
pub spec fn names_its_wait(
  job: Job,
  runs: [Run],
  transfers: [Transfer],
  transfer: Transfer,
) -> Bool {
  transfer.from_run < runs.size and match transfer.waited_for {
    :data => transfer.start == runs[transfer.from_run].finish
    :channel(channel, held_by) => transfer.start > runs[transfer.from_run].finish
      and held_by < transfers.size
      and hands_over(job, runs, transfers[held_by], transfer, channel)
      and every earlier: ChannelId {
        every other in transfers {
          earlier >= channel or not hands_over(job, runs, other, transfer, earlier)
        }
      }
  }
}

pub spec fn keeps_to_channels(job: Job, runs: [Run], transfers: [Transfer]) -> Bool {
  never_shares_a_channel(job, runs, transfers)
    and every transfer in transfers { names_its_wait(job, runs, transfers, transfer) }
}

// What `run` says that it waited for ends just as it starts. It's the run at `index`.
pub spec fn has_real_wait(job: Job, runs: [Run], index: Int, run: Run) -> Bool {
  match run.waited_for {
    :nothing => run.start == 0
    :earliest_start => run.start > 0
      and run.start == earliest_start_of(job, run.task)
      and index <= runs.size
      and every earlier in 0..index { not follows_on_worker(runs[earlier], run) }
    :worker(earlier) => earlier < index <= runs.size and follows_on_worker(runs[earlier], run)
    :input(source) => source < index <= runs.size
      and follows_on_worker(runs[source], run)
      and run.sources.has(source)
    :transfer(transfer) => transfer.from_run < index <= runs.size
      and transfer.to_run == index
      and transfer.finish == run.start
      and is_real_transfer(job, runs[transfer.from_run], run, transfer)
  }
}

pub spec fn follows_on_worker(earlier: Run, run: Run) -> Bool {
  earlier.worker == run.worker and earlier.finish == run.start
}

pub spec fn has_real_waits(job: Job, runs: [Run]) -> Bool {
  every index, run in runs { has_real_wait(job, runs, index, run) }
}

// A transfer that a run waited for is one of those that are listed.
pub spec fn wait_for_listed_transfers(runs: [Run], transfers: [Transfer]) -> Bool {
  every run in runs {
    if run.waited_for is :transfer(transfer) { transfers.has(transfer) }
  }
}

// The run whose data began the queue that a transfer was in. That's its own, if it didn't queue.
pub spec fn began_queue(transfers: [Transfer], transfer: Transfer) -> Int {
  decreases transfer.start

  :channel(_, held_by) = transfer.waited_for else return transfer.from_run
  if held_by >= transfers.size or transfers[held_by].start >= transfer.start { return -1 }
  began_queue(transfers, transfers[held_by])
}

pub spec fn waited_for(run: Run, transfers: [Transfer], earlier: Int) -> Bool {
  match run.waited_for {
    :nothing | :earliest_start => false
    :worker(index) | :input(index) => index == earlier
    :transfer(transfer) => began_queue(transfers, transfer) == earlier
  }
}

// The chain goes from a run that waited for no other to `last`, each waiting for the one before.
pub spec fn leads_to(runs: [Run], transfers: [Transfer], chain: [RunIndex], last: Int) -> Bool {
  chain.size > 0
    and (every index in chain { index < runs.size })
    and runs[chain[0]].waited_for is :nothing | :earliest_start
    and chain[chain.size - 1] == last
    and every at in 1..chain.size { waited_for(runs[chain[at]], transfers, chain[at - 1]) }
}

pub spec fn explains_its_finish(job: Job, plan: Plan) -> Bool {
  last = plan.chain.last() else return plan.runs.size == 0 and plan.finish == 0
  has_real_waits(job, plan.runs)
    and wait_for_listed_transfers(plan.runs, plan.transfers)
    and leads_to(plan.runs, plan.transfers, plan.chain, last)
    and plan.runs[last].finish == plan.finish
    and every run in plan.runs { run.finish <= plan.finish }
}

// All that a plan has to be, however slow it is.
pub spec fn is_valid(job: Job, plan: Plan) -> Bool {
  opaque

  is_feasible(job, plan.runs)
    and has_exact_transfers(job, plan.runs, plan.transfers)
    and keeps_to_channels(job, plan.runs, plan.transfers)
    and explains_its_finish(job, plan)
}

// A task's time on a worker, for adding up. It's 0 if the worker isn't eligible.
pub spec fn time_of(job: Job, task: TaskId, worker: WorkerId) -> Int {
  if Int(task) < job.tasks.size { job.tasks[task].time_on(worker) else 0 } else { 0 }
}

pub spec fn can_do_it_all(job: Job, worker: WorkerId) -> Bool {
  Int(worker) < job.workers.size and every task in job.tasks { task.time_on(worker) is not none }
}

// When a worker would finish these tasks, if it took them in order, each as soon as it may start.
pub spec fn time_alone(job: Job, worker: WorkerId, order: [TaskId]) -> Int {
  claim result >= 0

  last = order.last() else return 0
  max(time_alone(job, worker, order[..order.size - 1]), earliest_start_of(job, last))
    + time_of(job, last, worker)
}

// The least time that a task takes on any of the first `count` workers, if one is eligible.
pub spec fn least_time(task: Task, count: Int) -> Ticks? {
  require count <= 1 << 32
  claim every worker in 0..count {
    if task.time_on(WorkerId(worker)) is some(time) { result is some(least) and least <= time }
  }

  claim result is none or any worker in 0..count { task.time_on(WorkerId(worker)) == result }

  if count <= 0 { return none }
  time = task.time_on(WorkerId(count - 1)) else return least_time(task, count - 1)
  min(time, least_time(task, count - 1) else time)
}

// The largest of some numbers, or 0 if none is above that.
pub spec fn greatest(numbers: [Int]) -> Int {
  claim result >= 0 and every number in numbers { number <= result }

  last = numbers.last() else return 0
  max(greatest(numbers[..numbers.size - 1]), last)
}

// The time that this much data takes on the slowest link.
pub spec fn slowest_transfer(job: Job, size: DataSize) -> Int {
  claim result >= 0
  claim every from: WorkerId, to: WorkerId {
    if Int(from) < job.workers.size and Int(to) < job.workers.size {
      job.transfer_time(size, from, to) <= result
    }
  }

  workers = range_list(0, job.workers.size).map(worker => WorkerId(worker))
  greatest(workers.map(from => greatest(workers.map(to => job.transfer_time(size, from, to)))))
}

// A task's turn is long enough to get its inputs over the slowest link, and then to run it on its
// fastest worker. In a job with channels, the inputs cross one after another.
pub spec fn turn_of(job: Job, task: Task) -> Int {
  claim result >= 0

  transfers = task.inputs.map(input => slowest_transfer(job, input.size))
  (if job.channels.size == 0 { greatest(transfers) } else { transfers.sum() })
    + (least_time(task, job.workers.size) else 0)
}

pub spec fn latest_earliest_start(job: Job) -> Int {
  claim result >= 0 and every task in job.tasks { task.earliest_start <= result }

  greatest(job.tasks.map(task => Int(task.earliest_start)))
}

// How long the job would take if each task waited for the one before it to finish its turn, and the
// first waited until they all may start.
pub spec fn time_in_turn(job: Job) -> Int {
  latest_earliest_start(job) + job.tasks.sum(task => turn_of(job, task))
}

// Whether there's an edge from one task to the other.
pub spec fn feeds(job: Job, from: TaskId, to: TaskId) -> Bool {
  Int(to) < job.tasks.size and any input in job.tasks[to].inputs { input.task == from }
}

// Whether a task feeds no other.
pub spec fn is_goal(job: Job, task: TaskId) -> Bool {
  every other in job.tasks {
    every input in other.inputs { input.task != task }
  }
}

// Each of these tasks feeds the next, and the last feeds the first.
pub spec fn is_cycle(job: Job, tasks: [TaskId]) -> Bool {
  tasks.size > 0
    and (every task in tasks { Int(task) < job.tasks.size })
    and (every at in 1..tasks.size { feeds(job, tasks[at - 1], tasks[at]) })
    and feeds(job, tasks[tasks.size - 1], tasks[0])
}

pub spec fn has_cycle(job: Job) -> Bool {
  any tasks: List<TaskId> { is_cycle(job, tasks) }
}

pub spec fn names_a_cycle(job: Job, names: [Text]) -> Bool {
  any tasks: List<TaskId> {
    is_cycle(job, tasks)
      and names.size == tasks.size
      and every at, task in tasks { names[at] == job.tasks[task].name }
  }
}

pub spec fn has_inputs_first(job: Job, tasks: [TaskId]) -> Bool {
  every at, task in tasks {
    Int(task) < job.tasks.size and every input in job.tasks[task].inputs {
      any earlier in 0..at { tasks[earlier] == input.task }
    }
  }
}

// It has every task once, after its inputs.
pub spec fn is_order(job: Job, order: [TaskId]) -> Bool {
  has_inputs_first(job, order)
    and order.all_distinct(task => task)
    and every task in 0..job.tasks.size {
      any listed in order { Int(listed) == task }
    }
}

// Each task has a position of its own, above those of the tasks that feed it.
pub spec fn rise_along_edges(job: Job, positions: [Int]) -> Bool {
  positions.size == job.tasks.size
    and positions.all_distinct(position => position)
    and (every position in positions { position >= 0 })
    and every id, task in job.tasks {
      every input in task.inputs { positions[Int(input.task)] < positions[id] }
    }
}

// `positions` has each task's place in `order`.
pub spec fn are_positions(job: Job, order: [TaskId], positions: [Int]) -> Bool {
  rise_along_edges(job, positions)
    and (every at, task in order { positions.get(Int(task)) == at })
    and every task, at in positions { 0 <= at < order.size and Int(order[at]) == task }
}

// Positions rise along each edge, so no path leads back to its start.
pub proof fn an_order_rules_out_a_cycle(job: Job, positions: [Int]) {
  require rise_along_edges(job, positions)
  claim not has_cycle(job)
}
