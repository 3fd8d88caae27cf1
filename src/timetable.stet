// Works out the times, the transfers and the waits, given a draft of who runs what.
//
// Every plan comes from here, so a mistake in the search for a good draft can't make a task
// start too early, or share its worker.

import ./dispatch { Dispatcher, Supply }
import ./draft { Crossing, Need, Slot }
import ./job { ChannelId, DataSize, Input, Job, TaskId, Ticks, WorkerId }
import ./queues
import ./rules

// A position in a plan's `runs`.
pub type RunIndex = Size

// A position in a plan's `transfers`.
pub type TransferIndex = Size

// One task on one worker. A task that's repeated has several runs.
pub data Run {
  task: TaskId,
  worker: WorkerId,
  start: Ticks,
  finish: Ticks,
  // The run that supplies each of the task's inputs, in the order that their edges were added.
  sources: List<RunIndex>,
  waited_for: Wait,
}

// Why a run couldn't start any sooner. If several things end at that moment, this is one of them.
pub type Wait =
  | nothing             // It starts at time 0.
  | worker(RunIndex)    // Its worker was busy with that run.
  | input(RunIndex)     // It needed the result of that run, on the same worker.
  | transfer(Transfer)  // An input was on its way from another worker.

// One edge's data, on its way between two workers. It leaves as soon as it's ready, and its
// channels are free.
pub data Transfer {
  from_run: RunIndex,
  to_run: RunIndex,
  input: Size,  // A position in the receiving task's inputs.
  size: DataSize,
  start: Ticks,
  finish: Ticks,
  waited_for: TransferWait = :data,
}

// Why a transfer couldn't leave any sooner. If several things end at that moment, this is its data,
// or else the channel that was added first.
pub type TransferWait =
  | data                                                 // It left as soon as its data was ready.
  | channel(channel: ChannelId, held_by: TransferIndex)  // That transfer had one of its channels.

pub data Plan {
  finish: Ticks,
  runs: List<Run>,
  // In the order of the runs that receive them.
  transfers: List<Transfer>,
  // The runs that determine the finish. The first starts at time 0, each of the others waited for
  // the one before it, and the last ends at `finish`. If a run waited for a transfer that queued,
  // the one before it is the run whose data began that queue.
  chain: List<RunIndex>,
}

// The run that was waited for, or that sent the data that was.
pub fn Wait.run(self) -> RunIndex? {
  match self {
    :nothing => none
    :worker(run) | :input(run) => run
    :transfer(transfer) => transfer.from_run
  }
}

// Makes a run of each slot, and starts it as early as the ones before it allow. A draft that breaks
// the job's rules would cause a panic, but each caller proves that its own doesn't.
pub fn of(job: Job, slots: [Slot], crossings: [Crossing] = []) -> Plan {
  proved require draft.is_ready(job, slots)
  claim never panics
  claim terminates
  claim rules.is_valid(job, result)
  claim result.runs.size == slots.size and keep_to(result.runs, slots)
  claim result.finish == 0 or any slot in slots { result.finish <= slot.finish }

  var dispatcher = Dispatcher(job, crossings)
  var runs = timed_runs(job, slots, edit dispatcher)
  var transfers = transfers_of(job, runs, dispatcher.sent)
  if not dispatcher.sent.is_empty() {
    queues.name_waits(job, runs, edit transfers)
    queues.copy_waits(edit runs, transfers)
  }

  last = runs.find_max_by(run => run.finish)
    else return Plan { finish: 0, runs, transfers, chain: [] }

  Plan { finish: runs[last].finish, chain: chain_to(runs, transfers, last), runs, transfers }
}

// The run is the one that the slot is for, and is no later.
pub spec fn keeps_to(run: Run, slot: Slot) -> Bool {
  run.task == slot.task
    and run.worker == slot.worker
    and run.start <= slot.start
    and run.finish <= slot.finish
}

pub spec fn keep_to(runs: [Run], slots: [Slot]) -> Bool {
  runs.size <= slots.size and every index, run in runs { keeps_to(run, slots[index]) }
}

fn timed_runs(job: Job, slots: [Slot], edit dispatcher: Dispatcher) -> List<Run> {
  proved require draft.is_ready(job, slots)
  claim never panics
  claim rules.is_feasible(job, result)
  claim rules.has_real_waits(job, result)
  claim result.size == slots.size and keep_to(result, slots)

  var runs = List<Run>()
  var by_task = List.filled(job.tasks.size, List<RunIndex>())
  var last_on: List<RunIndex?> = List.filled(job.workers.size, none)
  for index, slot in slots {
    invariant runs.size == index and keep_to(runs, slots)
    invariant lists_runs_by_task(by_task, runs)
    invariant every run in runs { rules.takes_its_time(job, run) }
    invariant every at, run in runs { by_task[Int(run.task)].has(at) }
    invariant every worker, last in last_on {
      if last is some(at) { at < runs.size and Int(runs[at].worker) == worker }
    }

    invariant every run in runs {
      last_on[Int(run.worker)] is some(last) and run.finish <= runs[last].finish
    }

    task = Int(slot.task)
    worker = Int(slot.worker)
    if not by_task[task].is_empty() and not job.tasks[task].is_repeatable {
      panic("only a repeatable task is assigned twice")
    }

    dispatcher.catch_up(job, runs, by_task, slot.start)
    runs.push(next_run(job, runs, by_task, last_on[worker], slot, edit dispatcher))
    by_task[task].push(index)
    last_on[worker] = index
  }

  if by_task.any(indexes => indexes.is_empty()) { panic("every task is assigned") }
  runs
}

spec fn lists_runs_by_task(by_task: [List<RunIndex>], runs: [Run]) -> Bool {
  every task, indexes in by_task {
    every index in indexes { index < runs.size and Int(runs[index].task) == task }
  }
}

// The run that comes after `runs`, where `previous` is the last of them on its worker.
fn next_run(
  job: Job,
  runs: [Run],
  by_task: [List<RunIndex>],
  previous: RunIndex?,
  slot: Slot,
  edit dispatcher: Dispatcher,
) -> Run {
  proved require lists_runs_by_task(by_task, runs)
  proved require if previous is some(busy) {
    busy < runs.size and runs[busy].worker == slot.worker and runs[busy].finish <= slot.start
  }

  proved require by_task.size == job.tasks.size and draft.takes_its_time(job, slot)
  proved require every run in runs { Int(run.worker) < job.workers.size }
  proved require every run in runs { run.worker != slot.worker or run.finish <= slot.start }
  proved require every input in job.tasks[slot.task].inputs {
    any index in by_task[Int(input.task)] {
      arrival_from(job, runs[index], input, slot.worker) <= slot.start
    }
  }

  claim never panics
  claim keeps_to(result, slot)
  claim rules.takes_its_time(job, result)
  claim rules.has_real_wait(job, runs, runs.size, result)
  claim rules.has_its_inputs(job, runs, runs.size, result)
  claim if previous is some(busy) { busy < runs.size and runs[busy].finish <= result.start }

  Slot { task, worker, .. } = slot
  var start: Ticks = 0, waited_for = Wait.nothing, sources = List<RunIndex>()
  inputs = job.tasks[task].inputs
  for done, input in inputs {
    invariant start <= slot.start

    supply = dispatcher.supply(job, runs, by_task, Need { task, worker, input: done })
    source = supply.source
    sources.push(source)
    if supply.finish <= start { continue }

    start = supply.finish
    waited_for = if runs[source].worker == worker {
      :input(source)
    } else {
      :transfer(Transfer {
        from_run: source,
        to_run: runs.size,
        input: done,
        size: input.size,
        start: supply.start,
        finish: supply.finish,
      })
    }
  }

  if previous is some(busy) and runs[busy].finish > start {
    start = runs[busy].finish
    waited_for = :worker(busy)
  }

  time = job.tasks[task].time_on(worker) else panic("a task is assigned to an eligible worker")
  Run { task, worker, start, finish: start + time, sources, waited_for }
}

spec fn arrival_from(job: Job, run: Run, input: Input, worker: WorkerId) -> Int {
  run.finish + job.transfer_time(input.size, run.worker, worker)
}

fn transfers_of(job: Job, runs: [Run], sent: Map<Need, Supply>) -> List<Transfer> {
  proved require rules.is_feasible(job, runs)
  claim never panics
  claim rules.has_exact_transfers(job, runs, result)

  var transfers = List<Transfer>()
  for to_run, run in runs {
    invariant rules.lists_only_real_transfers(job, runs, transfers)
      and rules.are_in_order(transfers)

    for input, from_run in run.sources {
      invariant rules.lists_only_real_transfers(job, runs, transfers)
        and rules.are_in_order(transfers)
      invariant every transfer in transfers { rules.comes_before(transfer, to_run, input) }
      invariant every done in 0..to_run {
        every at in 0..runs[done].sources.size { rules.is_supplied(runs, transfers, done, at) }
      }

      source = runs[from_run]
      if source.worker == run.worker { continue }

      size = job.tasks[run.task].inputs[input].size
      need = Need { task: run.task, worker: run.worker, input }
      start = sent.get(need)?.start else source.finish
      finish =
        job.arrival(size, source.worker, run.worker, start) else panic("a run's inputs arrive")
      transfers.push(Transfer { from_run, to_run, input, size, start, finish })
    }
  }

  transfers
}

// The run that comes before this one on a chain.
fn cause_of(run: Run, transfers: [Transfer]) -> RunIndex? {
  if run.waited_for is :transfer(transfer) { return queues.first_sender(transfers, transfer) }
  run.waited_for.run()
}

fn chain_to(runs: [Run], transfers: [Transfer], last: RunIndex) -> List<RunIndex> {
  proved require last < runs.size
  proved require every index, run in runs {
    if run.waited_for.run() is some(earlier) { earlier < index }
  }

  claim never panics
  claim terminates
  claim rules.leads_to(runs, result, last)

  var backward: List<RunIndex> = [last], current = last
  while cause_of(runs[current], transfers) is some(earlier) {
    invariant backward.size > 0 and backward[0] == last and backward[backward.size - 1] == current
    invariant every at in 1..backward.size {
      backward[at - 1] < runs.size and runs[backward[at - 1]].waited_for.run() == backward[at]
    }

    decreases current

    backward.push(earlier)
    current = earlier
  }

  backward.reversed()
}
