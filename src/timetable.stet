// Works out the times, the transfers and the waits, given a draft of who runs what.
//
// Every plan comes from here, so a mistake in the search for a good draft can't make a task
// start too early, or share its worker.

import ./dispatch { Dispatcher, Sent, Supply }
import ./draft { Crossing, Need, Slot }
import ./job { ChannelId, DataSize, Job, TaskId, Ticks, WorkerId }
import ./queues
import ./rules
import ./sources { Source, Sources }

// A position in a plan's `runs`.
pub type RunIndex = Size

// A position in a plan's `transfers`.
pub type TransferIndex = Size

// One task on one worker. A task that's repeated has several runs.
pub data Run {
  task: TaskId,
  worker: WorkerId,
  start: Ticks,
  finish: Ticks,
  // The run that supplies each of the task's inputs, in the order that their edges were added.
  sources: List<RunIndex>,
  waited_for: Wait,
}

// Why a run couldn't start any sooner. If several things end at that moment, this is one of them.
// It's only the earliest start if nothing else does.
pub type Wait =
  | nothing             // It starts at time 0.
  | worker(RunIndex)    // Its worker was busy with that run.
  | input(RunIndex)     // It needed the result of that run, on the same worker.
  | transfer(Transfer)  // An input was on its way from another worker.
  | earliest_start      // Its task wasn't allowed to start any sooner.

// One edge's data, on its way between two workers. It leaves as soon as it's ready, and its
// channels are free.
pub data Transfer {
  from_run: RunIndex,
  to_run: RunIndex,
  input: Size,  // A position in the receiving task's inputs.
  size: DataSize,
  start: Ticks,
  finish: Ticks,
  waited_for: TransferWait = :data,
}

// Why a transfer couldn't leave any sooner. If several things end at that moment, this is its data,
// or else the channel that was added first.
pub type TransferWait =
  | data                                                 // It left as soon as its data was ready.
  | channel(channel: ChannelId, held_by: TransferIndex)  // That transfer had one of its channels.

pub data Plan {
  finish: Ticks,
  runs: List<Run>,
  // In the order of the runs that receive them.
  transfers: List<Transfer>,
  // The runs that determine the finish. The first starts at time 0 or waited for its earliest
  // start, each of the others waited for the one before it, and the last ends at `finish`. If a run
  // waited for a transfer that queued, the one before it is the run whose data began that queue.
  chain: List<RunIndex>,
}

// The run that was waited for, or that sent the data that was.
pub fn Wait.run(self) -> RunIndex? {
  match self {
    :nothing | :earliest_start => none
    :worker(run) | :input(run) => run
    :transfer(transfer) => transfer.from_run
  }
}

// Makes a run of each slot, and starts it as early as the ones before it allow. A draft that breaks
// the job's rules would cause a panic, but each caller proves that its own doesn't.
pub fn of(job: Job, slots: [Slot], crossings: [Crossing] = []) -> Plan {
  proved require draft.is_ready(job, slots) and draft.are_in_time_order(slots)
  proved require draft.are_connected(job, slots, crossings)
  claim never panics
  claim terminates
  claim rules.is_valid(job, result)
  claim result.runs.size == slots.size and keep_to(result.runs, slots)
  claim result.finish == 0 or any slot in slots { result.finish <= slot.finish }

  var dispatcher = Dispatcher(job, crossings)
  var runs = timed_runs(job, slots, edit dispatcher)
  var transfers = transfers_of(job, runs, dispatcher.sent)
  proof transfers_keep_to_what_was_sent(job, runs, dispatcher.sent, transfers)
  if not job.channels.is_empty() { queues.name_waits(job, edit runs, edit transfers) }

  last = runs.find_max_by(run => run.finish)
    else return Plan { finish: 0, runs, transfers, chain: [] }

  Plan { finish: runs[last].finish, chain: chain_to(job, runs, transfers, last), runs, transfers }
}

// The run is the one that the slot is for, and is no later.
pub spec fn keeps_to(run: Run, slot: Slot) -> Bool {
  run.task == slot.task
    and run.worker == slot.worker
    and run.start <= slot.start
    and run.finish <= slot.finish
}

pub spec fn keep_to(runs: [Run], slots: [Slot]) -> Bool {
  runs.size <= slots.size and every index, run in runs { keeps_to(run, slots[index]) }
}

// Each input is as it was sent, or else needs no channel.
spec fn takes_what_was_sent(job: Job, runs: [Run], sent: Sent, run: Run) -> Bool {
  (every need: Need {
    if need.task == run.task and need.worker == run.worker and need.input < run.sources.size {
      is_as_sent(job, runs, sent, need, run.sources[need.input], rules.inputs_due(run))
    }
  })
    and if run.waited_for is :transfer(transfer) {
      leaves_as_sent(runs, sent, run.task, run.worker, transfer)
    }
}

spec fn is_as_sent(
  job: Job,
  runs: [Run],
  sent: Sent,
  need: Need,
  source: RunIndex,
  due: Int,
) -> Bool {
  if sent.get(need) is some(supply) {
    return supply.source == source and supply.crossing.finish <= due
  }

  need.is_in(job)
    and source < runs.size
    and not job.queues(
      job.tasks[need.task].inputs[need.input].size,
      runs[source].worker,
      need.worker,
    )
}

spec fn leaves_as_sent(
  runs: [Run],
  sent: Sent,
  task: TaskId,
  worker: WorkerId,
  transfer: Transfer,
) -> Bool {
  supply = sent.get(Need { task, worker, input: transfer.input })
  transfer.waited_for is :data
    and transfer.from_run < runs.size
    and transfer.start == (supply?.crossing.start else runs[transfer.from_run].finish)
}

// The runs take all that was sent, and nothing else that needs a channel.
spec fn match_what_was_sent(job: Job, runs: [Run], sent: Sent) -> Bool {
  dispatch.are_real(job, runs, sent)
    and dispatch.never_clash(job, sent)
    and (every run in runs { takes_what_was_sent(job, runs, sent, run) })
    and every need, _ in sent {
      any run in runs { run.task == need.task and run.worker == need.worker }
    }
}

fn timed_runs(job: Job, slots: [Slot], edit dispatcher: Dispatcher) -> List<Run> {
  proved require draft.is_ready(job, slots) and draft.are_in_time_order(slots)
  proved require dispatcher.is_sound(job, [])
    and dispatcher.sent.is_empty()
    and dispatcher.pending.next == 0
  proved require draft.are_routed(job, slots, dispatcher.pending.crossings)
  proved require every crossing in dispatcher.pending.crossings {
    draft.joins_slots(job, slots, crossing)
  }

  claim never panics
  claim terminates
  claim rules.is_feasible(job, result)
  claim rules.has_real_waits(job, result)
  claim result.size == slots.size and keep_to(result, slots)
  claim match_what_was_sent(job, result, dispatcher.sent)

  var runs = List<Run>()
  var by_task = List.filled(job.tasks.size, Sources())
  var last_on: List<RunIndex?> = List.filled(job.workers.size, none)
  for index, slot in slots {
    invariant runs.size == index and keep_to(runs, slots)
    invariant dispatch.are_listed(job, runs, by_task)
    invariant every run in runs { rules.takes_its_time(job, run) }
    invariant rules.waits_for_inputs(job, runs) and rules.has_real_waits(job, runs)
    invariant rules.never_shares_a_worker(runs) and rules.never_starts_early(job, runs)
    invariant every run in runs { takes_what_was_sent(job, runs, dispatcher.sent, run) }
    invariant every worker, last in last_on {
      if last is some(at) { at < runs.size and Int(runs[at].worker) == worker }
    }

    invariant every run in runs {
      last_on[Int(run.worker)] is some(last) and run.finish <= runs[last].finish
    }

    task = Int(slot.task)
    worker = Int(slot.worker)
    prove every source in by_task[task].all { slots[source.index].task == slot.task }
    if not by_task[task].all.is_empty() and not job.tasks[task].is_repeatable {
      panic("only a repeatable task has two slots")
    }

    spec sent = dispatcher.sent
    dispatcher.catch_up(job, slots, runs, by_task)
    proof every_input_is_settled(job, slots, runs, dispatcher)
    spec caught_up = dispatcher
    run = next_run(job, runs, by_task, last_on[worker], slot, edit dispatcher)
    proof another_run_keeps_up(job, slots, runs, run, caught_up, dispatcher)
    proof earlier_runs_are_spared(job, runs, run, sent, dispatcher.sent)
    proof dispatch.another_run_keeps_it_sound(job, dispatcher, runs, run)
    by_task[task].add(Source { index, worker: run.worker, finish: run.finish })
    runs.push(run)
    last_on[worker] = index
  }

  if by_task.any(sources => sources.all.is_empty()) { panic("every task has a slot") }
  runs
}

// Each input of the slot was sent and arrives in time, or has no need of a channel.
spec fn are_settled(job: Job, runs: [Run], sent: Sent, slot: Slot) -> Bool {
  every need: Need {
    if need.task == slot.task and need.worker == slot.worker and need.is_in(job) {
      dispatch.is_settled(job, runs, sent, need, slot.start)
        and if sent.get(need) is some(supply) { supply.crossing.finish <= slot.start }
    }
  }
}

proof fn every_input_is_settled(job: Job, slots: [Slot], runs: [Run], dispatcher: Dispatcher) {
  spec crossings = dispatcher.pending.crossings

  require runs.size < slots.size and keep_to(runs, slots) and draft.is_workable(job, slots)
  require dispatcher.is_sound(job, runs) and dispatcher.has_kept_up(job, slots, runs)
  require draft.are_routed(job, slots, crossings)
  require every crossing in crossings { draft.has_receiver(slots, crossing) }
  require every at in dispatcher.pending.next..crossings.size {
    crossings[at].finish > slots[runs.size].start
  }

  claim are_settled(job, runs, dispatcher.sent, slots[runs.size])

  prove every need, supply in dispatcher.sent { supply.crossing.need == need }
}

// What was added is for the slot, and arrives in time for it.
spec fn sends_only_for(slot: Slot, before: Sent, sent: Sent) -> Bool {
  every need: Need {
    sent.get(need) == before.get(need)
      or (not before.has(need)
        and need.task == slot.task
        and need.worker == slot.worker
        and sent.get(need) is some(supply)
        and supply.crossing.need == need
        and supply.crossing.finish <= slot.start)
  }
}

proof fn another_run_keeps_up(
  job: Job,
  slots: [Slot],
  runs: [Run],
  run: Run,
  before: Dispatcher,
  after: Dispatcher,
) {
  require runs.size < slots.size and before.has_kept_up(job, slots, runs)
  require identical(after.pending, before.pending)
    and sends_only_for(slots[runs.size], before.sent, after.sent)
  require every at in before.pending.next..before.pending.crossings.size {
    before.pending.crossings[at].finish > slots[runs.size].start
  }

  claim after.has_kept_up(job, slots, runs + [run])
}

proof fn earlier_runs_are_spared(job: Job, runs: [Run], next: Run, before: Sent, sent: Sent) {
  require dispatch.spares(runs, before, sent) and takes_what_was_sent(job, runs, sent, next)
  require every run in runs { takes_what_was_sent(job, runs, before, run) }
  claim every run in runs + [next] { takes_what_was_sent(job, runs + [next], sent, run) }
}

// The run that comes after `runs`, where `previous` is the last of them on its worker.
fn next_run(
  job: Job,
  runs: [Run],
  by_task: [Sources],
  previous: RunIndex?,
  slot: Slot,
  edit dispatcher: Dispatcher,
) -> Run {
  proved require dispatch.are_listed(job, runs, by_task) and dispatcher.is_sound(job, runs)
  proved require if previous is some(busy) {
    busy < runs.size and runs[busy].worker == slot.worker and runs[busy].finish <= slot.start
  }

  proved require draft.takes_its_time(job, slot) and are_settled(job, runs, dispatcher.sent, slot)
  proved require draft.may_start(job, slot)
  proved require every run in runs {
    run.worker != slot.worker or (previous is some(busy) and run.finish <= runs[busy].finish)
  }

  claim never panics
  claim terminates
  claim keeps_to(result, slot)
  claim rules.takes_its_time(job, result)
    and result.start >= rules.earliest_start_of(job, slot.task)
  claim rules.has_real_wait(job, runs, runs.size, result)
  claim rules.has_its_inputs(job, runs, runs.size, result)
  claim if previous is some(busy) { busy < runs.size and runs[busy].finish <= result.start }
  claim dispatcher.is_sound(job, runs) and identical(dispatcher.pending, old dispatcher.pending)
  claim sends_only_for(slot, old dispatcher.sent, dispatcher.sent)
  claim takes_what_was_sent(job, runs, dispatcher.sent, result)

  Slot { task, worker, .. } = slot
  var start: Ticks = 0, waited_for = Wait.nothing, sources = List<RunIndex>()
  inputs = job.tasks[task].inputs
  for input in 0..inputs.size {
    invariant start <= slot.start and sources.size == input and waited_for is not :earliest_start
    invariant sends_only_for(slot, old dispatcher.sent, dispatcher.sent)
    invariant every done, source in sources {
      source < runs.size
        and runs[source].task == inputs[done].task
        and rules.has_reached(job, runs[source], inputs[done].size, worker, start)
    }

    invariant if waited_for is :transfer(transfer) {
      transfer.input < input and leaves_as_sent(runs, dispatcher.sent, task, worker, transfer)
    }

    invariant rules.has_real_wait(job, runs, runs.size, Run {
      task,
      worker,
      start,
      finish: start,
      sources,
      waited_for,
    })

    need = Need { task, worker, input }
    prove dispatch.is_settled(job, runs, dispatcher.sent, need, slot.start)
    Supply { source, crossing } = dispatcher.supply(job, runs, by_task, need)
      else panic("a slot is booked after its inputs, on a worker that they can reach")
    prove crossing.finish <= slot.start
    sources.push(source)
    if crossing.finish <= start { continue }

    start = crossing.finish
    waited_for = if crossing.from == worker {
      :input(source)
    } else {
      :transfer(Transfer {
        from_run: source,
        to_run: runs.size,
        input,
        size: crossing.size,
        start: crossing.start,
        finish: crossing.finish,
      })
    }
  }

  if previous is some(busy) and runs[busy].finish > start {
    start = runs[busy].finish
    waited_for = :worker(busy)
  }

  if job.tasks[task].earliest_start > start {
    start = job.tasks[task].earliest_start
    waited_for = :earliest_start
  }

  time = job.tasks[task].time_on(worker) else panic("a slot is booked on an eligible worker")
  Run { task, worker, start, finish: start + time, sources, waited_for }
}

spec fn leave_as_sent(runs: [Run], sent: Sent, transfers: [Transfer]) -> Bool {
  every transfer in transfers {
    transfer.to_run < runs.size
      and leaves_as_sent(
        runs,
        sent,
        runs[transfer.to_run].task,
        runs[transfer.to_run].worker,
        transfer,
      )
  }
}

// Each says that it waited for its data, whether or not it did.
fn transfers_of(job: Job, runs: [Run], sent: Sent) -> List<Transfer> {
  proved require rules.is_feasible(job, runs) and match_what_was_sent(job, runs, sent)
  claim never panics
  claim rules.has_exact_transfers(job, runs, result) and leave_as_sent(runs, sent, result)

  var transfers = List<Transfer>()
  for to_run, run in runs {
    invariant rules.lists_only_real_transfers(job, runs, transfers)
      and rules.are_in_order(transfers)

    for input, from_run in run.sources {
      invariant every transfer in transfers { rules.comes_before(transfer, to_run, input) }

      // No input of an earlier run was left out.
      invariant every done in 0..to_run {
        every at in 0..runs[done].sources.size { rules.is_supplied(runs, transfers, done, at) }
      }

      source = runs[from_run]
      if source.worker == run.worker { continue }

      size = job.tasks[run.task].inputs[input].size
      need = Need { task: run.task, worker: run.worker, input }
      start = sent.get(need)?.crossing.start else source.finish
      prove is_as_sent(job, runs, sent, need, from_run, rules.inputs_due(run))
      finish =
        job.arrival(size, source.worker, run.worker, start) else panic("a run's inputs arrive")
      transfers.push(Transfer { from_run, to_run, input, size, start, finish })
    }
  }

  transfers
}

// A run, as a draft would have it.
pub fn slot_of(run: Run) -> Slot {
  Slot { task: run.task, worker: run.worker, start: run.start, finish: run.finish }
}

// A transfer, as a draft would have it.
pub fn crossing_of(runs: [Run], transfer: Transfer) -> Crossing {
  proved require transfer.from_run < runs.size and transfer.to_run < runs.size

  Transfer { from_run, to_run, input, size, start, finish, .. } = transfer
  need = Need { task: runs[to_run].task, worker: runs[to_run].worker, input }
  Crossing { need, from: runs[from_run].worker, size, start, finish }
}

proof fn transfers_keep_to_what_was_sent(job: Job, runs: [Run], sent: Sent, transfers: [Transfer]) {
  require rules.is_feasible(job, runs) and rules.has_real_waits(job, runs)
  require match_what_was_sent(job, runs, sent) and runs.size <= Size.max_items()
  require rules.has_exact_transfers(job, runs, transfers) and leave_as_sent(runs, sent, transfers)
  claim rules.never_shares_a_channel(job, runs, transfers)
  claim queues.are_prompt(job, runs, transfers)
  claim rules.wait_for_listed_transfers(runs, transfers)

  prove every transfer in transfers { is_what_was_sent(job, runs, sent, transfer) }

  prove every need, supply in sent {
    any transfer in transfers { crossing_of(runs, transfer) == supply.crossing }
  } by {
    if runs.find_where(run => run.task == need.task and run.worker == need.worker) is some(index) {
      prove is_as_sent(job, runs, sent, need, runs[index].sources[need.input], runs[index].start)
    }
  }

  prove every transfer in transfers { queues.is_prompt(job, runs, transfers, transfer) } by {
    crossing = crossing_of(runs, transfer)
    prove transfer.start == runs[transfer.from_run].finish or any _, other in sent {
      other.crossing.finish == crossing.start
        and draft.share_a_channel(job, other.crossing, crossing)
    }
  }

  prove every later in 0..transfers.size {
    every earlier in 0..later {
      rules.comes_before(transfers[earlier], transfers[later].to_run, transfers[later].input)
    }
  }

  prove every later in 0..transfers.size {
    every earlier in 0..later {
      draft.are_apart(
        job,
        crossing_of(runs, transfers[earlier]),
        crossing_of(runs, transfers[later]),
      )
    }
  }
}

spec fn is_what_was_sent(job: Job, runs: [Run], sent: Sent, transfer: Transfer) -> Bool {
  transfer.from_run < runs.size
    and transfer.to_run < runs.size
    and Supply { source: transfer.from_run, crossing: crossing_of(runs, transfer) }.agrees_with(
      job, runs, sent,
    )
}

// The run that comes before this one on a chain.
fn cause_of(job: Job, runs: [Run], transfers: [Transfer], index: RunIndex) -> RunIndex? {
  proved require index < runs.size and are_explained(job, runs, transfers)
  claim never panics
  claim terminates
  claim if result is some(earlier) {
    earlier < runs.size
      and rules.waited_for(runs[index], transfers, earlier)
      and (runs[earlier].start, earlier) < (runs[index].start, index)
  } else {
    runs[index].waited_for is :nothing | :earliest_start
  }

  wait = runs[index].waited_for
  if wait is :transfer(transfer) {
    queues.first_sender(job, runs, transfers, transfer)
  } else {
    wait.run()
  }
}

spec fn are_explained(job: Job, runs: [Run], transfers: [Transfer]) -> Bool {
  (every run in runs { run.start <= run.finish })
    and rules.has_real_waits(job, runs)
    and rules.wait_for_listed_transfers(runs, transfers)
    and every transfer in transfers { rules.names_its_wait(job, runs, transfers, transfer) }
}

fn chain_to(job: Job, runs: [Run], transfers: [Transfer], last: RunIndex) -> List<RunIndex> {
  proved require last < runs.size and are_explained(job, runs, transfers)
  claim never panics
  claim terminates
  claim rules.leads_to(runs, transfers, result, last)

  var backward: List<RunIndex> = [last], current = last
  while cause_of(job, runs, transfers, current) is some(earlier) {
    invariant backward.size > 0 and backward[0] == last and backward[backward.size - 1] == current
    invariant every at in 1..backward.size {
      rules.waited_for(runs[backward[at - 1]], transfers, backward[at])
    }

    decreases (runs[current].start, current)

    backward.push(earlier)
    current = earlier
  }

  backward.reversed()
}
