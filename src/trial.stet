// Tries tasks on a worker, in a job with channels. Their inputs may queue behind each other, so
// they have to be booked to find out when each could start. A trial keeps those bookings to itself.

import ./board { Board }
import ./draft { Crossing, Need, Slot }
import ./job { ChannelId, Job, TaskId, Ticks, WorkerId }
import ./ledger { Ledger }
import ./rules
import ./sourcing
import ./timeline { Timeline }
import ./traffic { Traffic }
import ./turns

pub type Trial {
  worker: WorkerId,
  pub readonly due: Ticks,  // It gives up on an input that wouldn't arrive by then.
  pub readonly slots: List<Slot>,
  pub readonly crossings: List<Crossing>,
  // These make it quicker to answer questions about its own slots and crossings.
  by_task: Map<TaskId, Slot>,
  timeline: Timeline,
  traffic: Traffic,
}
  claim every slot in @slots { slot.worker == @worker }
  claim every task, slot in @by_task { slot.task == task and @slots.has(slot) }
  claim every start: Ticks, finish: Ticks {
    if start <= finish {
      @timeline.is_idle(start, finish) == draft.is_free(@slots, @worker, start, finish)
    }
  }

fn Trial.new(worker: WorkerId, due: Ticks) -> Trial {
  Trial {
    worker,
    due,
    slots: [],
    crossings: [],
    by_task: Map(),
    timeline: Timeline(),
    traffic: Traffic(),
  }
}

// When its last slot ends.
pub fn Trial.finish(self) -> Ticks { @slots[@slots.size - 1].finish }

// Puts each task in turn as early as it can go. Returns none if the worker isn't eligible, an input
// can't be there by `due`, or the times don't fit in an Int.
pub fn of(
  job: Job,
  edit ledger: Ledger,
  tasks: [TaskId],
  worker: WorkerId,
  due: Ticks = Int.max_value(),
) -> Trial? {
  proved require can_try(job, ledger.board, tasks, worker) and ledger.board.is_for(job)
  claim never panics
  claim terminates
  claim ledger.is_still(old ledger)
  claim if result is some(trial) { trial.fits(job, old ledger) and trial.is_of(tasks) }
  claim if tasks.size == 1 and due == Int.max_value() {
    turns.is_within_turn(job, old ledger, tasks[0], worker, result?.slots.last()?.finish)
  }

  // It can be quicker to send an input than to wait for a copy on this worker. But if the task
  // turns out to start after that copy anyway, the transfer would only hold up others.
  first = try attempt(job, edit ledger, tasks, worker, due, unsent: Set())
  unsent = first.needless(job, ledger.board)
  if unsent.is_empty() { first } else { attempt(job, edit ledger, tasks, worker, due, unsent) }
}

fn attempt(
  job: Job,
  edit ledger: Ledger,
  tasks: [TaskId],
  worker: WorkerId,
  due: Ticks,
  unsent: Set<Need>,
) -> Trial? {
  proved require can_try(job, ledger.board, tasks, worker)
  claim never panics
  claim terminates
  claim ledger.is_still(old ledger)
  claim if result is some(trial) { trial.fits(job, old ledger) and trial.is_of(tasks) }
  claim if tasks.size == 1 and due == Int.max_value() {
    turns.is_within_turn(job, old ledger, tasks[0], worker, result?.slots.last()?.finish)
  }

  var trial = Trial(worker, due)
  for at, task in tasks {
    invariant trial.fits(job, ledger) and trial.is_of(tasks[..at])
    invariant at > 0 or trial.crossings.is_empty()

    _ = try trial.add(job, edit ledger, task, unsent)
  }

  trial
}

// The inputs that are sent, though they're made on this worker before they're needed.
fn Trial.needless(self, job: Job, board: Board) -> Set<Need> {
  proved require board.is_for(job) and every crossing in @crossings { crossing.need.is_in(job) }
  claim never panics

  var needless = Set<Need>()
  for Crossing { need, .. } in @crossings {
    made = @finish_here(board, job.tasks[need.task].inputs[need.input].task) else continue
    if @by_task.get(need.task) is some(slot) and made <= slot.start { needless.add(need) }
  }

  needless
}

fn Trial.add(edit self, job: Job, edit ledger: Ledger, task: TaskId, unsent: Set<Need>) -> Slot? {
  proved require @fits(job, ledger) and has_inputs_booked(job, ledger.board, task)
  proved require Int(@worker) < job.workers.size
    and draft.may_run(job, ledger.board.slots + @slots, task, @worker)
  claim never panics
  claim terminates
  claim ledger.is_still(old ledger) and @worker == old @worker and @due == old @due
  claim if result is some(slot) {
    @fits(job, ledger) and @slots == old @slots + [slot] and slot.task == task
  }

  claim if old @slots.is_empty() and old @crossings.is_empty() and @due == Int.max_value() {
    turns.is_within_turn(job, old ledger, task, @worker, result?.finish)
  }

  time = try job.tasks[task].time_on(@worker)
  ready = try @fetch_all(job, edit ledger, task, unsent)
  start = try @earliest_start(ledger.board, max(ready, job.tasks[task].earliest_start), time)
  slot = Slot { task, worker: @worker, start, finish: start + time }
  proof another_slot_fits(job, ledger.board.slots, @slots, old @crossings, @crossings, slot, ready)
  @slots.push(slot)
  @by_task[task] = slot
  @timeline.reserve(slot.start, slot.finish)
  slot
}

// The first time that the worker is idle, both on the board and in the trial.
fn Trial.earliest_start(self, board: Board, ready: Ticks, length: Ticks) -> Ticks? {
  claim terminates
  claim if result is some(start) {
    start >= ready
      and start + length <= Int.max_value()
      and draft.is_free(board.slots + @slots, @worker, start, start + length)
  }

  claim every other: Ticks {
    if other >= ready
        and other + length <= Int.max_value()
        and every slot in board.slots + @slots { slot.finish <= other } {
      result is some(start) and start <= other
    }
  }

  var start = ready
  loop {
    invariant every other: Ticks {
      if other >= ready
          and other + length <= Int.max_value()
          and every slot in board.slots + @slots { slot.finish <= other } {
        start <= other
      }
    }

    decreases Int.max_value() - start

    on_board = try board.earliest_start(@worker, start, length)
    start = try @timeline.earliest_start(on_board, length)
    if start == on_board { return start }
  }
}

// Books a task's inputs, and returns when the last of them arrives.
fn Trial.fetch_all(
  edit self,
  job: Job,
  edit ledger: Ledger,
  task: TaskId,
  unsent: Set<Need>,
) -> Ticks? {
  proved require @crossings_fit(job, ledger)
    and has_inputs_booked(job, ledger.board, task)
    and Int(@worker) < job.workers.size
  claim never panics
  claim terminates
  claim ledger.is_still(old ledger)
  claim identical(self, Trial { ..old self, crossings: @crossings, traffic: @traffic })
  claim if result is some(ready) {
    @crossings_fit(job, ledger)
      and adds_crossings_for(old @crossings, @crossings, task, @worker, ready)
      and every at in 0..job.tasks[task].inputs.size {
        is_fetched(job, ledger.board.slots + @slots, @crossings, task, @worker, at, ready)
      }
  }

  claim turns.fetches_all_in_time(job, old ledger, old self, task, result)

  var ready: Ticks = 0
  order = inputs_as_ready(job, ledger.board, task)
  for at, input in order {
    invariant every done in 0..at {
      is_fetched(job, ledger.board.slots + @slots, @crossings, task, @worker, order[done], ready)
    }

    prove turns.crossing_times(job, task, order[..at + 1])
      == turns.crossing_times(job, task, order[..at]) + turns.crossing_time(job, task, input)
    prove every now: Ticks {
      if turns.are_quiet(old ledger, old self, now)
          and now + turns.crossing_times(job, task, order) <= @due {
        turns.are_quiet(ledger, self, now + turns.crossing_times(job, task, order[..at]))
      }
    }

    need = Need { task, worker: @worker, input }
    ready = max(ready, try @fetch(job, edit ledger, need, unsent))
  }

  ready
}

// The positions of a task's inputs, in the order that they're ready. Ties keep their order.
fn inputs_as_ready(job: Job, board: Board, task: TaskId) -> List<Size> {
  proved require has_inputs_booked(job, board, task)

  spec all = job.tasks[task].inputs
  claim never panics
  claim every at in result { at < all.size }
  claim every at in 0..all.size {
    any listed in result { listed == at }
  }

  claim turns.crossing_times(job, task, result) == turns.time_to_fetch(job, task)

  ready = job.tasks[task].inputs.map(input => board.first_finish(input.task))
  var order: List<Size> = List.filled_by(ready.size, at => at)
  prove order.map(at => turns.crossing_time(job, task, at))
    == all.map(input => rules.slowest_transfer(job, input.size))
  order.sort_by(at => ready[at])
  order
}

// Gets an input from whichever source has it here first, and returns when that is.
fn Trial.fetch(edit self, job: Job, edit ledger: Ledger, need: Need, unsent: Set<Need>) -> Ticks? {
  proved require @crossings_fit(job, ledger) and has_inputs_booked(job, ledger.board, need.task)
  proved require need.is_in(job) and need.worker == @worker and Int(@worker) < job.workers.size
  claim never panics
  claim terminates
  claim ledger.is_still(old ledger)
  claim identical(self, Trial { ..old self, crossings: @crossings, traffic: @traffic })
  claim if result is some(arrival) {
    @crossings_fit(job, ledger)
      and adds_crossings_for(old @crossings, @crossings, need.task, @worker, arrival)
      and is_fetched(
        job,
        ledger.board.slots + @slots,
        @crossings,
        need.task,
        @worker,
        need.input,
        arrival,
      )
  }

  claim turns.fetches_one_in_time(job, old ledger, old self, need, result)

  made = @finish_here(ledger.board, job.tasks[need.task].inputs[need.input].task)
  if made is not none and unsent.has(need) { return made }

  prove every now: Ticks {
    if turns.are_quiet(ledger, self, now) { @traffic.is_quiet(now) }
  }

  crossing = @crossing_for(job, edit ledger, need, made) else return made
  route = crossing.route(job)
  if not route.is_empty() {
    prove is_traffic_beside(job, @traffic, ledger, @crossings)
    prove every other in @crossings { draft.are_apart(job, other, crossing) }
    @traffic.hold(route, crossing.start, crossing.finish)
    @crossings.push(crossing)
    prove is_traffic_beside(job, @traffic, ledger, @crossings)
  }

  crossing.finish
}

// The quickest that's of any use, for an input that may also be `made` on this worker.
inline fn Trial.crossing_for(
  edit self,
  job: Job,
  edit ledger: Ledger,
  need: Need,
  made: Ticks?,
) -> Crossing? {
  proved require ledger.board.is_for(job) and need.is_in(job)

  sources = ledger.board.sources_of(job.tasks[need.task].inputs[need.input].task)
  latest = if made is some(finish) { min(@due, finish - 1) } else { @due }
  sourcing.quickest_crossing(job, sources, need, latest, edit ledger.traffic, edit @traffic)
}

// When a task ends on this worker, if it has a slot there.
fn Trial.finish_here(self, board: Board, task: TaskId) -> Ticks? {
  claim if result is some(finish) {
    any slot in board.slots + @slots {
      slot.task == task and slot.worker == @worker and slot.finish == finish
    }
  } else {
    every slot in board.slots { slot.task != task or slot.worker != @worker }
  }

  if @by_task.get(task) is some(slot) { return slot.finish }
  board.sources_of(task).on(@worker)?.finish
}

// When each of a task's inputs could be on a worker, if it were the only one to be sent.
pub fn arrivals(job: Job, edit ledger: Ledger, task: TaskId, worker: WorkerId) -> List<Ticks?> {
  proved require has_inputs_booked(job, ledger.board, task)
  claim never panics
  claim terminates
  claim ledger.is_still(old ledger)

  var empty = Trial(worker, Int.max_value()), arrivals = List<Ticks?>()
  for at, input in job.tasks[task].inputs {
    made = empty.finish_here(ledger.board, input.task)
    need = Need { task, worker, input: at }
    crossing = empty.crossing_for(job, edit ledger, need, made)
    arrivals.push(crossing?.finish else made)
  }

  arrivals
}

// Nothing below runs. It's what the claims above are stated in.

pub spec fn has_inputs_booked(job: Job, board: Board, task: TaskId) -> Bool {
  board.is_for(job)
    and Int(task) < job.tasks.size
    and every input in job.tasks[task].inputs { draft.has_task(board.slots, input.task) }
}

pub spec fn can_try(job: Job, board: Board, tasks: [TaskId], worker: WorkerId) -> Bool {
  Int(worker) < job.workers.size and tasks.all_distinct(task => task) and every task in tasks {
    has_inputs_booked(job, board, task) and draft.may_run(job, board.slots, task, worker)
  }
}

pub spec fn Trial.is_of(self, tasks: [TaskId]) -> Bool {
  @slots.size == tasks.size and every at, slot in @slots { slot.task == tasks[at] }
}

// Its slots and crossings could be added to those that are booked.
pub spec fn Trial.fits(self, job: Job, ledger: Ledger) -> Bool {
  @crossings_fit(job, ledger)
    and (every crossing in @crossings { draft.has_receiver(@slots, crossing) })
    and every at, slot in @slots {
      can_be_booked(job, ledger.board.slots + @slots[..at], @crossings, slot)
    }
}

spec fn can_be_booked(job: Job, earlier: [Slot], crossings: [Crossing], slot: Slot) -> Bool {
  draft.fits(job, earlier, slot)
    and draft.may_run(job, earlier, slot.task, slot.worker)
    and draft.is_routed(job, earlier, crossings, slot)
}

spec fn Trial.crossings_fit(self, job: Job, ledger: Ledger) -> Bool {
  is_traffic_beside(job, @traffic, ledger, @crossings)
    and draft.never_clash(job, @crossings)
    and every crossing in @crossings { crossing.queues(job) and can_be_sent(job, ledger, crossing) }
}

spec fn can_be_sent(job: Job, ledger: Ledger, crossing: Crossing) -> Bool {
  crossing.takes_its_time(job)
    and draft.has_sender(job, ledger.board.slots, crossing)
    and sourcing.has_free_channels(job, ledger.traffic, crossing)
}

// A trial's traffic is that of its own crossings, and may also have some of the ledger's.
spec fn is_traffic_beside(
  job: Job,
  traffic: Traffic,
  ledger: Ledger,
  crossings: [Crossing],
) -> Bool {
  every channel: ChannelId, start: Ticks, finish: Ticks {
    if start < finish {
      if traffic.is_free(channel, start, finish) {
        draft.is_channel_free(job, crossings, channel, start, finish)
      } else {
        not draft.is_channel_free(job, crossings, channel, start, finish)
          or not ledger.traffic.is_free(channel, start, finish)
      }
    }
  }
}

// The input is on the worker by `due`, and has a crossing if it needs one.
spec fn is_fetched(
  job: Job,
  slots: [Slot],
  crossings: [Crossing],
  task: TaskId,
  worker: WorkerId,
  at: Int,
  due: Int,
) -> Bool {
  if Int(task) >= job.tasks.size { return false }

  input = job.tasks[task].inputs.get(at) else return false
  draft.has_input(job, slots, input, worker, due)
    and (draft.has_crossing(crossings, task, worker, at)
      or draft.has_direct_input(job, slots, input, worker, due))
}

// Any crossings that were added are for the task, and arrive by `due`.
spec fn adds_crossings_for(
  before: [Crossing],
  crossings: [Crossing],
  task: TaskId,
  worker: WorkerId,
  due: Int,
) -> Bool {
  before.is_prefix_of(crossings) and every at in before.size..crossings.size {
    crossings[at].need.task == task
      and crossings[at].need.worker == worker
      and crossings[at].finish <= due
  }
}

proof fn another_slot_fits(
  job: Job,
  booked: [Slot],
  slots: [Slot],
  before: [Crossing],
  crossings: [Crossing],
  next: Slot,
  ready: Int,
) {
  require every at, slot in slots { can_be_booked(job, booked + slots[..at], before, slot) }
  require every crossing in before { draft.has_receiver(slots, crossing) }
  require adds_crossings_for(before, crossings, next.task, next.worker, ready)
    and ready <= next.start
  require draft.takes_its_time(job, next)
    and draft.may_start(job, next)
    and draft.may_run(job, booked + slots, next.task, next.worker)
  require draft.is_free(booked + slots, next.worker, next.start, next.finish)
  require every at in 0..job.tasks[next.task].inputs.size {
    is_fetched(job, booked + slots, crossings, next.task, next.worker, at, ready)
  }

  spec all = slots + [next]
  claim every at, slot in all { can_be_booked(job, booked + all[..at], crossings, slot) }
  claim every crossing in crossings { draft.has_receiver(all, crossing) }

  prove every at, slot in slots { can_be_booked(job, booked + slots[..at], crossings, slot) }
}
