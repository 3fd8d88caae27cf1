// Puts each task in turn where it would finish earliest. This is the HEFT heuristic.

import ./board { Board }
import ./draft { Slot }
import ./job { Job, TaskId, Ticks, WorkerId }
import ./ledger { Ledger }
import ./pruning
import ./ranking
import ./repeats { Finder, Shortcut, Target }
import ./rules
import ./setbacks { Repeat, Setbacks }
import ./timetable { Plan }
import ./trial as trials { Trial }
import ./turns

// Returns none if the times don't fit in an Int.
pub fn without_repeats(job: Job, order: [TaskId]) -> Plan? {
  proved require rules.is_order(job, order)
  claim never panics
  claim if result is some(plan) {
    rules.is_valid(job, plan) and plan.finish <= rules.time_in_turn(job)
  } else {
    rules.time_in_turn(job) > Int.max_value()
  }

  proof turns.they_add_up(job, order)
  spec positions = ranking.positions_in(job, order)
  var ledger = Ledger(job)
  for at, task in order {
    invariant has_booked(job, ledger, positions, at)

    // The tasks so far finish no later than if they had taken turns.
    invariant every slot in ledger.board.slots { slot.finish <= turns.end_of_all(job, order[..at]) }

    spec now = turns.end_of_all(job, order[..at])
    proof turns.one_is_enough(job, ledger.board.slots, task, now)
    if job.channels.is_empty() {
      ledger.book_slot(job, try best_slot(job, ledger.board, task))
    } else {
      proof turns.one_is_enough_to_queue(job, ledger, task, now)
      trial = try best_trial(job, edit ledger, task)
      ledger.book_trial(job, trial)
    }
  }

  (slots, crossings) = ledger.into_draft(job)
  timetable.of(job, slots, crossings)
}

// The same, but a worker runs earlier tasks again wherever that lets the next one finish sooner.
pub fn with_repeats(job: Job, order: [TaskId]) -> Plan? {
  proved require rules.is_order(job, order)
  claim never panics
  claim terminates
  claim if result is some(plan) { rules.is_valid(job, plan) }

  var search = Search(job, order)
  for at, task in order {
    invariant has_booked(job, search.ledger, search.finder.positions, at)
    invariant search.finder.gathers.are_of(job, search.ledger.board.slots)
    invariant rules.are_positions(job, order, search.finder.positions)

    spec before = search.ledger.board.slots
    if job.channels.is_empty() {
      slot = best_slot(job, search.ledger.board, task)
      latest = if slot is some(to_beat) { to_beat.finish - 1 } else { Int.max_value() }
      match search.best_shortcut(job, task, latest) {
        some(shortcut) => book_shortcut(job, edit search.ledger, shortcut, task)
        none => search.ledger.book_slot(job, try slot)
      }
    } else {
      trial = try search.best_trial_with_repeats(job, task)
      search.ledger.book_trial(job, trial)
    }

    proof search.finder.gathers.stay_true(job, before, search.ledger.board.slots)
    search.finder.gathers.add(job, search.ledger.board, task)
  }

  (slots, crossings) = search.ledger.into_draft(job)
  pruning.without_unused_runs(job, order, slots, crossings)
}

// The ledger is sound, and has just the first `count` tasks.
spec fn has_booked(job: Job, ledger: Ledger, positions: [Int], count: Int) -> Bool {
  ledger.is_sound(job) and every task: TaskId {
    draft.has_task(ledger.board.slots, task)
      == (Int(task) < positions.size and positions[Int(task)] < count)
  }
}

// A tie goes to the worker that was added first.
fn best_slot(job: Job, board: Board, task: TaskId) -> Slot? {
  proved require board.is_for(job)
  claim if result is some(slot) { slot.task == task and draft.fits(job, board.slots, slot) }
  claim every other: Slot {
    if other.task == task and draft.fits(job, board.slots, other) {
      result is some(slot) and slot.finish <= other.finish
    }
  }

  var best: Slot? = none
  times = job.tasks[task].times
  for at, (worker, _) in times {
    invariant if best is some(slot) { slot.task == task and draft.fits(job, board.slots, slot) }
    invariant every other: Slot {
      is_tried = any done in 0..at { times[done].0 == other.worker }
      if other.task == task and is_tried and draft.fits(job, board.slots, other) {
        best is some(slot) and slot.finish <= other.finish
      }
    }

    slot = board.earliest_slot(job, task, worker) else continue
    if best is some(other) and other.finish <= slot.finish { continue }
    best = slot
  }

  best
}

// The same, counting the queues.
fn best_trial(job: Job, edit ledger: Ledger, task: TaskId) -> Trial? {
  proved require trials.has_inputs_booked(job, ledger.board, task)
    and not draft.has_task(ledger.board.slots, task)
  claim never panics
  claim terminates
  claim ledger.is_still(old ledger)
  claim if result is some(trial) { trial.fits(job, ledger) and trial.is_of([task]) }
  claim every (worker, _) in job.tasks[task].times {
    turns.is_within_turn(job, old ledger, task, worker, result?.slots.last()?.finish)
  }

  var best: Trial? = none
  times = job.tasks[task].times
  for (worker, _) in times {
    invariant if best is some(trial) { trial.fits(job, old ledger) and trial.is_of([task]) }

    trial = trials.of(job, edit ledger, [task], worker) else continue
    if best is some(other) and other.finish() <= trial.finish() { continue }
    best = trial
  }

  best
}

// All that the search with repeats carries from one task to the next.
type Search { ledger: Ledger, finder: Finder, setbacks: Setbacks }

fn Search.new(job: Job, order: [TaskId]) -> Search {
  proved require rules.is_order(job, order)

  finder = Finder { positions: ranking.positions_in(job, order) }
  Search { ledger: Ledger(job), finder, setbacks: Setbacks() }
}

spec fn Search.is_ready_for(self, job: Job, task: TaskId) -> Bool {
  @finder.is_ready_for(job, @ledger.board, task) and draft.is_workable(job, @ledger.board.slots)
}

// It has booked nothing since.
spec fn Search.is_still(self, before: Search) -> Bool {
  @ledger.is_still(before.ledger) and identical(@finder, before.finder)
}

// The best on any worker, if one lets the task finish by `latest`.
fn Search.best_shortcut(self, job: Job, task: TaskId, latest: Int) -> Shortcut? {
  proved require @is_ready_for(job, task)
  claim if result is some(shortcut) {
    shortcut.works(job, @ledger.board.slots, task) and repeats.may_start(job, shortcut.slots)
  }

  var best: Shortcut? = none, deadline = latest
  for (worker, _) in job.tasks[task].times {
    due = Ticks.of(deadline) else break
    target = Target { task, worker, not_before: job.tasks[task].earliest_start }
    shortcut = @finder.soonest(job, @ledger.board, target, due) else continue
    deadline = shortcut.finish - 1
    best = shortcut
  }

  best
}

// Each run goes as early as it can, which leaves the later ones the slots that were found for them.
fn book_shortcut(job: Job, edit ledger: Ledger, shortcut: Shortcut, task: TaskId) {
  proved require ledger.is_sound(job) and job.channels.is_empty()
  proved require shortcut.works(job, ledger.board.slots, task)
    and repeats.may_start(job, shortcut.slots)
  claim never panics
  claim ledger.is_sound(job)
  claim (old ledger.board.slots).is_prefix_of(ledger.board.slots)
  claim every other: TaskId {
    draft.has_task(ledger.board.slots, other)
      == (other == task or draft.has_task(old ledger.board.slots, other))
  }

  for at, next in shortcut.repeats + [task] {
    invariant repeats.can_follow(job, ledger.board.slots, shortcut.worker, shortcut.slots[at..])
    invariant every other: TaskId {
      draft.has_task(ledger.board.slots, other)
        == (draft.has_task(old ledger.board.slots, other)
          or (other == task and at > shortcut.repeats.size))
    }

    prove draft.fits(job, ledger.board.slots, shortcut.slots[at])
    slot = ledger.board.earliest_slot(job, next, shortcut.worker) else panic("a shortcut fits")
    proof repeats.the_rest_can_follow(job, ledger.board.slots, shortcut.slots[at..], slot)
    ledger.book_slot(job, slot)
  }
}

// How far the choice of one task's trial has got.
type Choice {
  task: TaskId,
  best: Trial?,
  deadline: Int,  // Another trial has to finish by then to replace the best.
  // What the setbacks go by: the task's finish with no repeats, and the costly ones that it tried.
  to_beat: Ticks,
  tried: Set<Repeat> = Set(),
}

spec fn Choice.fits(self, job: Job, ledger: Ledger) -> Bool {
  if @best is some(trial) {
    trial.fits(job, ledger) and adds_task(ledger.board.slots, trial.slots, @task)
  }
}

// The choice between best_slot and best_shortcut, counting the queues.
fn Search.best_trial_with_repeats(edit self, job: Job, task: TaskId) -> Trial? {
  proved require @is_ready_for(job, task)
  claim never panics
  claim terminates
  claim @is_still(old self)
  claim if result is some(trial) {
    trial.fits(job, @ledger) and adds_task(@ledger.board.slots, trial.slots, task)
  }

  plain = best_trial(job, edit @ledger, task)
  to_beat = plain?.finish() else Int.max_value()
  deadline = if plain is none { Int.max_value() } else { to_beat - 1 }
  var choice = Choice { task, best: plain, deadline, to_beat }
  for (worker, _) in job.tasks[task].times { @try_worker(job, edit choice, worker) }

  // The trials weren't in vain if the task got any repeat, even on another worker. So only a queue
  // can cause a setback.
  has_repeats = choice.best is some(trial) and trial.slots.size > 1
  if not has_repeats { @setbacks.add(choice.tried, to_beat) }
  choice.best
}

// Tries the repeats that look best on one worker.
fn Search.try_worker(edit self, job: Job, edit choice: Choice, worker: WorkerId) {
  proved require @is_ready_for(job, choice.task) and choice.fits(job, @ledger)
  proved require Int(worker) < job.workers.size
  claim never panics
  claim terminates
  claim @is_still(old self) and choice.task == old choice.task and choice.fits(job, @ledger)

  due = Ticks.of(choice.deadline) else return
  task = choice.task
  queued = trials.arrivals(job, edit @ledger, task, worker)
  target = Target { task, worker, not_before: job.tasks[task].earliest_start, queued }
  shortcut = @finder.soonest(job, @ledger.board, target, due) else return
  @try_shortcut(job, edit choice, shortcut)

  // A task that starts later seems to need fewer repeats, but what's sent in their place may queue.
  // If that holds it up, it may do better with those that it would otherwise get.
  if target.not_before > 0 and choice.deadline >= shortcut.finish {
    usual = @finder.soonest(job, @ledger.board, Target { ..target, not_before: 0 }, due)
    if usual is some(other) and other.repeats != shortcut.repeats {
      @try_shortcut(job, edit choice, other)
    }
  }

  // As without channels, a repeat isn't counted on to beat its first run.
  choice.deadline = max(choice.deadline, shortcut.finish - 1)
}

// Counts every queue, and makes the shortcut the best so far if its repeats meet the deadline.
fn Search.try_shortcut(edit self, job: Job, edit choice: Choice, shortcut: Shortcut) {
  proved require @is_ready_for(job, choice.task) and choice.fits(job, @ledger)
  proved require shortcut.works(job, @ledger.board.slots, choice.task) and choice.deadline >= 0
  claim never panics
  claim terminates
  claim @is_still(old self) and choice.task == old choice.task and choice.fits(job, @ledger)

  if shortcut.repeats.is_empty() { return }

  costly = setbacks.costly_repeats(job, shortcut)
  if not @setbacks.allow(costly, choice.to_beat) { return }
  choice.tried.extend(costly)

  tasks = shortcut.repeats + [choice.task]
  trial = trials.of(job, edit @ledger, tasks, shortcut.worker, choice.deadline) else return
  if trial.finish() > choice.deadline { return }
  choice.deadline = trial.finish() - 1
  choice.best = trial
}

// It's the only task that the slots add to those that are booked.
spec fn adds_task(booked: [Slot], slots: [Slot], task: TaskId) -> Bool {
  draft.has_task(slots, task)
    and every slot in slots { slot.task == task or draft.has_task(booked, slot.task) }
}
