// Puts each task in turn where it would finish earliest. This is the HEFT heuristic.

import ./board { Board }
import ./draft { Slot }
import ./job { Job, TaskId, Ticks, WorkerId }
import ./ledger { Ledger }
import ./pruning
import ./ranking
import ./repeats { Finder, Shortcut, Target }
import ./rules
import ./setbacks { Setbacks }
import ./timetable { Plan }
import ./trial as trials { Trial }
import ./turns

// Returns none if the times don't fit in an Int.
pub fn without_repeats(job: Job, order: [TaskId]) -> Plan? {
  proved require rules.is_order(job, order)
  claim never panics
  claim if result is some(plan) {
    rules.is_valid(job, plan) and plan.finish <= rules.time_in_turn(job)
  } else {
    rules.time_in_turn(job) > Int.max_value()
  }

  proof turns.they_add_up(job, order)
  spec positions = ranking.positions_in(job, order)
  var ledger = Ledger(job)
  for at, task in order {
    invariant has_booked(job, ledger, positions, at)

    // The tasks so far finish no later than if they had taken turns.
    invariant every slot in ledger.board.slots { slot.finish <= turns.end_of_all(job, order[..at]) }

    spec now = turns.end_of_all(job, order[..at])
    proof turns.one_is_enough(job, ledger.board.slots, task, now)
    if job.channels.is_empty() {
      ledger.book_slot(job, try best_slot(job, ledger.board, task))
    } else {
      proof turns.one_is_enough_to_queue(job, ledger, task, now)
      trial = try best_trial(job, edit ledger, task)
      ledger.book_trial(job, trial)
    }
  }

  timetable.of(job, ledger.slots_in_time_order(job), ledger.crossings)
}

// The same, but a worker runs earlier tasks again wherever that lets the next one finish sooner.
pub fn with_repeats(job: Job, order: [TaskId]) -> Plan? {
  proved require rules.is_order(job, order)
  claim never panics
  claim terminates
  claim if result is some(plan) { rules.is_valid(job, plan) }

  var finder = Finder { positions: ranking.positions_in(job, order) }
  var ledger = Ledger(job), setbacks = Setbacks()
  for at, task in order {
    invariant has_booked(job, ledger, finder.positions, at)
    invariant finder.gathers.are_of(job, ledger.board.slots)

    spec before = ledger.board.slots
    if job.channels.is_empty() {
      slot = best_slot(job, ledger.board, task)
      latest = if slot is some(to_beat) { to_beat.finish - 1 } else { Int.max_value() }
      match best_shortcut(job, ledger.board, finder, task, latest) {
        some(shortcut) => book_shortcut(job, edit ledger, shortcut, task)
        none => ledger.book_slot(job, try slot)
      }
    } else {
      trial = try best_trial_with_repeats(job, edit ledger, finder, edit setbacks, task)
      ledger.book_trial(job, trial)
    }

    proof finder.gathers.stay_true(job, before, ledger.board.slots)
    finder.gathers.add(job, ledger.board, task)
  }

  pruning.without_unused_runs(job, order, ledger.slots_in_time_order(job), ledger.crossings)
}

// The ledger is sound, and has just the first `count` tasks.
spec fn has_booked(job: Job, ledger: Ledger, positions: [Int], count: Int) -> Bool {
  ledger.is_sound(job) and every task: TaskId {
    draft.has_task(ledger.board.slots, task)
      == (Int(task) < positions.size and positions[Int(task)] < count)
  }
}

// Each run goes as early as it can, which leaves the later ones the slots that were found for them.
fn book_shortcut(job: Job, edit ledger: Ledger, shortcut: Shortcut, task: TaskId) {
  proved require ledger.is_sound(job) and job.channels.is_empty()
  proved require shortcut.works(job, ledger.board.slots, task)
    and repeats.may_start(job, shortcut.slots)
  claim never panics
  claim ledger.is_sound(job)
  claim (old ledger.board.slots).is_prefix_of(ledger.board.slots)
  claim every other: TaskId {
    draft.has_task(ledger.board.slots, other)
      == (other == task or draft.has_task(old ledger.board.slots, other))
  }

  for at, next in shortcut.repeats + [task] {
    invariant repeats.can_follow(job, ledger.board.slots, shortcut.worker, shortcut.slots[at..])
    invariant every other: TaskId {
      draft.has_task(ledger.board.slots, other)
        == (draft.has_task(old ledger.board.slots, other)
          or (other == task and at > shortcut.repeats.size))
    }

    prove draft.fits(job, ledger.board.slots, shortcut.slots[at])
    slot = ledger.board.earliest_slot(job, next, shortcut.worker) else panic("a shortcut fits")
    proof repeats.the_rest_can_follow(job, ledger.board.slots, shortcut.slots[at..], slot)
    ledger.book_slot(job, slot)
  }
}

// A tie goes to the worker that was added first.
fn best_slot(job: Job, board: Board, task: TaskId) -> Slot? {
  proved require board.is_for(job)
  claim if result is some(slot) { slot.task == task and draft.fits(job, board.slots, slot) }
  claim every other: Slot {
    if other.task == task and draft.fits(job, board.slots, other) {
      result is some(slot) and slot.finish <= other.finish
    }
  }

  var best: Slot? = none
  times = job.tasks[task].times
  for at, (worker, _) in times {
    invariant if best is some(slot) { slot.task == task and draft.fits(job, board.slots, slot) }
    invariant every other: Slot {
      is_tried = any done in 0..at { times[done].0 == other.worker }
      if other.task == task and is_tried and draft.fits(job, board.slots, other) {
        best is some(slot) and slot.finish <= other.finish
      }
    }

    slot = board.earliest_slot(job, task, worker) else continue
    if best is some(other) and other.finish <= slot.finish { continue }
    best = slot
  }

  best
}

// The same, counting the queues.
fn best_trial(job: Job, edit ledger: Ledger, task: TaskId) -> Trial? {
  proved require trials.has_inputs_booked(job, ledger.board, task)
    and not draft.has_task(ledger.board.slots, task)
  claim never panics
  claim terminates
  claim ledger.is_still(old ledger)
  claim if result is some(trial) { trial.fits(job, ledger) and trial.is_of([task]) }
  claim every (worker, _) in job.tasks[task].times {
    turns.is_within_turn(job, old ledger, task, worker, result?.slots.last()?.finish)
  }

  var best: Trial? = none
  times = job.tasks[task].times
  for (worker, _) in times {
    invariant if best is some(trial) { trial.fits(job, old ledger) and trial.is_of([task]) }

    trial = trials.of(job, edit ledger, [task], worker) else continue
    if best is some(other) and other.finish() <= trial.finish() { continue }
    best = trial
  }

  best
}

// The best on any worker, if one lets the task finish by `latest`.
fn best_shortcut(job: Job, board: Board, finder: Finder, task: TaskId, latest: Int) -> Shortcut? {
  proved require finder.is_ready_for(job, board, task)
  claim if result is some(shortcut) {
    shortcut.works(job, board.slots, task) and repeats.may_start(job, shortcut.slots)
  }

  var best: Shortcut? = none, deadline = latest
  for (worker, _) in job.tasks[task].times {
    due = Ticks.of(deadline) else break
    target = Target { task, worker, not_before: job.tasks[task].earliest_start }
    shortcut = finder.soonest(job, board, target, due) else continue
    deadline = shortcut.finish - 1
    best = shortcut
  }

  best
}

// The choice between best_slot and best_shortcut, counting the queues.
fn best_trial_with_repeats(
  job: Job,
  edit ledger: Ledger,
  finder: Finder,
  edit setbacks: Setbacks,
  task: TaskId,
) -> Trial? {
  proved require finder.is_ready_for(job, ledger.board, task)
    and draft.is_workable(job, ledger.board.slots)
  claim never panics
  claim terminates
  claim ledger.is_still(old ledger)
  claim if result is some(trial) {
    trial.fits(job, ledger) and adds_task(ledger.board.slots, trial.slots, task)
  }

  var best = best_trial(job, edit ledger, task)
  var deadline = if best is some(to_beat) { to_beat.finish() - 1 } else { Int.max_value() }
  setbacks.begin(best?.finish() else Int.max_value())
  for (worker, _) in job.tasks[task].times {
    invariant if best is some(trial) {
      trial.fits(job, old ledger) and adds_task(ledger.board.slots, trial.slots, task)
    }

    due = Ticks.of(deadline) else break
    queued = trials.arrivals(job, edit ledger, task, worker)
    target = Target { task, worker, not_before: job.tasks[task].earliest_start, queued }
    shortcut = finder.soonest(job, ledger.board, target, due) else continue
    var found = try_shortcut(job, edit ledger, edit setbacks, shortcut, task, due)

    // A task that starts later seems to need fewer repeats, but what's sent in their place may
    // queue. If that holds it up, it may do better with those that it would otherwise get.
    still_due = if found is some(trial) { trial.finish() - 1 } else { due }
    if job.tasks[task].earliest_start > 0 and still_due >= shortcut.finish {
      usual = finder.soonest(job, ledger.board, Target { ..target, not_before: 0 }, due)
      if usual is some(other) and other.repeats != shortcut.repeats {
        found = try_shortcut(job, edit ledger, edit setbacks, other, task, still_due) else found
      }
    }

    // As without channels, a repeat isn't counted on to beat its first run.
    trial = found else continue
    deadline = max(shortcut.finish, trial.finish()) - 1
    best = trial
  }

  setbacks.end(has_repeats: best is some(chosen) and chosen.slots.size > 1)
  best
}

// Counts every queue. Returns none unless it has repeats, and they let the task finish by `due`.
fn try_shortcut(
  job: Job,
  edit ledger: Ledger,
  edit setbacks: Setbacks,
  shortcut: Shortcut,
  task: TaskId,
  due: Ticks,
) -> Trial? {
  proved require draft.is_workable(job, ledger.board.slots)
    and shortcut.works(job, ledger.board.slots, task)
  proved require trials.has_inputs_booked(job, ledger.board, task)
  claim never panics
  claim terminates
  claim ledger.is_still(old ledger)
  claim if result is some(trial) {
    trial.fits(job, old ledger) and adds_task(ledger.board.slots, trial.slots, task)
  }

  if shortcut.repeats.is_empty() or not setbacks.admit(job, shortcut) { return none }

  trial = try trials.of(job, edit ledger, shortcut.repeats + [task], shortcut.worker, due)
  if trial.finish() <= due { trial } else { none }
}

// It's the only task that the slots add to those that are booked.
spec fn adds_task(booked: [Slot], slots: [Slot], task: TaskId) -> Bool {
  draft.has_task(slots, task)
    and every slot in slots { slot.task == task or draft.has_task(booked, slot.task) }
}
