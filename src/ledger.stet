// All that a search has booked so far: slots on the workers, and crossings on the channels.

import ./board { Board }
import ./draft { Crossing, Slot }
import ./job { ChannelId, Job, TaskId, Ticks }
import ./traffic { Traffic }
import ./trial { Trial }

pub type Ledger {
  pub readonly board: Board,
  pub readonly crossings: List<Crossing>,
  // When the crossings hold their channels. A search edits it, but only to remember what was slow.
  pub traffic: Traffic,
}

// It makes a draft that keeps the rules.
pub spec fn Ledger.is_sound(self, job: Job) -> Bool {
  @board.is_for(job)
    and draft.is_workable(job, @board.slots)
    and if job.channels.size == 0 {
      @crossings.size == 0
    } else {
      draft.are_connected(job, @board.slots, @crossings)
        and is_traffic_of(job, @traffic, @crossings)
    }
}

// The traffic is just that of the crossings.
spec fn is_traffic_of(job: Job, traffic: Traffic, crossings: [Crossing]) -> Bool {
  every channel: ChannelId, start: Ticks, finish: Ticks {
    if start < finish {
      traffic.is_free(channel, start, finish)
        == draft.is_channel_free(job, crossings, channel, start, finish)
    }
  }
}

// Nothing has been booked since, though the traffic may have been searched.
pub spec fn Ledger.is_still(self, before: Ledger) -> Bool {
  identical(@board, before.board)
    and identical(@crossings, before.crossings)
    and identical(@traffic.timelines, before.traffic.timelines)
}

pub fn Ledger.new(job: Job) -> Ledger {
  claim result.is_sound(job) and result.board.slots.is_empty()

  Ledger { board: Board(job), crossings: [], traffic: Traffic() }
}

// With no channels, a slot needs no crossings.
pub fn Ledger.book_slot(edit self, job: Job, slot: Slot) {
  proved require @is_sound(job) and job.channels.is_empty() and draft.fits(job, @board.slots, slot)
  proved require draft.may_run(job, @board.slots, slot.task, slot.worker)
  claim never panics
  claim @is_sound(job) and @board.slots == old @board.slots + [slot]

  @board.book(job, slot)
}

pub fn Ledger.book_trial(edit self, job: Job, trial: Trial) {
  proved require @is_sound(job) and not job.channels.is_empty() and trial.fits(job, self)
  claim never panics
  claim @is_sound(job) and @board.slots == old @board.slots + trial.slots

  proof a_trial_stays_connected(job, self, trial)
  for slot in trial.slots { @board.book(job, slot) }

  for at, crossing in trial.crossings {
    invariant @crossings == old @crossings + trial.crossings[..at]
      and is_traffic_of(job, @traffic, @crossings)

    prove every other in @crossings { draft.are_apart(job, other, crossing) }
    @traffic.hold(crossing.route(job), crossing.start, crossing.finish)
    @crossings.push(crossing)
  }
}

proof fn a_trial_stays_connected(job: Job, ledger: Ledger, trial: Trial) {
  require ledger.is_sound(job) and job.channels.size > 0 and trial.fits(job, ledger)
  claim draft.are_connected(
    job,
    ledger.board.slots + trial.slots,
    ledger.crossings + trial.crossings,
  )

  prove every crossing in trial.crossings {
    every other in ledger.crossings { draft.are_apart(job, other, crossing) }
  }
}

// The slots and crossings as a timetable takes them, once every task has a slot. This uses the
// ledger up, so that its memory is free for the timetable.
pub fn Ledger.into_draft(take self, job: Job) -> (List<Slot>, List<Crossing>) {
  proved require @is_sound(job) and draft.is_complete(job, @board.slots)
  claim is_permutation(result.0, old @board.slots) and draft.are_in_time_order(result.0)
  claim draft.is_ready(job, result.0) and draft.are_connected(job, result.0, result.1)

  Ledger { board, crossings, .. } = take self
  sorted = draft.in_time_order(job, board.slots)
  proof it_ends_connected(job, old self, sorted)
  (sorted, crossings)
}

proof fn it_ends_connected(job: Job, ledger: Ledger, sorted: [Slot]) {
  require ledger.is_sound(job) and is_permutation(sorted, ledger.board.slots)
  require draft.keeps_sources_first(ledger.board.slots, sorted)
  claim draft.are_connected(job, sorted, ledger.crossings)

  draft.sorting_keeps_it_connected(job, ledger.board.slots, sorted, ledger.crossings)
}
