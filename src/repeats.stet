// Finds when a task would finish sooner if its worker ran some earlier tasks again, in place of
// waiting for their results.
//
// Repeats often pay only together: two inputs are equally late, or a repeat needs a late input of
// its own. So this doesn't try them one at a time. It picks a deadline, works backward to all the
// repeats that it would take, and bisects for the tightest deadline that can be met.
//
// It counts a queue only where it holds up one of the task's own inputs. Under long queues nearly
// every input further back is late too, and each search would wander through most of the graph. So
// in a job with channels, a shortcut is only a hope until it has been tried.

import ./board { Board }
import ./draft { Slot }
import ./gathers { Gathers }
import ./job { Input, Job, TaskId, Ticks, WorkerId }
import ./rules

// What it knows about a job, besides the board. `positions` gives each task's place in the order of
// booking, and repeats run in that order too.
pub data Finder { positions: List<Int>, gathers: Gathers = Gathers() }

// A task to find repeats for, and the worker to run them on.
pub data Target {
  task: TaskId,
  worker: WorkerId,
  // It stands in for the task's earliest start. The repeats keep their own.
  not_before: Ticks,
  // If there are queues, when each of the task's inputs could get through them.
  queued: [Ticks?] = [],
}

// If `repeats` are booked on the worker in order, the task can then finish there by `finish`.
// `slots` shows how: it has the latest slot for each of them, and then for the task.
pub data Shortcut {
  worker: WorkerId,
  repeats: List<TaskId>,
  finish: Ticks,
  slots: ProofOnly<List<Slot>>,
}

// The tasks on the board are just those that come before this one, and the gathers are true of it.
pub spec fn Finder.is_ready_for(self, job: Job, board: Board, task: TaskId) -> Bool {
  board.is_for(job)
    and @gathers.are_of(job, board.slots)
    and rules.rise_along_edges(job, @positions)
    and Int(task) < @positions.size
    and every other: TaskId {
      draft.has_task(board.slots, other)
        == (Int(other) < @positions.size and @positions[Int(other)] < @positions[Int(task)])
    }
}

// The slot could be added to `booked`, but for its inputs and its earliest start.
pub spec fn has_idle_worker(job: Job, booked: [Slot], worker: WorkerId, slot: Slot) -> Bool {
  slot.worker == worker
    and draft.takes_its_time(job, slot)
    and draft.is_free(booked, worker, slot.start, slot.finish)
    and draft.may_run(job, booked, slot.task, worker)
}

// If they may start, the slots could be added to `booked` one after another. Each input either
// arrives in time, or is made by an earlier one of them.
pub spec fn can_follow(job: Job, booked: [Slot], worker: WorkerId, slots: [Slot]) -> Bool {
  every at, slot in slots {
    has_idle_worker(job, booked, worker, slot)
      and (every earlier in 0..at {
        slots[earlier].finish <= slot.start and slots[earlier].task != slot.task
      })
      and every input in job.tasks[slot.task].inputs {
        draft.has_input(job, booked, input, worker, slot.start)
          or any earlier in 0..at { slots[earlier].task == input.task }
      }
  }
}

pub spec fn Shortcut.works(self, job: Job, booked: [Slot], task: TaskId) -> Bool {
  can_follow(job, booked, @worker, @slots)
    and @slots.size == @repeats.size + 1
    and (every at, repeat in @repeats {
      @slots[at].task == repeat and draft.has_task(booked, repeat)
    })
    and @slots[@repeats.size].task == task
    and @slots[@repeats.size].finish <= @finish
}

pub spec fn may_start(job: Job, slots: [Slot]) -> Bool {
  every slot in slots { draft.may_start(job, slot) }
}

// No slot starts sooner than the target lets it.
pub spec fn Target.allows(self, job: Job, slots: [Slot]) -> Bool {
  every slot in slots {
    if slot.task == @task { slot.start >= @not_before } else { draft.may_start(job, slot) }
  }
}

pub spec fn Shortcut.is_for(self, job: Job, booked: [Slot], target: Target) -> Bool {
  @worker == target.worker and @works(job, booked, target.task) and target.allows(job, @slots)
}

// The one with the soonest finish, if that's by `latest`.
pub fn Finder.soonest(self, job: Job, board: Board, target: Target, latest: Ticks) -> Shortcut? {
  proved require @is_ready_for(job, board, target.task) and Int(target.worker) < job.workers.size
  claim never panics
  claim terminates
  claim if result is some(shortcut) {
    shortcut.is_for(job, board.slots, target) and shortcut.finish <= latest
  }

  // Whatever meets one deadline meets all the later ones, and most searches end with this first
  // try.
  var best = try @meet_deadline(job, board, target, latest)
  var earliest = 0
  while earliest < best.finish {
    decreases best.finish - earliest

    deadline = earliest + (best.finish - earliest) / 2
    match @meet_deadline(job, board, target, deadline) {
      some(shortcut) => best = shortcut
      none => earliest = deadline + 1
    }
  }

  best
}

// Fits the task as late as the deadline allows. Each input that would then come too late has to be
// repeated, as late as it can be before that, and so on back through the graph. Jobs with many
// repeats take about 1% longer unless this is inlined.
inline fn Finder.meet_deadline(
  self,
  job: Job,
  board: Board,
  target: Target,
  deadline: Ticks,
) -> Shortcut? {
  proved require @is_ready_for(job, board, target.task) and Int(target.worker) < job.workers.size
  claim never panics
  claim terminates
  claim if result is some(shortcut) {
    shortcut.is_for(job, board.slots, target) and shortcut.finish == deadline
  }

  Target { task, worker, not_before, queued } = target
  Finder { positions, gathers } = self
  var late = Late(), latest_first = List<TaskId>()
  var current = task, due = deadline

  // The slots found so far, latest first. Each of their inputs arrives in time, or has a slot
  // further on, or is still to be fitted, as `current` or one of `late`.
  spec var slots: [Slot] = []
  loop {
    invariant Int(current) < positions.size and positions[Int(current)] <= positions[Int(task)]
    invariant late.is_before(positions, positions[Int(current)])
    invariant slots.size == latest_first.size
    invariant if slots.size == 0 {
      current == task and due == deadline
    } else {
      slots[0].task == task
        and slots[0].finish <= deadline
        and latest_first[slots.size - 1] == current
    }

    invariant every at in 1..slots.size { slots[at].task == latest_first[at - 1] }
    invariant every repeat in latest_first { draft.has_task(board.slots, repeat) }
    invariant every slot in slots { has_idle_worker(job, board.slots, worker, slot) }
    invariant target.allows(job, slots)
    invariant every slot in slots {
      due <= slot.start and positions[Int(current)] < positions[Int(slot.task)]
    }

    invariant every at, slot in slots {
      every later in 0..at {
        slot.finish <= slots[later].start and slot.task != slots[later].task
      }
    }

    invariant every at, slot in slots {
      every input in job.tasks[slot.task].inputs {
        draft.has_input(job, board.slots, input, worker, slot.start)
          or input.task == current
          or late.has(input.task)
          or any earlier in at + 1..slots.size { slots[earlier].task == input.task }
      }
    }

    decreases positions[Int(current)]

    time = try job.tasks[current].time_on(worker)
    start = try board.latest_start(worker, due, time)
    earliest = if current == task { not_before } else { job.tasks[current].earliest_start }
    if start < earliest { return none }
    if current != task and not may_repeat(job, board, current, worker, start + time) { return none }

    spec slot = Slot { task: current, worker, start, finish: start + time }
    prove has_idle_worker(job, board.slots, worker, slot)
    spec slots = slots + [slot]
    spec late_before = late

    // The task itself isn't booked yet, so it gets all its inputs here, as `queued` has them.
    inputs = try gathers.inputs_in_doubt(job, board, current, worker, start)
    for at, input in inputs {
      invariant late.is_before(positions, positions[Int(current)])
      invariant every other: TaskId {
        if late_before.has(other) { late.has(other) }
      }

      invariant every done in 0..at {
        draft.has_input(job, board.slots, inputs[done], worker, start)
          or late.has(inputs[done].task)
      }

      is_held_up = current == task and at < queued.size and not is_by(queued[at], start)
      if not is_held_up and board.arrives_by(job, input, worker, start) { continue }
      if not may_repeat(job, board, input.task, worker, start) { return none }
      late.add(positions, input.task)
    }

    next = late.take_last(positions) else break
    latest_first.push(next)
    (current, due) = (next, start)
  }

  // Without this step the proof is found here, but not in a program that imports the package.
  proof they_follow_in_reverse(job, board.slots, worker, slots)

  Shortcut {
    worker,
    repeats: latest_first.reversed(),
    finish: deadline,
    slots: proof_only(slots.reversed()),
  }
}

// The slots are listed latest first.
proof fn they_follow_in_reverse(job: Job, booked: [Slot], worker: WorkerId, slots: [Slot]) {
  require every slot in slots { has_idle_worker(job, booked, worker, slot) }
  require every at, slot in slots {
    every later in 0..at {
      slot.finish <= slots[later].start and slot.task != slots[later].task
    }
  }

  require every at, slot in slots {
    every input in job.tasks[slot.task].inputs {
      draft.has_input(job, booked, input, worker, slot.start)
        or any earlier in at + 1..slots.size { slots[earlier].task == input.task }
    }
  }

  claim can_follow(job, booked, worker, slots.reversed())

  // Each slot's place is mirrored, so those that were further on now come before it.
  prove every at, slot in slots { slots.reversed()[slots.size - 1 - at] == slot }
}

fn is_by(arrival: Ticks?, due: Ticks) -> Bool { arrival is some(time) and time <= due }

// Whether it's worth looking for a repeat that finishes by `due`. The first run went wherever it
// would then finish earliest, so a repeat seldom beats it, and is never counted on to. Without
// that, each task in a long pipeline would follow the whole pipeline back, only to give up at its
// start.
fn may_repeat(job: Job, board: Board, task: TaskId, worker: WorkerId, due: Ticks) -> Bool {
  proved require board.is_for(job) and draft.has_task(board.slots, task)
  claim never panics
  claim if result { draft.may_run(job, board.slots, task, worker) }

  sources = board.sources_of(task)
  job.tasks[task].is_repeatable and sources.all[0].finish <= due and sources.on(worker) is none
}

// The tasks whose results would come too late. One is in the heap once for each edge that's late.
type Late { heap: Heap<(Int, TaskId)> }
  claim is_heap(@heap.items(), is_later)

fn is_later(a: (Int, TaskId), b: (Int, TaskId)) -> Bool { a.0 > b.0 }

spec fn Late.has(self, task: TaskId) -> Bool {
  any item in @heap.items() { item.1 == task }
}

// Each is stored with its position, which is below `end`.
spec fn Late.is_before(self, positions: [Int], end: Int) -> Bool {
  every item in @heap.items() { positions.get(Int(item.1)) == item.0 and item.0 < end }
}

fn Late.new() -> Late { Late { heap: Heap() } }

fn Late.add(edit self, positions: [Int], task: TaskId) {
  proved require Int(task) < positions.size
  claim is_permutation(@heap.items(), old @heap.items() + [(positions[Int(task)], task)])
  claim every other: TaskId { @has(other) == (other == task or (old self).has(other)) }

  @heap.push((positions[Int(task)], task), is_later)
}

// Removes the task with the highest position, however often it was added.
fn Late.take_last(edit self, positions: [Int]) -> TaskId? {
  proved require positions.all_distinct(position => position)
  proved require every item in @heap.items() { positions.get(Int(item.1)) == item.0 }
  claim never panics
  claim terminates
  claim if result is some(last) {
    (old self).has(last) and @is_before(positions, positions[Int(last)])
  }

  claim every other: TaskId {
    if (old self).has(other) { result == other or @has(other) }
  }

  claim if result is none { @heap.is_empty() }

  (position, last) = try @heap.pop(is_later)
  while @heap.peek() is some((next, _)) and next == position {
    invariant every item in @heap.items() {
      positions.get(Int(item.1)) == item.0 and item.0 <= position
    }

    decreases @heap.size

    @heap.pop(is_later)
  }

  last
}

// Booking the first slot sooner takes nothing from the rest.
pub proof fn the_rest_can_follow(job: Job, booked: [Slot], slots: [Slot], sooner: Slot) {
  require slots.size > 0 and can_follow(job, booked, sooner.worker, slots)
  require sooner.task == slots[0].task and sooner.finish <= slots[0].finish
  claim can_follow(job, booked + [sooner], sooner.worker, slots[1..])
}
