// Keeps the search from trying a costly repeat on a worker again and again, in a job with channels.
// Each trial books all its inputs, and a queue that spoils one will usually spoil the next.

import ./job { Job, TaskId, Ticks, WorkerId }
import ./repeats { Shortcut }

// These two decide which repeats are missed, so changing either can change a plan. README.md gives
// both numbers. A repeat is costly if its task has more inputs than the first, and it's never
// skipped until as many trials as the second have come to nothing.
const max_cheap_inputs = 32
const vain_trials_allowed = 16

// A task, and the worker that would run it again.
type Repeat = (TaskId, WorkerId)

// The trials of one repeat that came to nothing, and the range of the finishes that they had to
// beat.
data Setback { count: Size, soonest: Ticks, latest: Ticks }

pub type Setbacks {
  by_repeat: Map<Repeat, Setback> = Map(),
  // For the task that's being placed: its finish with no repeats, and those that it has tried.
  to_beat: Ticks = 0,
  tried: Set<Repeat> = Set(),
}

pub fn Setbacks.new() -> Setbacks { Setbacks {} }

// Each setback that's allowed here widens the range by half, so there can't be many. Yet a task
// that would otherwise finish much later than those before it always gets its trial.
fn Setback.allows(self, to_beat: Ticks) -> Bool {
  @count < vain_trials_allowed or to_beat - @latest > (@latest - @soonest) / 2
}

// Begins one task's trials.
pub fn Setbacks.begin(edit self, to_beat: Ticks) { @to_beat = to_beat }

// Returns whether a shortcut should be tried.
pub fn Setbacks.admit(edit self, job: Job, shortcut: Shortcut) -> Bool {
  proved require every task in shortcut.repeats { Int(task) < job.tasks.size }
  claim never panics

  costly = shortcut.repeats.filter(task => job.tasks[task].inputs.size > max_cheap_inputs)
  if not costly.all(task => @by_repeat.get((task, shortcut.worker))?.allows(@to_beat) else true) {
    return false
  }

  for task in costly { @tried.add((task, shortcut.worker)) }
  true
}

// Ends them. They weren't in vain if the task got any repeat, even on another worker. So only a
// queue can cause a setback.
pub fn Setbacks.end(edit self, has_repeats: Bool) {
  claim never panics

  if not has_repeats {
    first = Setback { count: 0, soonest: @to_beat, latest: @to_beat }
    for repeat in @tried {
      edit setback = @by_repeat.get_or_insert(repeat, first)
      if setback.count < vain_trials_allowed { setback.count += 1 }
      setback.soonest = min(setback.soonest, @to_beat)
      setback.latest = max(setback.latest, @to_beat)
    }
  }

  @tried = Set()
}
