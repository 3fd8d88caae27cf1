// Keeps the search from trying a costly repeat on a worker again and again, in a job with channels.
// Each trial books all its inputs, and a queue that spoils one will usually spoil the next.

import ./job { Job, TaskId, Ticks, WorkerId }
import ./repeats { Shortcut }

// These two decide which repeats are missed, so changing either can change a plan. README.md gives
// both numbers. A repeat is costly if its task has more inputs than the first, and it's never
// skipped until as many trials as the second have come to nothing.
const max_cheap_inputs = 32
const vain_trials_allowed = 16

// A task, and the worker that would run it again.
pub type Repeat = (TaskId, WorkerId)

// The trials of one repeat that came to nothing, and the range of the finishes that they had to
// beat.
data Setback { count: Size, soonest: Ticks, latest: Ticks }

pub type Setbacks { by_repeat: Map<Repeat, Setback> }

pub fn Setbacks.new() -> Setbacks { Setbacks { by_repeat: Map() } }

pub fn costly_repeats(job: Job, shortcut: Shortcut) -> List<Repeat> {
  proved require every task in shortcut.repeats { Int(task) < job.tasks.size }
  claim never panics

  shortcut.repeats.filter_map(task => {
    if job.tasks[task].inputs.size > max_cheap_inputs { (task, shortcut.worker) } else { none }
  })
}

// Each setback that's allowed here widens the range by half, so there can't be many. Yet a task
// that would otherwise finish much later than those before it always gets its trial.
fn Setback.allows(self, to_beat: Ticks) -> Bool {
  @count < vain_trials_allowed or to_beat - @latest > (@latest - @soonest) / 2
}

// Whether they're worth a trial, for a task that would finish at `to_beat` with no repeats.
pub fn Setbacks.allow(self, costly: [Repeat], to_beat: Ticks) -> Bool {
  claim never panics

  costly.all(repeat => @by_repeat.get(repeat)?.allows(to_beat) else true)
}

// Counts one setback for each of those that were tried for such a task, in vain.
pub fn Setbacks.add(edit self, tried: Set<Repeat>, to_beat: Ticks) {
  claim never panics

  first = Setback { count: 0, soonest: to_beat, latest: to_beat }
  for repeat in tried {
    edit setback = @by_repeat.get_or_insert(repeat, first)
    if setback.count < vain_trials_allowed { setback.count += 1 }
    setback.soonest = min(setback.soonest, to_beat)
    setback.latest = max(setback.latest, to_beat)
  }
}
