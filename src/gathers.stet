// A repeatable task is weighed as a repeat for each task that it feeds, on each worker. If it
// gathers many inputs, going through them every time would be quadratic. But an input that isn't
// repeatable has just one run, so when it can reach each worker is worked out only once.

import ./board { Board }
import ./draft { Slot }
import ./job { Input, Job, TaskId, Ticks, WorkerId }

// A task is a gather if it has more inputs than this. It affects only speed and memory.
const few_inputs = 32

pub type Gathers { by_task: Map<TaskId, Gather>, few: Size }

type Gather {
  repeatable: List<Input>,
  // When the other inputs have all arrived, on each eligible worker that they can reach.
  arrivals: Map<WorkerId, Ticks>,
}

// Each input is listed, or else is on the worker by `due`.
pub spec fn covers(
  job: Job,
  booked: [Slot],
  inputs: [Input],
  listed: [Input],
  worker: WorkerId,
  due: Int,
) -> Bool {
  every input in inputs {
    listed.has(input) or draft.has_input(job, booked, input, worker, due)
  }
}

spec fn Gather.is_of(self, job: Job, booked: [Slot], task: TaskId) -> Bool {
  Int(task) < job.tasks.size
    and (every input in @repeatable { job.tasks[task].inputs.has(input) })
    and every worker, arrival in @arrivals {
      covers(job, booked, job.tasks[task].inputs, @repeatable, worker, arrival)
    }
}

pub spec fn Gathers.are_of(self, job: Job, booked: [Slot]) -> Bool {
  opaque

  every task, gather in @by_task { gather.is_of(job, booked, task) }
}

pub proof fn Gathers.stay_true(self, job: Job, before: [Slot], booked: [Slot]) {
  require @are_of(job, before) and before.is_prefix_of(booked)
  claim @are_of(job, booked)
}

pub fn Gathers.new(few: Size = few_inputs) -> Gathers {
  claim every job: Job { result.are_of(job, []) }

  Gathers { by_task: Map(), few }
}

// Takes note of a task that has been booked, if it's a gather.
pub fn Gathers.add(edit self, job: Job, board: Board, task: TaskId) {
  proved require @are_of(job, board.slots) and board.is_for(job) and Int(task) < job.tasks.size
  claim never panics
  claim @are_of(job, board.slots)

  inputs = job.tasks[task].inputs
  if inputs.size <= @few or not job.tasks[task].is_repeatable { return }

  repeatable = inputs.filter(input => job.tasks[input.task].is_repeatable)
  others = inputs.filter(input => not job.tasks[input.task].is_repeatable)
  var arrivals = Map<WorkerId, Ticks>()
  for (worker, _) in job.tasks[task].times {
    arrivals[worker] = board.last_arrival(job, others, worker) else continue
  }

  @by_task[task] = Gather { repeatable, arrivals }
}

// Those of a task's inputs that may not be on a worker by `due`, in order. Returns none if it's
// known that one won't be, and can't be repeated.
pub fn Gathers.inputs_in_doubt(
  self,
  job: Job,
  board: Board,
  task: TaskId,
  worker: WorkerId,
  due: Ticks,
) -> [Input]? {
  proved require @are_of(job, board.slots) and Int(task) < job.tasks.size
  claim never panics
  claim if result is some(listed) {
    (every input in listed { job.tasks[task].inputs.has(input) })
      and covers(job, board.slots, job.tasks[task].inputs, listed, worker, due)
  }

  inputs = job.tasks[task].inputs[..]
  if inputs.size <= @few { return inputs }

  gather = @by_task.get(task) else return inputs
  if try gather.arrivals.get(worker) <= due { gather.repeatable[..] } else { none }
}
