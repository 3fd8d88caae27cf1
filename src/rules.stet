// What it means for a plan to be right. These definitions are only for claims, and never run.

import ./job { Job, WorkerId }
import ./timetable { Run }

// Each run is on a worker that's eligible for its task, and lasts as long as the task takes there.
pub spec fn takes_its_time(job: Job, run: Run) -> Bool {
  Int(run.task) < job.tasks.size
    and Int(run.worker) < job.workers.size
    and job.tasks[run.task].time_on(run.worker) is some(time)
    and run.finish - run.start == time
}

pub spec fn runs_every_task(job: Job, runs: [Run]) -> Bool {
  (every run in runs { takes_its_time(job, run) }) and every task in 0..job.tasks.size {
    any run in runs { Int(run.task) == task }
  }
}

// Whether the result of `source` can be on a worker at time `now`.
pub spec fn has_reached(job: Job, source: Run, size: Int, worker: WorkerId, now: Int) -> Bool {
  source.finish <= now and job.can_move(size, source.worker, worker, now - source.finish)
}

// Each input of `run` comes from one of the first `count` runs, and is there when it starts.
pub spec fn has_its_inputs(job: Job, runs: [Run], count: Int, run: Run) -> Bool {
  Int(run.task) < job.tasks.size
    and run.sources.size == job.tasks[run.task].inputs.size
    and every at, input in job.tasks[run.task].inputs {
      run.sources[at] < count <= runs.size
        and runs[run.sources[at]].task == input.task
        and has_reached(job, runs[run.sources[at]], input.size, run.worker, run.start)
    }
}

pub spec fn waits_for_inputs(job: Job, runs: [Run]) -> Bool {
  every index, run in runs { has_its_inputs(job, runs, index, run) }
}

pub spec fn never_shares_a_worker(runs: [Run]) -> Bool {
  every later in 0..runs.size {
    every earlier in 0..later {
      if runs[earlier].worker == runs[later].worker { runs[earlier].finish <= runs[later].start }
    }
  }
}

pub spec fn repeats_only_repeatable(job: Job, runs: [Run]) -> Bool {
  every later in 0..runs.size {
    every earlier in 0..later {
      if runs[earlier].task == runs[later].task {
        Int(runs[later].task) < job.tasks.size and job.tasks[runs[later].task].is_repeatable
      }
    }
  }
}

pub spec fn is_feasible(job: Job, runs: [Run]) -> Bool {
  runs_every_task(job, runs)
    and waits_for_inputs(job, runs)
    and never_shares_a_worker(runs)
    and repeats_only_repeatable(job, runs)
}
