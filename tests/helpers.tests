// Starts small jobs, and puts their plans into words. Every link moves one unit a tick.

import placement { Job, Plan, Rate, RunIndex, WorkerId, schedule }

pub const a = WorkerId(0)
pub const b = WorkerId(1)
pub const c = WorkerId(2)
pub const d = WorkerId(3)

pub fn job_on(workers: [Str]) -> Job {
  var job = Job(Rate { size: 1 })
  for name in workers { _ = job.add_worker(name) }
  job
}

fn name_of(job: Job, plan: Plan, run: RunIndex) -> Text { job.tasks[plan.runs[run].task].name }

pub fn runs(job: Job) -> Text {
  schedule(job).runs
    .map(
      run => "{job.tasks[run.task].name} {job.workers[run.worker].name} {run.start}-{run.finish}"
    )
    .join(", ")
}

// In order of start.
pub fn transfers(job: Job) -> List<Text> {
  plan = schedule(job)
  edges = plan.transfers.map(
    transfer => "{name_of(job, plan, transfer.from_run)}>{name_of(job, plan, transfer.to_run)}"
  )

  var lines = List<(Int, Text)>()
  for index, transfer in plan.transfers {
    wait = match transfer.waited_for {
      :data => "data"
      :channel(channel, holder) => "{job.channels[channel].name}, held by {edges[holder]}"
    }

    lines.push((transfer.start, "{edges[index]} {transfer.start}-{transfer.finish} for {wait}"))
  }

  lines.sorted().map(((_, line)) => line)
}

pub fn chain(job: Job) -> Text {
  plan = schedule(job)
  plan.chain.map(run => name_of(job, plan, run)).join(", ")
}
