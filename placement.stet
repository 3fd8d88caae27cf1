// Places a graph of tasks on workers of different speeds.

pub module

import ./src/channel
import ./src/job as jobs
import ./src/ranking
import ./src/rules
import ./src/search
import ./src/serial
import ./src/timetable

pub type Ticks = jobs.Ticks
pub type DataSize = jobs.DataSize
pub type Rate = jobs.Rate
pub type WorkerId = jobs.WorkerId
pub type TaskId = jobs.TaskId
pub type ChannelId = jobs.ChannelId
pub type Worker = jobs.Worker
pub type Input = jobs.Input
pub type Task = jobs.Task
pub type Side = channel.Side
pub type Channel = channel.Channel
pub type Job = jobs.Job
pub type TaskError = jobs.TaskError

pub type Plan = timetable.Plan
pub type Run = timetable.Run
pub type RunIndex = timetable.RunIndex
pub type Transfer = timetable.Transfer
pub type TransferIndex = timetable.TransferIndex
pub type TransferWait = timetable.TransferWait
pub type Wait = timetable.Wait

pub type ScheduleError =
  // The names of tasks that each send data to the next, and the last to the first.
  | cycle(List<Text>)
  // No plan was found whose times fit in an Int.
  | too_long

ScheduleError is Shown {
  fn text(self) -> Text {
    match self {
      :cycle(names) => "these tasks wait for each other: {names.join(", ")}"
      :too_long => "the plan would take more ticks than an Int can hold"
    }
  }
}

// Decides where and when each task runs. The plan's runs are in order of their start times.
pub fn schedule(job: Job) -> Plan fails ScheduleError {
  claim never panics
  claim terminates
  claim if succeeds { rules.is_valid(job, result) }
  claim (fails :cycle(_)) == rules.has_cycle(job)
  claim if fails :cycle(names) { rules.names_a_cycle(job, names) }

  // Even if no one worker can do it all, it's too long only if the tasks would be, one at a time.
  claim if succeeds { result.finish <= rules.time_in_turn(job) }
  claim if fails :too_long { rules.time_in_turn(job) > Int.max_value() }

  // It's never slower than one worker would be, in any order, and it isn't too long unless that
  // would be too.
  claim every worker: WorkerId, tasks: List<TaskId> {
    if rules.can_do_it_all(job, worker) and rules.is_order(job, tasks) {
      if succeeds {
        result.finish <= rules.time_alone(job, worker, tasks)
      } else {
        fails :cycle(_) or rules.time_alone(job, worker, tasks) > Int.max_value()
      }
    }
  }

  order = ranking.order(job) catch cycle {
    fail :cycle(cycle.tasks.map(task => job.tasks[task].name))
  }

  // Having found an order, it hasn't missed a cycle.
  proof rules.an_order_rules_out_a_cycle(job, ranking.positions_in(job, order))

  // The search looks only one task ahead. It can spread out work that's costly to gather again, or
  // fill a worker with repeats that hold up later tasks. So each plan has to beat the simpler ones.
  alone = serial.on_fastest_worker(job, order)
  placed = search.without_repeats(job, order)

  // But a late task can set the finish by itself, and so hide how slow one worker is at the rest.
  has_late_task = job.tasks.any(task => task.earliest_start > 0)
  var best = if has_late_task { faster(placed, alone) } else { faster(alone, placed) }
  if job.tasks.any(task => task.is_repeatable) {
    best = faster(best, search.with_repeats(job, order))
  }

  best else fail :too_long
}

// A tie goes to the first.
fn faster(take first: Plan?, take second: Plan?) -> Plan? {
  if first is some(a) and second is some(b) and b.finish < a.finish { return second }
  first else second
}
