// Decides the order in which tasks are placed: the one with the most work remaining goes first.

import graph
import ./job { Job, Task, TaskId, WorkerId }
import ./rules

// Each of these tasks sends data to the next, and the last sends data to the first.
pub data Cycle { tasks: List<TaskId> }

// Returns every task, each after those that it takes input from.
pub fn order(job: Job) -> List<TaskId> fails Cycle {
  claim if succeeds { rules.has_all_the_work(job, result) }

  inputs_first = dependency_order(job)
  ranks = work_remaining(job, inputs_first)

  // A task never ranks below one that it feeds, but they can tie if it takes no time.
  var positions = List.filled(job.tasks.size, 0)
  for position, task in inputs_first { positions[Int(task)] = position }

  var tasks = List.filled_by(job.tasks.size, index => TaskId(index))
  tasks.sort_by(task => (-ranks[Int(task)], positions[Int(task)]))
  tasks
}

fn dependency_order(job: Job) -> List<TaskId> fails Cycle {
  needs = graph.Graph.of(job.tasks, (edit edges, task) => {
    for input in task.inputs { edges.add(Int(input.task)) }
  })

  nodes = needs.reverse_toposort() catch cycle {
    fail Cycle { tasks: cycle.nodes.reversed().map(node => TaskId(node)) }
  }

  nodes.map(node => TaskId(node))
}

// For each task, the longest path from its start to the end of the job. Nothing has been placed
// yet, so this uses average times. They only choose an order, so rounding does no harm.
fn work_remaining(job: Job, inputs_first: [TaskId]) -> List<F64> {
  ticks_per_unit = mean_ticks_per_unit(job)
  var ranks = List.filled(job.tasks.size, 0.0)
  for _, id in reverse inputs_first {
    task = job.tasks[id]
    ranks[Int(id)] += mean_time(job, task)
    for input in task.inputs {
      through_task = F64(input.size) * ticks_per_unit + ranks[Int(id)]
      ranks[Int(input.task)] = max(ranks[Int(input.task)], through_task)
    }
  }

  ranks
}

// The mean is over the workers that are eligible, and every task has one.
fn mean_time(job: Job, task: Task) -> F64 {
  var total = 0.0, count = 0
  for worker: WorkerId, _ in job.workers {
    total += F64(task.time_on(worker) else continue)
    count += 1
  }

  total / F64(count)
}

fn mean_ticks_per_unit(job: Job) -> F64 {
  var total = 0.0, count = 0
  for from: WorkerId, _ in job.workers {
    for to: WorkerId, _ in job.workers {
      if from == to { continue }
      rate = job.rate(from, to)
      total += F64(rate.ticks) / F64(rate.size)
      count += 1
    }
  }

  if count == 0 { 0.0 } else { total / F64(count) }
}
