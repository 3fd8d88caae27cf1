// Decides the order in which tasks are placed: the one with the most work remaining goes first.

import ./job { Job, Rate, Task, TaskId, WorkerId }
import ./rules

// Each of these tasks sends data to the next, and the last sends data to the first.
pub data Cycle { tasks: List<TaskId> }

// Returns every task, each after those that it takes input from.
pub fn order(job: Job) -> List<TaskId> fails Cycle {
  claim never panics
  claim terminates
  claim if succeeds { rules.is_order(job, result) }
  claim if fails Cycle { tasks } { rules.is_cycle(job, tasks) }

  inputs_first = dependency_order(job)
  ranks = work_remaining(job, inputs_first)

  // A task never ranks below one that it feeds, but they can tie if it takes no time.
  positions = positions_in(job, inputs_first)
  var tasks = List.filled_by(job.tasks.size, index => TaskId(index))
  tasks.sort_by(task => (-ranks[Int(task)], positions[Int(task)]))
  prove every task in 0..job.tasks.size {
    any listed in tasks { Int(listed) == task }
  }

  tasks
}

// Each task's place in an order.
pub fn positions_in(job: Job, order: [TaskId]) -> List<Int> {
  proved require rules.is_order(job, order)
  claim rules.are_positions(job, order, result)

  var positions = List.filled(job.tasks.size, 0)
  for position, task in order {
    invariant every done in 0..position { positions[Int(order[done])] == done }

    positions[Int(task)] = position
  }

  positions
}

// How far the search has got with a task, and its position in the path or in the order.
type Mark = unseen | on_path(Size) | listed(Size)

// A task on the search's path. Its first `done` inputs are listed already.
data Visit { task: TaskId, done: Size }

// Searches depth first along inputs, and lists a task once all of its own are listed. The package
// `graph` gives the same order, but doesn't claim that a cycle which it reports is real.
fn dependency_order(job: Job) -> List<TaskId> fails Cycle {
  claim never panics
  claim terminates
  claim if succeeds { rules.is_order(job, result) }
  claim if fails Cycle { tasks } { rules.is_cycle(job, tasks) }

  var listed = List<TaskId>(), marks = List.filled(job.tasks.size, Mark.unseen)
  for goal in 0..job.tasks.size {
    invariant are_marked(marks, [], listed)
    invariant rules.has_inputs_first(job, listed)

    if marks[goal] is not :unseen { continue }
    var path: List<Visit> = [Visit { task: TaskId(goal), done: 0 }]
    marks[goal] = :on_path(0)
    while path.size > 0 {
      invariant are_marked(marks, path, listed)
      invariant is_path(job, marks, path)
      invariant every task in 0..=goal { marks[task] is not :unseen }
      decreases (marks.count(mark => mark is :unseen), path.size, inputs_left(job, path))

      Visit { task, done } = path[path.size - 1]
      input = job.tasks[task].inputs.get(done) else {
        marks[Int(task)] = :listed(listed.size)
        listed.push(task)
        _ = path.pop()
        continue
      }

      match marks[Int(input.task)] {
        :listed(_) => path[path.size - 1].done += 1
        :on_path(at) => fail Cycle { tasks: path[at..].map(visit => visit.task).reversed() }
        :unseen => {
          marks[Int(input.task)] = :on_path(path.size)
          path.push(Visit { task: input.task, done: 0 })
        }
      }
    }
  }

  listed
}

// The marks say just where each task is.
spec fn are_marked(marks: [Mark], path: [Visit], listed: [TaskId]) -> Bool {
  (every at, visit in path {
    marks.get(Int(visit.task)) is some(:on_path(mark)) and mark == at
  })
    and (every at, task in listed { marks.get(Int(task)) is some(:listed(mark)) and mark == at })
    and every task, mark in marks {
      match mark {
        :unseen => true
        :on_path(at) => at < path.size and Int(path[at].task) == task
        :listed(at) => at < listed.size and Int(listed[at]) == task
      }
    }
}

// Each task on the path feeds the one before it.
spec fn is_path(job: Job, marks: [Mark], path: [Visit]) -> Bool {
  (every at in 1..path.size { rules.feeds(job, path[at].task, path[at - 1].task) })
    and every visit in path {
      Int(visit.task) < job.tasks.size
        and visit.done <= job.tasks[visit.task].inputs.size
        and every at in 0..visit.done {
          marks.get(Int(job.tasks[visit.task].inputs[at].task)) is some(:listed(_))
        }
    }
}

spec fn inputs_left(job: Job, path: [Visit]) -> Int {
  visit = path.last() else return 0
  if Int(visit.task) < job.tasks.size { job.tasks[visit.task].inputs.size - visit.done } else { 0 }
}

// For each task, the longest path from its start to the end of the job. Nothing has been placed
// yet, so this uses average times. They only choose an order, so rounding does no harm.
fn work_remaining(job: Job, inputs_first: [TaskId]) -> List<F64> {
  proved require rules.is_order(job, inputs_first)
  claim result.size == job.tasks.size
  claim every rank in result { rank >= 0.0 }
  claim every id, task in job.tasks {
    every input in task.inputs { result[Int(input.task)] >= result[id] }
  }

  per_unit = mean_ticks_per_unit(job)
  var ranks = List.filled(job.tasks.size, 0.0)
  spec positions = positions_in(job, inputs_first)
  for at, id in reverse inputs_first {
    invariant ranks.size == job.tasks.size
    invariant every rank in ranks { rank >= 0.0 }
    invariant every done in at..inputs_first.size {
      every input in job.tasks[inputs_first[done]].inputs {
        ranks[Int(input.task)] >= ranks[Int(inputs_first[done])]
      }
    }

    task = job.tasks[id]
    ranks[Int(id)] += mean_time(task)
    prove every rank in ranks { rank >= 0.0 }
    spec before = ranks
    for next, input in task.inputs {
      invariant ranks.size == job.tasks.size
      invariant every rank in ranks { rank >= 0.0 }
      invariant every other, rank in ranks { rank >= before[other] }
      invariant every other, rank in ranks {
        if positions[other] >= at { identical(rank, before[other]) }
      }

      invariant every done in 0..next { ranks[Int(task.inputs[done].task)] >= ranks[Int(id)] }

      through_task = F64(input.size) * per_unit + ranks[Int(id)]
      prove through_task >= ranks[Int(id)]
      ranks[Int(input.task)] = max(ranks[Int(input.task)], through_task)
    }
  }

  ranks
}

// The mean is over the workers that are eligible, and every task has one. Its bound and the next
// function's show that no rank is NaN, which would spoil the sort.
fn mean_time(task: Task) -> F64 {
  proved require task.times.size > 0
  claim 0.0 <= result <= 1e41

  var total = 0.0
  for (_, time) in task.times {
    invariant 0.0 <= total <= 1e40

    total += F64(time)
  }

  total / F64(task.times.size)
}

// The mean is over all links. Those with the default rate are only counted, since visiting each
// would take time that's quadratic in the workers.
fn mean_ticks_per_unit(job: Job) -> F64 {
  claim 0.0 <= result <= 1e60

  count = job.workers.size
  if count < 2 { return 0.0 }

  var total = 0.0, default_links = 0.0
  for from: WorkerId, worker in job.workers {
    invariant 0.0 <= total <= 1e40
    invariant 0.0 <= default_links <= 1e40

    // They're sorted so that the rounding doesn't depend on the order in which rates were set.
    receivers = worker.rates.keys().filter(to => to != from).sorted()
    for to in receivers {
      invariant 0.0 <= total <= 1e40

      total += ticks_per_unit(job.rate(from, to))
    }

    proof pigeonhole_in_range(receivers + [from], id => Int(id), 0, count)
    default_links += F64(count - 1 - receivers.size)
  }

  (total + default_links * ticks_per_unit(job.default_rate)) / (F64(count) * F64(count - 1))
}

fn ticks_per_unit(rate: Rate) -> F64 { F64(rate.ticks) / F64(rate.size) }
