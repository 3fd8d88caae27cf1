// Times the package on large jobs of several shapes: bench TASKS WORKERS
import placement { Job, Rate, TaskId }
import random

type Shape = independent | pipeline | fork_join | layers | grid

// The earlier tasks that a task takes input from.
fn inputs_of(shape: Shape, task: Int, task_count: Int, edit rng: random.Rng) -> List<Int> {
  if task == 0 { return [] }

  width = task_count.isqrt()
  match shape {
    :independent => []
    :pipeline => [task - 1]
    :fork_join => if task < task_count - 1 { [0] } else { List.filled_by(task, earlier => earlier) }
    :layers if task < width => []
    :layers => List.filled_by(3, _ => (task / width - 1) * width + rng.below(width))
    :grid if task < width => [task - 1]
    :grid => if task % width == 0 { [task - width] } else { [task - 1, task - width] }
  }
}

// A task takes about 100 ticks, and a transfer up to `max_size`.
fn make_job(
  shape: Shape,
  task_count: Int,
  worker_count: Int,
  max_size: Int,
  is_repeatable: Bool,
) -> Job {
  var rng = random.new(1), job = Job(Rate { size: 1 })
  workers = List.filled_by(worker_count, worker => job.add_worker("w{worker}"))
  for task in 0..task_count {
    id = job.add_task(
      "t{task}",
      workers.map(worker => (worker, 50 + rng.below(100))),
      is_repeatable,
    )
    for input in inputs_of(shape, task, task_count, edit rng) {
      job.add_edge(TaskId(input), id, rng.below(max_size))
    }
  }

  job
}

fn main() -> u8 {
  [task_count, worker_count] = Env.args().filter_map(arg => arg.to_int()) else {
    Log.line("usage: bench TASKS WORKERS")
    return 2
  }

  for shape in Shape.all {
    for max_size in [100, 10_000] {
      for is_repeatable in [false, true] {
        job = make_job(shape, task_count, worker_count, max_size, is_repeatable)
        start = Clock.monotonic()
        plan = placement.schedule(job)
        took = Clock.monotonic() - start
        label =
          "{shape.name}, data up to {max_size}{if is_repeatable { ", repeatable" } else { "" }}"
        Console.print(
          "{label}: {plan.runs.size} runs finish at {plan.finish}, found in {took.ms()} ms"
        )
      }
    }
  }

  0
}
