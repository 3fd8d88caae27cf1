// Times the package on large jobs of several shapes:
// bench TASKS WORKERS [ports|network [SHAPE]] [--starts]
import placement { Job, Rate, TaskId }
import random
import ./sharing { Sharing }

type Shape = independent | pipeline | fork_join | layers | grid | shuffle

// The earlier tasks that a task takes input from.
fn inputs_of(shape: Shape, task: Int, task_count: Int, edit rng: random.Rng) -> List<Int> {
  if task == 0 { return [] }

  width = task_count.isqrt()
  half = task_count / 2
  match shape {
    :independent => []
    :pipeline => [task - 1]
    :fork_join => if task < task_count - 1 { [0] } else { List.filled_by(task, earlier => earlier) }
    :layers if task < width => []
    :layers => List.filled_by(3, _ => (task / width - 1) * width + rng.below(width))
    :grid if task < width => [task - 1]
    :grid => if task % width == 0 { [task - width] } else { [task - 1, task - width] }

    // The second half takes data from anywhere in the first, and the last task gathers it all. With
    // ports, that leaves long queues, full of gaps that are on only one side of a link.
    :shuffle if task < half => []
    :shuffle if task < task_count - 1 => List.filled_by(3, _ => rng.below(half))
    :shuffle => List.filled_by(task - half, at => half + at)
  }
}

// A task takes about 100 ticks, and a transfer up to `max_size`.
fn make_job(
  shape: Shape,
  task_count: Int,
  worker_count: Int,
  max_size: Int,
  is_repeatable: Bool,
  sharing: Sharing,
) -> Job {
  var rng = random.new(1), job = Job(Rate { size: 1 })
  workers = List.filled_by(worker_count, worker => job.add_worker("w{worker}"))
  sharing.add_channels(edit job)

  for task in 0..task_count {
    id = job.add_task(
      "t{task}",
      workers.map(worker => (worker, 50 + rng.below(100))),
      is_repeatable,
    )
    for input in inputs_of(shape, task, task_count, edit rng) {
      job.add_edge(TaskId(input), id, rng.below(max_size))
    }
  }

  job
}

// Gives about one task in three an earliest start, within the time that the work would take if it
// were spread evenly.
fn set_starts(edit job: Job) {
  var rng = random.new(2)
  span = 1 + 100 * job.tasks.size / job.workers.size
  for task in 0..job.tasks.size {
    if rng.below(3) == 0 { job.set_earliest_start(TaskId(task), rng.below(span)) }
  }
}

fn usage() -> u8 {
  Log.line("usage: bench TASKS WORKERS [ports|network [SHAPE]] [--starts]")
  2
}

fn main() -> u8 {
  has_starts = Env.args().any(arg => arg == "--starts")
  args = Env.args().filter(arg => arg != "--starts")
  sharing = Sharing.from_name(args.get(2) else "nothing") else return usage()
  [task_count, worker_count] = args.filter_map(arg => arg.to_int()) else return usage()

  var shapes = copy Shape.all[..]
  if args.get(3) is some(name) { shapes = [Shape.from_name(name) else return usage()] }

  for shape in shapes {
    for max_size in [100, 10_000] {
      for is_repeatable in [false, true] {
        var job = make_job(shape, task_count, worker_count, max_size, is_repeatable, sharing)
        if has_starts { set_starts(edit job) }
        start = Clock.monotonic()
        plan = placement.schedule(job)
        took = Clock.monotonic() - start
        label =
          "{shape.name}, data up to {max_size}{if is_repeatable { ", repeatable" } else { "" }}"
        Console.print(
          "{label}: {plan.runs.size} runs finish at {plan.finish}, found in {took.ms()} ms"
        )
      }
    }
  }

  0
}
