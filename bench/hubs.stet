// Times the package on large jobs in which a few repeatable tasks have very many edges: hubs JOB
import placement { Job, Rate, TaskId, WorkerId }
import ./sharing { Sharing }

type Kind =
  | merge_on_network
  | merges_with_ports
  | costly_merge
  | setup
  | setup_with_ports
  | busy_setup_with_ports

fn add_workers(edit job: Job, count: Int) -> List<WorkerId> {
  List.filled_by(count, _ => job.add_worker("node"))
}

// In each round, `width` tasks send 10 to a merge, which sends `size` to each of as many more.
// Returns the merges.
fn add_rounds(
  edit job: Job,
  workers: [WorkerId],
  rounds: Int,
  width: Int,
  size: Int,
) -> List<TaskId> {
  times = workers.map(worker => (worker, 100))
  var parts = List.filled_by(width, _ => job.add_task("part", times)), merges = List<TaskId>()
  for _ in 0..rounds {
    merge = job.add_task("merge", workers.map(worker => (worker, 10)), is_repeatable: true)
    for part in parts { job.add_edge(part, merge, 10) }
    parts = List.filled_by(width, _ => job.add_task("part", times))
    for part in parts { job.add_edge(merge, part, size) }
    merges.push(merge)
  }

  merges
}

// Each worker has `count` tasks of its own, which all need the result of a setup.
fn add_setup(edit job: Job, workers: [WorkerId], count: Int) {
  setup = job.add_task("setup", workers.map(worker => (worker, 10)), is_repeatable: true)
  for worker in workers {
    for _ in 0..count {
      job.add_edge(setup, job.add_task("part", [(worker, 100)]), 1000)
    }
  }
}

fn make_job(kind: Kind) -> Job {
  var job = Job(Rate { size: 1 })
  match kind {
    :merge_on_network => {
      _ = add_rounds(edit job, add_workers(edit job, 16), rounds: 1, width: 8000, size: 100)
      Sharing.network.add_channels(edit job)
    }
    :merges_with_ports => {
      _ = add_rounds(edit job, add_workers(edit job, 16), rounds: 40, width: 500, size: 100)
      Sharing.ports.add_channels(edit job)
    }
    :costly_merge => {
      workers = add_workers(edit job, 16)
      merges = add_rounds(edit job, workers, rounds: 1, width: 32_000, size: 100_000_000)
      job.add_edge(job.add_task("load", [(workers[0], 10)]), merges[0], 100_000_000)
    }
    :setup => add_setup(edit job, add_workers(edit job, 50_000), count: 1)
    :setup_with_ports => {
      add_setup(edit job, add_workers(edit job, 20_000), count: 1)
      Sharing.ports.add_channels(edit job)
    }
    :busy_setup_with_ports => {
      add_setup(edit job, add_workers(edit job, 5000), count: 20)
      Sharing.ports.add_channels(edit job)
    }
  }

  job
}

fn main() -> u8 {
  kind = Kind.from_name(Env.args().first() else "") else {
    Log.line("usage: hubs {Kind.all.map(kind => kind.name).join("|")}")
    return 2
  }

  job = make_job(kind)
  start = Clock.monotonic()
  plan = placement.schedule(job)
  took = Clock.monotonic() - start
  repeatable = plan.runs.filter(run => job.tasks[run.task].is_repeatable)
  Console.print("finish={plan.finish}")
  Console.print("repeats={plan.runs.size - job.tasks.size}")
  Console.print("repeatable_until={repeatable.map(run => run.finish).max() else 0}")
  Console.print("transfers={plan.transfers.size}")
  Console.print("ms={took.ms()}")
  0
}
