// Limits on the time and memory that large jobs take to plan. Both have to be in step with a job's
// size.

import placement { Job, Rate, TaskId, WorkerId, schedule }
import random
import tasks as running
import /bench/sharing { Sharing }
import /src/audit { time_in_turn }
import /src/plans { placed }
import /src/sketch { Sketch, random_sketch }

fn job_with(worker_count: Int, sharing: Sharing) -> (Job, List<WorkerId>) {
  var job = Job(Rate { size: 1 })
  workers = List.filled_by(worker_count, _ => job.add_worker("node"))
  sharing.add_channels(edit job)
  (job, workers)
}

// The drawn jobs below have few repeatable tasks, and take well under a second. A search that's
// quadratic in their size would take far more than this limit.
fn expect_quick(job: Job) {
  plan = running.isolated(limits: running.Limits { cpu: :total(10s) }, () => schedule(job))
  expect plan.runs.size >= job.tasks.size
}

// A task that any of the workers can run, in `time` or up to `spread` more.
fn add_anywhere(
  edit job: Job,
  workers: [WorkerId],
  time: Int,
  spread: Int,
  edit rng: random.Rng,
  is_repeatable: Bool = false,
) -> TaskId {
  job.add_task("task", workers.map(worker => (worker, time + rng.below(spread + 1))), is_repeatable)
}

test "a repeatable task that gathers and then scatters is planned quickly" {
  set_time_limit(120s)
  (sharing, seed) = (each(Sharing.all), each(0..6))
  var rng = random.new(u64(seed))
  (empty, workers) = job_with(3 + rng.below(3), sharing)
  var job = empty
  spread = [0, 100][rng.below(2)]
  gathered = [1, 10, 300][rng.below(3)]
  scattered = [100, 5000, 100_000_000][rng.below(3)]

  merge = add_anywhere(edit job, workers, 10, spread, edit rng, is_repeatable: true)
  width = if sharing is :nothing { 30_000 } else { 10_000 }  // Each task costs more with channels.
  parts = List.filled_by(width, _ => add_anywhere(edit job, workers, 100, spread, edit rng))
  for part in parts { job.add_edge(part, merge, gathered + rng.below(spread + 1)) }

  // One input may be too costly to send to a repeat, and another may be repeatable itself.
  if rng.below(2) == 0 {
    job.add_edge(job.add_task("load", [(workers[0], 10)]), merge, scattered)
  }

  if rng.below(2) == 0 {
    job.add_edge(add_anywhere(edit job, workers, 10, spread, edit rng, true), merge, scattered)
  }

  // The result may go through another repeatable task, to tasks that are late or have more inputs.
  var source = merge
  if rng.below(2) == 0 {
    source = add_anywhere(edit job, workers, 10, spread, edit rng, is_repeatable: true)
    job.add_edge(merge, source, scattered)
  }

  (has_starts, has_more_inputs) = (rng.below(3) == 0, rng.below(3) == 0)
  for part in parts {
    task = add_anywhere(edit job, workers, 100, spread, edit rng)
    job.add_edge(source, task, scattered + rng.below(spread + 1))
    if has_starts { job.set_earliest_start(task, rng.below(100 * width)) }
    if has_more_inputs { job.add_edge(part, task, 50) }
  }

  expect_quick(job)
}

test "a repeatable task that feeds many workers is planned quickly" {
  set_time_limit(120s)
  (sharing, seed) = (each(Sharing.all), each(0..8))
  var rng = random.new(u64(seed))
  (empty, workers) = job_with(30_000, sharing)
  var job = empty

  // Some workers are sent the result, since they can't make it, or are slow to. With ports it's
  // only a few, as README.md says that thousands are still slow to plan.
  has_ports = sharing is :ports
  spread = [0, 50, if has_ports { 200 } else { 3000 }][rng.below(3)]
  period = [30_000, if has_ports { 3000 } else { 2 }][rng.below(2)]
  eligible = workers.filter(worker => Int(worker) % period != 1)
  setup = add_anywhere(edit job, eligible, 10, spread, edit rng, is_repeatable: true)

  // Each worker may have a rate of its own, from the first or from any other.
  (has_rates, is_from_first) = (rng.below(3) > 0, rng.below(2) == 0)
  for worker in workers {
    from = workers[if is_from_first { 0 } else { rng.below(workers.size) }]
    rate = Rate { size: 1 + rng.below(3), ticks: 1 + rng.below(3) }
    if has_rates { job.set_rate(from, worker, rate) }
    for _ in 0..=rng.below(2) {
      job.add_edge(setup, add_anywhere(edit job, [worker], 100, spread, edit rng), 1000)
    }
  }

  expect_quick(job)
}

// Far more than a job of this size needs, and far less than a table of all its pairs would take.
const modest = running.Limits { cpu: :total(5s), memory: 256 << 20 }

test "20,000 tasks that each have their own worker are planned in modest memory" {
  expect running.isolated(limits: modest, () => {
    var job = Job(Rate { size: 1 })
    for _ in 0..20_000 { _ = job.add_task("map", [(job.add_worker("node"), 7)]) }
    schedule(job).finish
  }) == 7
}

test "20,000 workers that each have one rate of their own are planned in modest memory" {
  expect running.isolated(limits: modest, () => {
    var job = Job(Rate { size: 1 })
    nodes = List.filled_by(20_000, _ => job.add_worker("node"))
    hub = job.add_worker("hub")
    for node in nodes { job.set_rate(node, hub, Rate { size: 10 }) }
    load = job.add_task("load", [(nodes[0], 1)])
    job.add_edge(load, job.add_task("report", [(hub, 1)]), 50)
    schedule(job).finish
  }) == 7
}

test "one task on 100,000 workers is planned in modest time" {
  expect running.isolated(limits: modest, () => {
    var job = Job(Rate { size: 1 })
    _ = job.add_task("report", List.filled_by(100_000, _ => (job.add_worker("node"), 7)))
    schedule(job).finish
  }) == 7
}

test "channels cost as much as their lists, and not as much as the links that they cover" {
  count = 20_000
  expect running.isolated(limits: modest, () => {
    var job = Job(Rate { size: 1 })
    nodes = List.filled_by(count, _ => job.add_worker("node"))
    hub = job.add_worker("hub")
    _ = job.add_channel("rack", :only(nodes), :only(nodes))
    load = job.add_task("load", [(hub, 1)])
    for node in nodes {
      _ = job.add_channel("out", :only([node]), :every_worker)
      _ = job.add_channel("in", :every_worker, :only([node]))
      _ = job.add_channel("cable", :only([hub]), :only([node]))
      job.add_edge(load, job.add_task("map", [(node, 1)]), 5)
    }

    _ = job.add_channel("out", :only([hub]), :every_worker)
    schedule(job).finish
  }) == 5 * count + 2
}

// Many copies of a job, each on workers of its own. Their tasks and their workers are interleaved,
// so an id's remainder says which copy it's in.
fn side_by_side(sketch: Sketch, copies: Int) -> Job {
  var job = Job(Rate { size: 1 })
  for _ in 0..sketch.workers * copies { _ = job.add_worker("node") }
  for task, row in sketch.times {
    for nth in 0..copies {
      var times = List<(WorkerId, Int)>()
      for worker, time in reverse row {
        times.push((WorkerId(worker * copies + nth), time else continue))
      }

      _ = job.add_task("task", times, sketch.repeatable.has(task))
    }
  }

  for nth in 0..copies {
    for (from, to, rate) in sketch.rates {
      job.set_rate(WorkerId(from * copies + nth), WorkerId(to * copies + nth), rate)
    }

    for (from, to, size) in sketch.edges {
      job.add_edge(TaskId(from * copies + nth), TaskId(to * copies + nth), size)
    }
  }

  job
}

test "many jobs side by side are planned alike, at a cost that follows their size" {
  copies = 10_000
  sketch = random_sketch(each(0..24), 6)
  plan = running.isolated(limits: modest, () => schedule(side_by_side(sketch, copies)))
  expect plan.finish <= time_in_turn(sketch)

  var by_copy = List.filled(copies, List<(Int, Int, Int)>())
  for (task, worker, start) in placed(plan) {
    expect task % copies == worker % copies
    by_copy[task % copies].push((task / copies, worker / copies, start))
  }

  expect by_copy[0].size >= sketch.times.size
  expect by_copy.all(runs => runs == by_copy[0])
}
