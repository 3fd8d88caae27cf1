import random
import ./src/audit { expect_sound, time_alone, time_in_turn }
import ./src/model
import ./src/plans { placed }
import ./src/sketch { Sketch, heft_paper, random_sketch, random_sketch_with_channels }

const most = Int.max_value()

fn sound_plan(sketch: Sketch) -> Plan {
  plan = schedule(sketch.job())
  expect_sound(sketch, plan)
  plan
}

fn some_sketch(seed: Int, max_tasks: Int, has_channels: Bool) -> Sketch {
  if has_channels {
    random_sketch_with_channels(seed, max_tasks)
  } else {
    random_sketch(seed, max_tasks)
  }
}

test "a job with no tasks finishes at once, with or without workers" {
  plan = schedule(Sketch { workers: each(0, 2), times: [] }.job())
  expect plan == Plan { finish: 0, runs: [], transfers: [], chain: [] }
}

test "the HEFT paper's job is held up by two transfers" {
  plan = sound_plan(heft_paper())
  expect plan.finish == 80
  expect plan.chain.map(index => Int(plan.runs[index].task)) == [0, 3, 5, 7, 9]
}

test "work is spread out only if gathering it again leaves a gain" {
  // The two halves take 10 each side by side, or 20 on one worker.
  (size, finish, transfers) = each((9, 20, 1), (10, 21, 0), (500, 21, 0))
  edges: List<(Int, Int, Int)> = [(0, 2, size), (1, 2, size)]
  plan = sound_plan(Sketch { workers: 2, times: [[10, 10], [10, 10], [1, 1]], edges })
  expect (plan.finish, plan.transfers.size) == (finish, transfers)
}

test "the single worker is the fastest of those that can do it all" {
  times: List<List<Int?>> = [[1, 9, 3, 2], [none, 9, 3, 90]]
  plan = sound_plan(Sketch { workers: 4, times, edges: [(0, 1, 100)] })
  expect placed(plan) == [(0, 2, 0), (1, 2, 3)]
}

test "of single workers that are as fast, the first does it all" {
  plan = sound_plan(Sketch { workers: 2, times: [[2, 1], [1, 2]], edges: [(0, 1, 100)] })
  expect placed(plan) == [(0, 0, 0), (1, 0, 2)]
}

test "data is sent, whatever it costs, if no worker can do it all" {
  plan = sound_plan(Sketch { workers: 2, times: [[1, none], [none, 1]], edges: [(0, 1, 100)] })
  expect plan.finish == 102
}

test "a task is repeated when that beats sending its result, and only if it's marked" {
  // t0 feeds two long tasks. A repeat on worker 1 would end at time 6.
  (size, finish, runs) = each((3, 25, 3), (4, 26, 3), (5, 26, 4), (500, 26, 4))
  edges: List<(Int, Int, Int)> = [(0, 1, size), (0, 2, size)]
  sketch = Sketch { workers: 2, times: [[2, 6], [20, 20], [20, 20]], edges }
  plan = sound_plan(Sketch { ..sketch, repeatable: [0] })
  expect (plan.finish, plan.runs.size) == (finish, runs)
  expect sound_plan(sketch).finish == min(22 + size, 42)
}

test "a first run is dropped once nobody needs it, and its worker moves on" {
  // t0 goes first to worker 0, but its only consumer is on worker 1.
  times: List<List<Int?>> = [[5, 6], [none, 1], [30, none]]
  plan = sound_plan(Sketch { workers: 2, times, edges: [(0, 1, 100)], repeatable: [0] })
  expect placed(plan) == [(0, 1, 0), (2, 0, 0), (1, 1, 6)]
}

test "repeats get around a transfer that's too long to count" {
  times: List<List<Int?>> = [[1, 1], [1, none], [none, 1]]
  edges: List<(Int, Int, Int)> = [(0, 1, most), (0, 2, most)]
  expect schedule(Sketch { workers: 2, times, edges, repeatable: [0] }.job()).finish == 2
}

test "marking tasks repeatable changes a plan only by making it faster" {
  var improved = 0
  for seed in 0..1000 {
    sketch = random_sketch(seed, 15)
    marked = sound_plan(sketch)
    unmarked = schedule(Sketch { ..sketch, repeatable: [] }.job())
    expect marked.finish < unmarked.finish or marked == unmarked
    if marked.finish < unmarked.finish { improved += 1 }
  }

  expect improved > 100
}

test "a cycle is refused by its tasks' names" {
  sketch = Sketch { workers: 1, times: [[1], [1], [1]], edges: [(0, 1, 1), (1, 2, 1), (2, 1, 1)] }
  expect schedule(sketch.job()) fails :cycle(["t2", "t1"])
  expect "{ScheduleError.cycle(["a", "b"])}" == "these tasks wait for each other: a, b"
}

test "a plan may end at the largest Int, and no later" {
  expect schedule(Sketch { workers: 1, times: [[most - 1], [1]] }.job()).finish == most
  expect schedule(Sketch { workers: 1, times: [[most], [1]] }.job()) fails :too_long
  expect schedule(Sketch { workers: 2, times: [[most, most], [most, most]] }.job()).finish == most

  apart = Sketch { workers: 2, times: [[1, none], [none, 1]], edges: [(0, 1, most)] }
  expect schedule(apart.job()) fails :too_long
  expect schedule(Sketch { ..apart, edges: [(0, 1, most - 1)] }.job()) fails :too_long
  expect schedule(Sketch { ..apart, edges: [(0, 1, most - 2)] }.job()).finish == most
  expect "{ScheduleError.too_long}" == "the plan would take more ticks than an Int can hold"
}

test "a transfer that's too long to count doesn't spoil a plan that avoids it" {
  edges: List<(Int, Int, Int)> = [(0, 2, most), (1, 2, most)]
  expect schedule(Sketch { workers: 2, times: [[5, 5], [5, 5], [5, 5]], edges }.job()).finish == 15
}

test "every plan keeps the rules" (seed: Int) {
  (has_channels, has_starts) = (each(false, true), each(false, true))
  _ = sound_plan(some_sketch(seed, 40, has_channels).with_random_starts(seed, has_starts))
}

test "thousands of jobs get sound plans, with plenty of each kind of wait" {
  (has_channels, has_starts, jobs, max_tasks) = each(
    (false, false, 2000, 8),
    (false, false, 2000, 40),
    (true, false, 4000, 12),
    (true, false, 2000, 40),
    (false, true, 3000, 12),
    (true, true, 3000, 12),
  )

  var queued = 0, held_back = 0
  for seed in 0..jobs {
    sketch = some_sketch(seed, max_tasks, has_channels).with_random_starts(seed, has_starts)
    plan = sound_plan(sketch)
    queued += plan.transfers.count(transfer => transfer.waited_for is not :data)
    held_back += plan.runs.count(run => run.waited_for == :earliest_start)
  }

  expect (queued > 1000, held_back > 1000) == (has_channels, has_starts)
}

test "with an earliest start, a plan differs from the plain scheduler's only by finishing sooner" {
  has_channels = each(false, true)
  var ties = 0
  for seed in 0..1000 {
    var sketch = some_sketch(seed, 8, has_channels)
    sketch.starts = List.filled(seed % sketch.times.size, 0) + [1 + seed % 200]
    plan = schedule(sketch.job())
    order = ranking.order(sketch.job()).map(task => Int(task))
    (booked, _) = model.place_once_with_queues(sketch, order)
    if booked.any(booking => booking.finish > plan.finish) { continue }

    plain = booked.map(booking => (booking.task, booking.worker, booking.start))
    expect (seed, placed(plan).sorted()) == (seed, plain.sorted())
    is_spread = plan.runs.any(run => run.worker != plan.runs[0].worker)
    if is_spread and time_alone(sketch, 0) == i128(plan.finish) { ties += 1 }
  }

  expect ties > 100
}

test "with no earliest start, work is spread out only if that finishes sooner" {
  has_channels = each(false, true)
  for seed in 0..1000 {
    sketch = some_sketch(seed, 8, has_channels)
    plan = schedule(sketch.job())
    if plan.runs.all(run => run.worker == plan.runs[0].worker) { continue }
    for worker in 0..sketch.workers {
      if time_alone(sketch, worker) is some(time) { expect plan.finish < time }
    }
  }
}

test "huge times, sizes and rates give a sound plan or a refusal, and never overflow" {
  huge = [most / 7, most / 2, most - 1, most]
  (has_channels, has_starts) = (each(false, true), each(false, true))
  var planned = 0, refused = 0
  for seed in 0..1500 {
    var sketch = some_sketch(seed, 8, has_channels).with_random_starts(seed, has_starts)
    var rng = random.new(u64(seed))
    for edit row in sketch.times {
      for edit time in row {
        if time is not none and rng.below(3) == 0 { time = huge[rng.below(4)] }
      }
    }

    for edit edge in sketch.edges {
      if rng.below(3) == 0 { edge.2 = huge[rng.below(4)] }
    }

    for edit link in sketch.rates {
      link.2 = Rate { size: huge[rng.below(4)], ticks: huge[rng.below(4)] }
    }

    for edit start in sketch.starts {
      if rng.below(6) == 0 { start = huge[rng.below(4)] }
    }

    plan = schedule(sketch.job()) catch :too_long {
      expect time_in_turn(sketch) > most
      for worker in 0..sketch.workers {
        if time_alone(sketch, worker) is some(time) { expect time > most }
      }

      refused += 1
      continue
    }

    expect_sound(sketch, plan)
    planned += 1
  }

  expect planned > 500 and refused > 100
}

test "a pipeline that's deeper than any stack is planned, and refused once it's a ring" {
  // Each task feeds the one that was added before it, so the search goes all the way down.
  count = 50_000
  edges = List.filled_by(count - 1, task => (task + 1, task, 1))
  var job = Sketch { workers: 1, times: List.filled_by(count, _ => [1]), edges }.job()
  expect schedule(job).finish == count

  job.add_edge(TaskId(0), TaskId(count - 1), 1)
  expect schedule(job) fails :cycle(names) and names.size == count
}
