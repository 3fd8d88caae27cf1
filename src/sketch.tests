// Jobs for tests, as plain numbers. Models read a Sketch, so that they share no code with a Job.

import random
import ./channel { Side }
import ./job { Job, Rate, TaskId, WorkerId }

pub data Sketch {
  workers: Int,
  times: List<List<Int?>>,            // By task, and then by worker.
  edges: List<(Int, Int, Int)> = [],  // From, to and size.
  repeatable: List<Int> = [],
  rates: List<(Int, Int, Rate)> = [],  // Other links move one unit a tick.
  // Senders and receivers, or none for every worker.
  channels: List<(List<Int>?, List<Int>?)> = [],
  starts: List<Int> = [],  // The earliest starts, by task. Those after the last aren't set.
}

pub fn Sketch.earliest_start(self, task: Int) -> Int { @starts.get(task) else 0 }

fn side_of(workers: List<Int>?) -> Side {
  listed = workers else return :every_worker
  :only(listed.map(worker => WorkerId(worker)))
}

pub fn Sketch.job(self) -> Job {
  var job = Job(Rate { size: 1 })
  for worker in 0..@workers { _ = job.add_worker("w{worker}") }
  for (from, to, rate) in @rates { job.set_rate(WorkerId(from), WorkerId(to), rate) }
  for (senders, receivers) in @channels {
    _ = job.add_channel("channel", side_of(senders), side_of(receivers))
  }

  for task, row in @times {
    var times = List<(WorkerId, Int)>()
    for worker, time in row { times.push((WorkerId(worker), time else continue)) }
    _ = job.add_task("t{task}", times, @repeatable.has(task))
  }

  for (from, to, size) in @edges { job.add_edge(TaskId(from), TaskId(to), size) }
  for task, time in @starts { job.set_earliest_start(TaskId(task), time) }
  job
}

// The same job, with a sending and a receiving port on each worker.
fn Sketch.with_ports(self) -> Sketch {
  var sketch = copy self
  for worker in 0..@workers { sketch.channels.extend([([worker], none), (none, [worker])]) }
  sketch
}

// The example in Topcuoglu, Hariri and Wu's paper on HEFT (2002). It numbers its tasks from 1.
pub fn heft_paper() -> Sketch {
  Sketch {
    workers: 3,
    times: [
      [14, 16, 9],
      [13, 19, 18],
      [11, 13, 19],
      [13, 8, 17],
      [12, 13, 10],
      [13, 16, 9],
      [7, 15, 11],
      [5, 11, 14],
      [18, 12, 20],
      [21, 7, 16],
    ],
    edges: [
      (0, 1, 18),
      (0, 2, 12),
      (0, 3, 9),
      (0, 4, 11),
      (0, 5, 14),
      (1, 7, 19),
      (1, 8, 16),
      (2, 6, 23),
      (3, 7, 27),
      (3, 8, 23),
      (4, 8, 13),
      (5, 7, 15),
      (6, 9, 17),
      (7, 9, 11),
      (8, 9, 13),
    ],
  }
}

// A job with no cycle. Small ranges make ties and zeros common, edges may lead to a task that was
// added earlier, and two tasks may have several edges between them.
pub fn random_sketch(seed: Int, max_tasks: Int) -> Sketch {
  var rng = random.new(u64.wrap(seed))
  var sketch = Sketch { workers: 1 + rng.below(4), times: [] }
  task_count = 1 + rng.below(max_tasks)
  time_range = [2, 6, 30][rng.below(3)]
  size_range = [2, 12, 90][rng.below(3)]
  repeatable_thirds = rng.below(4)
  is_restricted = rng.below(2) == 0

  for task in 0..task_count {
    surely_eligible = rng.below(sketch.workers)
    var row = List<Int?>()
    for worker in 0..sketch.workers {
      is_left_out = is_restricted and worker != surely_eligible and rng.below(3) == 0
      row.push(if is_left_out { none } else { rng.below(time_range) })
    }

    sketch.times.push(row)
    if rng.below(3) < repeatable_thirds { sketch.repeatable.push(task) }
  }

  var order = List.filled_by(task_count, task => task)
  rng.shuffle(edit order)
  for later in 1..task_count {
    for _ in 0..rng.below(4) {
      sketch.edges.push((order[rng.below(later)], order[later], rng.below(size_range)))
    }
  }

  for _ in 0..rng.below(6) {
    rate = Rate { size: 1 + rng.below(5), ticks: 1 + rng.below(3) }
    sketch.rates.push((rng.below(sketch.workers), rng.below(sketch.workers), rate))
  }

  sketch
}

// The same job with channels, which may overlap or cover nothing.
pub fn random_sketch_with_channels(seed: Int, max_tasks: Int) -> Sketch {
  var sketch = random_sketch(seed, max_tasks), rng = random.new(~u64.wrap(seed))
  if rng.below(3) == 0 { return sketch.with_ports() }

  for _ in 0..=rng.below(5) {
    senders = random_side(sketch.workers, edit rng)
    sketch.channels.push((senders, random_side(sketch.workers, edit rng)))
  }

  sketch
}

fn random_side(workers: Int, edit rng: random.Rng) -> List<Int>? {
  if rng.below(3) == 0 { return none }
  List.filled_by(rng.below(4), _ => rng.below(workers))
}

// The same job, with earliest starts for some or all of its tasks if they're wanted.
pub fn Sketch.with_random_starts(self, seed: Int, are_wanted: Bool = true) -> Sketch {
  if not are_wanted { return self }

  var rng = random.new(u64.wrap(seed) ^ 0x5555_5555)
  range = [3, 15, 120][rng.below(3)]
  late_thirds = 1 + rng.below(3)
  starts = @times.map(_ => if rng.below(3) < late_thirds { rng.below(range) } else { 0 })
  Sketch { ..self, starts }
}

// A repeatable t0 feeds a task on each of 240 workers. Most of them can run it too, and some have
// rates of their own. By turns there's no channel, a network, or ports.
pub fn random_broadcast(seed: Int) -> Sketch {
  var rng = random.new(u64.wrap(seed))
  workers = 240
  range = [1, 5, 30][rng.below(3)]
  setup: List<Int?> =
    List.filled_by(workers, worker => if worker % 8 == 7 { none } else { 1 + rng.below(range) })
  var sketch = Sketch { workers, times: [setup], repeatable: [0] }
  for worker in 0..workers {
    sketch.times.push(List.filled_by(workers, other => if other == worker { 5 } else { none }))
    sketch.edges.push((0, worker + 1, if rng.below(8) == 0 { rng.below(4) } else { 100 }))
    if rng.below(3) == 0 {
      rate = Rate { size: 1 + rng.below(3), ticks: 1 + rng.below(3) }
      sketch.rates.push((rng.below(workers), worker, rate))
    }
  }

  if seed % 3 == 1 { sketch.channels.push((none, none)) }
  if seed % 3 == 2 { sketch.with_ports() } else { sketch }
}

// The channels that a transfer holds.
pub fn Sketch.held(self, size: Int, from: Int, to: Int) -> List<Int> {
  var held = List<Int>()
  for channel, (senders, receivers) in @channels {
    is_covered = (senders?.has(from) else true) and (receivers?.has(to) else true)
    if size > 0 and from != to and is_covered { held.push(channel) }
  }

  held
}

pub fn Sketch.transfer_time(self, size: Int, from: Int, to: Int) -> Int {
  Int(@long_transfer_time(size, from, to))
}

// The same, where it may not fit in an Int.
pub fn Sketch.long_transfer_time(self, size: Int, from: Int, to: Int) -> i128 {
  if from == to { return 0 }

  var rate = Rate { size: 1 }
  for (sender, receiver, set) in @rates {
    if sender == from and receiver == to { rate = set }
  }

  (i128(size) * rate.ticks + rate.size - 1) / rate.size
}
