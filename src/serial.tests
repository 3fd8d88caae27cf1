import ./audit { expect_valid, time_alone }
import ./model
import ./plans { placed }
import ./ranking
import ./sketch { Sketch, random_sketch }

fn alone(sketch: Sketch) -> Plan? {
  job = sketch.job()
  on_fastest_worker(job, ranking.order(job))
}

fn placed_alone(sketch: Sketch) -> List<(Int, Int, Int)> {
  placed(alone(sketch) else panic("a worker can do it all"))
}

test "a worker doesn't stand idle for a task of higher rank" {
  expect placed_alone(Sketch { workers: 1, times: [[10], [4]], starts: [3] })
    == [(1, 0, 0), (0, 0, 4)]
}

test "a task that depends on a late one doesn't hold up others" {
  sketch = Sketch { workers: 1, times: [[1], [9], [5]], edges: [(0, 1, 0)], starts: [5, 0, 1] }
  expect placed_alone(sketch) == [(2, 0, 1), (0, 0, 6), (1, 0, 7)]
}

test "tasks go by rank and fill idle time, if that's no slower" {
  sketch = Sketch { workers: 1, times: [[10], [3], [2]] }
  expect placed_alone(Sketch { ..sketch, starts: [0, 3] }) == placed_alone(sketch)
  expect placed_alone(Sketch { ..sketch, starts: [2, 1] }) == [(2, 0, 0), (0, 0, 2), (1, 0, 12)]
}

test "the fastest worker is the one that finishes first, and not the one with the least to do" {
  sketch = Sketch { workers: 2, times: [[1, 9], [3, 2]], starts: [0, 10] }
  expect placed_alone(sketch) == [(0, 1, 0), (1, 1, 10)]
}

// The soonest that a worker can finish the tasks that are left, found by trying every order.
fn soonest(sketch: Sketch, worker: Int, left: [Int], now: Int) -> Int? {
  if left.is_empty() { return now }

  var finishes = List<Int>()
  for task in left {
    if sketch.edges.any(((from, to, _)) => to == task and left.has(from)) { continue }
    finish = max(now, sketch.earliest_start(task)) + try sketch.times[task][worker]
    finishes.push(try soonest(sketch, worker, left.filter(other => other != task), finish))
  }

  finishes.min()
}

test "no order on any worker finishes sooner" {
  for seed in 0..1000 {
    sketch = random_sketch(seed, 6).with_random_starts(seed)
    tasks = List.filled_by(sketch.times.size, task => task)
    var finishes = List<Int>()
    for worker in 0..sketch.workers {
      finish = soonest(sketch, worker, tasks, 0)
      expect time_alone(sketch, worker).map(time => Int(time)) == finish
      finishes.push(finish else continue)
    }

    plan = alone(sketch)
    expect (seed, plan.map(found => Int(found.finish))) == (seed, finishes.min())
    expect_valid(sketch, plan else continue)
  }
}

test "it agrees with the plain scheduler, unless it finishes sooner" {
  var sooner = 0
  for seed in 0..1000 {
    // Each task takes some time, since a single worker needn't move up one that takes none.
    drawn = random_sketch(seed, 8).with_random_starts(seed)
    sketch = Sketch {
      ..drawn,
      workers: 1,
      rates: [],
      times: drawn.times.map(row => [1 + (row[0] else 0)]),
    }

    booked = model.place_once(sketch, ranking.order(sketch.job()).map(task => Int(task)))
    if (try alone(sketch)).finish < try booked.map(booking => booking.finish).max() {
      sooner += 1
    } else {
      expected = booked.map(booking => (booking.task, booking.worker, booking.start))
      expect (seed, placed_alone(sketch).sorted()) == (seed, expected.sorted())
    }
  }

  expect 50 < sooner < 500
}
