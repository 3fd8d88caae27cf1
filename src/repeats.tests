import ./model { Booking }
import ./plans { booking_of }
import ./ranking
import ./sketch { Sketch, random_sketch }

fn target_of(sketch: Sketch, task: Int, worker: Int) -> Target {
  Target { task: TaskId(task), worker: WorkerId(worker), not_before: sketch.earliest_start(task) }
}

// Books all but the last task on worker 0, and looks for the last one's best finish on worker 1.
fn last_on_other_worker(sketch: Sketch) -> (List<Int>, Int) {
  job = sketch.job()
  last = job.tasks.size - 1
  var board = Board(job)
  for task in 0..last {
    board.book(job, board.earliest_slot(job, TaskId(task), WorkerId(0)) else panic("it's eligible"))
  }

  finder = Finder { positions: List.filled_by(job.tasks.size, task => task) }
  shortcut = finder.soonest(job, board, target_of(sketch, last, 1), Int.max_value())
    else panic("it's eligible")
  (shortcut.repeats.map(task => Int(task)), shortcut.finish)
}

test "a task isn't repeated if sending its result is as fast" {
  sketch = Sketch { workers: 2, times: [[2, 7], [1, 1]], repeatable: [0] }
  expect last_on_other_worker(Sketch { ..sketch, edges: [(0, 1, 5)] }) == ([], 8)
  expect last_on_other_worker(Sketch { ..sketch, edges: [(0, 1, 6)] }) == ([0], 8)
}

test "a task isn't repeated unless it's marked, and the worker is eligible" {
  sketch = Sketch { workers: 2, times: [[2, 2], [1, 1]], edges: [(0, 1, 50)] }
  expect last_on_other_worker(sketch) == ([], 53)
  expect last_on_other_worker(Sketch { ..sketch, times: [[2, none], [1, 1]], repeatable: [0] })
    == ([], 53)
}

test "a repeat's earliest start counts when it's weighed against a transfer" {
  // t0 runs from 5 to 6, and a repeat would end at 8.
  sketch = Sketch { workers: 2, times: [[1, 3], [1, 1]], repeatable: [0], starts: [5] }
  expect last_on_other_worker(Sketch { ..sketch, edges: [(0, 1, 2)] }) == ([], 9)
  expect last_on_other_worker(Sketch { ..sketch, edges: [(0, 1, 3)] }) == ([0], 9)
}

test "an input isn't repeated if it can be sent by the time that its task may start" {
  sketch = Sketch { workers: 2, times: [[2, 2], [1, 1]], edges: [(0, 1, 50)], repeatable: [0] }
  expect last_on_other_worker(Sketch { ..sketch, starts: [0, 52] }) == ([], 53)
  expect last_on_other_worker(Sketch { ..sketch, starts: [0, 51] }) == ([0], 52)
}

test "two inputs that are equally late are both repeated" {
  edges: List<(Int, Int, Int)> = [(0, 2, 52), (1, 2, 50)]
  sketch = Sketch { workers: 2, times: [[2, 2], [2, 2], [1, 1]], edges, repeatable: [0, 1] }
  expect last_on_other_worker(sketch) == ([0, 1], 5)
}

test "a pipeline is repeated back to its cheap edge" {
  sketch = Sketch {
    workers: 2,
    times: [[2, 9], [2, 2], [2, 2], [1, 1]],
    edges: [(0, 1, 1), (1, 2, 50), (2, 3, 50)],
    repeatable: [0, 1, 2],
  }

  expect last_on_other_worker(sketch) == ([1, 2], 8)
}

test "no set of repeats does better, and booking the best one keeps its promise" {
  // With no inputs counted as few, these small jobs have gathers.
  (has_starts, few) = (each(false, true), each(0, 32))
  var repeat_count = 0
  for seed in 0..600 {
    sketch = random_sketch(seed, 8).with_random_starts(seed, has_starts)
    job = sketch.job()
    order = ranking.order(job).map(task => Int(task))
    positions = List.filled_by(order.size, task => order.find(task) else panic("it's in the order"))
    var finder = Finder { positions, gathers: Gathers(few) }
    var board = Board(job), booked = List<Booking>()
    for position, task in order {
      var shortcuts = List<Shortcut>()
      for worker in 0..sketch.workers {
        found = finder.soonest(job, board, target_of(sketch, task, worker), 10_000)
        expected = model.soonest_with_repeats(sketch, booked, order[..position], task, worker)
        expect (seed, found.map(shortcut => Int(shortcut.finish))) == (seed, expected)
        shortcuts.push(found else continue)
      }

      // Any worker will do, and poor choices leave more gaps and more to repeat.
      chosen = shortcuts[(seed + position) % shortcuts.size]
      repeat_count += chosen.repeats.size
      for next in chosen.repeats + [TaskId(task)] {
        slot = try board.earliest_slot(job, next, chosen.worker)
        expect slot.finish <= chosen.finish
        board.book(job, slot)
        booked.push(booking_of(slot))
      }

      finder.gathers.add(job, board, TaskId(task))
    }
  }

  expect repeat_count > 200
}
