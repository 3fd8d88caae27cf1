import ./sketch { Sketch }

// Books each task on its worker, and then tries some more on worker 1.
fn tried(sketch: Sketch, earlier: [(Int, Int)], tasks: [Int]) -> (List<Int>, List<Int>) {
  job = sketch.job()
  var ledger = Ledger(job)
  for (task, worker) in earlier {
    trial = of(job, edit ledger, [TaskId(task)], WorkerId(worker)) else panic("it fits")
    ledger.book_trial(job, trial)
  }

  trial = of(job, edit ledger, tasks.map(task => TaskId(task)), WorkerId(1)) else panic("it fits")
  (trial.slots.map(slot => Int(slot.start)), trial.crossings.map(crossing => Int(crossing.finish)))
}

test "the inputs of a repeat and of its task queue behind each other" {
  sketch = Sketch {
    workers: 2,
    times: [[1, none], [1, 2], [none, 1]],
    edges: [(0, 1, 10), (1, 2, 100), (0, 2, 10)],
    repeatable: [1],
    channels: [(none, none)],
  }

  expect tried(sketch, [(0, 0), (1, 0)], [1, 2]) == ([11, 21], [11, 21])
}

test "an input comes from the source that gets it there first, queue included" {
  // Worker 0 has t0's result at 1, but its port is busy until 21. Worker 2 has it at this time.
  (time, arrival) = each((20, 25), (22, 26))
  sketch = Sketch {
    workers: 3,
    times: [[1, none, time], [none, none, 1], [none, 1, none], [0, none, none]],
    edges: [(3, 1, 21), (0, 2, 5)],
    repeatable: [0],
    channels: [([0], none), ([2], none)],
  }

  expect tried(sketch, [(3, 0), (0, 0), (0, 2), (1, 2)], [2]) == ([arrival], [arrival])
}

test "an input isn't sent if the task would start after a copy on its worker anyway" {
  // Sending t0's result would get it there at 11, and put off t1's from 12 until 21.
  sketch = Sketch {
    workers: 2,
    times: [[1, 15], [1, none], [none, 1]],
    edges: [(0, 2, 10), (1, 2, 10)],
    repeatable: [0],
    channels: [(none, none)],
  }

  expect tried(sketch, [(0, 0), (1, 0), (0, 1)], [2]) == ([15], [12])
}
