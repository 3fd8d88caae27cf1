import ./job { Ticks }
import ./ranking
import ./sketch { Sketch }

fn slot(task: Int, worker: Int, start: Ticks, finish: Ticks) -> Slot {
  Slot { task: TaskId(task), worker: WorkerId(worker), start, finish }
}

// It brings ten units from worker 0, as a task's first input.
fn crossing(task: Int, worker: Int, start: Ticks) -> Crossing {
  need = Need { task: TaskId(task), worker: WorkerId(worker), input: 0 }
  Crossing { need, from: WorkerId(0), size: 10, start, finish: start + 10 }
}

fn pruned(sketch: Sketch, slots: [Slot], crossings: [Crossing]) -> (Int, List<Int>) {
  job = sketch.job()
  plan = without_unused_runs(job, ranking.order(job), slots, crossings)
  (plan.finish, plan.transfers.map(transfer => Int(transfer.start)))
}

test "a dropped run's transfer goes with it, and the one behind it moves up" {
  sketch = Sketch {
    workers: 3,
    times: [[1, none, none], [none, 1, 2], [none, none, 1]],
    edges: [(0, 1, 10), (1, 2, 1000)],
    repeatable: [1],
    channels: [([0], none)],
  }

  slots = [slot(0, 0, 0, 1), slot(1, 1, 11, 12), slot(1, 2, 21, 23), slot(2, 2, 23, 24)]
  expect pruned(sketch, slots, [crossing(1, 1, 1), crossing(1, 2, 11)]) == (14, [1])
}

test "a transfer is dropped if its data was later made on the worker in time" {
  sketch = Sketch {
    workers: 2,
    times: [[1, 3], [1, none], [none, 1], [none, 1]],
    edges: [(0, 2, 10), (1, 3, 10)],
    repeatable: [0],
    channels: [(none, none)],
  }

  slots = [slot(0, 0, 0, 1), slot(1, 0, 1, 2), slot(2, 1, 11, 12), slot(3, 1, 21, 22)]
  crossings = [crossing(2, 1, 1), crossing(3, 1, 11)]
  expect pruned(sketch, slots, crossings) == (22, [1, 11])
  expect pruned(sketch, slots[..1] + [slot(0, 1, 0, 3)] + slots[1..], crossings) == (12, [1])
}
