import graph
import ./job { Rate }
import ./sketch { Sketch, heft_paper, random_sketch }

fn ranks_of(sketch: Sketch) -> List<Text> {
  job = sketch.job()
  work_remaining(job, dependency_order(job)).map(rank => rank.to_fixed(1))
}

fn order_of(sketch: Sketch) -> List<Int> { order(sketch.job()).map(task => Int(task)) }

test "the ranks are those in the HEFT paper" {
  expect ranks_of(heft_paper()).join(" ") == "108.0 77.0 80.0 80.0 69.0 63.3 42.7 35.7 44.3 14.7"
}

test "a rank averages over the eligible workers, and over both directions of a link" {
  sketch = Sketch {
    workers: 2,
    times: [[2, 4], [none, 7]],
    edges: [(0, 1, 10)],
    rates: [(1, 0, Rate { size: 2, ticks: 4 })],
  }

  expect ranks_of(sketch) == ["25.0", "7.0"]
}

test "the mean rate is that of every link in turn, whichever have the default" {
  for seed in 0..300 {
    sketch = random_sketch(seed, 1)
    if sketch.workers < 2 { continue }

    // With sizes that are powers of two, no sum is rounded.
    var job = Job(Rate { size: 4, ticks: 3 })
    workers = List.filled_by(sketch.workers, _ => job.add_worker("node"))
    for (from, to, rate) in sketch.rates {
      job.set_rate(workers[from], workers[to], Rate { ..rate, size: 1 << rate.size })
    }

    var total = 0.0
    for from in workers {
      for to in workers.filter(to => to != from) {
        total += F64(job.rate(from, to).ticks) / F64(job.rate(from, to).size)
      }
    }

    expect mean_ticks_per_unit(job) == total / F64(workers.size * (workers.size - 1))
  }
}

test "with one worker, data adds nothing to a rank" {
  expect ranks_of(Sketch { workers: 1, times: [[2], [3]], edges: [(0, 1, 10)] }) == ["5.0", "3.0"]
}

test "a short task with much work after it goes before a long one with none" {
  sketch = Sketch { workers: 1, times: [[5], [4], [2], [5]], edges: [(2, 1, 0)] }
  expect order_of(sketch) == [2, 0, 3, 1]
}

test "a task that takes no time still goes before the one that it feeds" {
  sketch = Sketch { workers: 1, times: [[0], [0], [0]], edges: [(2, 1, 0), (1, 0, 0)] }
  expect order_of(sketch) == [2, 1, 0]
}

test "every task comes once, after its inputs" (seed: Int) {
  sketch = random_sketch(seed, 20)
  tasks = order_of(sketch)
  expect tasks.sorted() == List.filled_by(sketch.times.size, task => task)
  for (from, to, _) in sketch.edges { expect try tasks.find(from) < try tasks.find(to) }
}

test "a cycle is reported in the direction that its data flows" {
  edges: List<(Int, Int, Int)> = [(0, 1, 1), (1, 2, 1), (2, 3, 1), (3, 1, 1)]
  ring = Sketch { workers: 1, times: [[1], [1], [1], [1]], edges }
  expect order(ring.job()) fails Cycle { tasks } and tasks.map(task => Int(task)) == [2, 3, 1]

  own_input = Sketch { workers: 1, times: [[1]], edges: [(0, 0, 1)] }
  expect order(own_input.job()) fails Cycle { tasks } and tasks == [TaskId(0)]
}

type Node = Int where 0 <= it <= 5

fn is_ring(sketch: Sketch, tasks: [TaskId]) -> Bool {
  for at, task in tasks {
    if not sketch.edges.has((Int(task), Int(tasks[(at + 1) % tasks.size]), 1)) { return false }
  }

  tasks.size > 0 and Set.of(tasks).size == tasks.size
}

test "the search agrees with the package graph, on any edges" (links: List<(Node, Node)>) {
  sketch = Sketch {
    workers: 1,
    times: [[1], [1], [1], [1], [1], [1]],
    edges: links.map(((from, to)) => (Int(from), Int(to), 1)),
  }

  needs = try graph.Graph.from_edges(6, sketch.edges.map(((from, to, _)) => (to, from)))
  expected = needs.reverse_toposort() catch _ {
    // If there are several cycles, the two may report different ones.
    expect dependency_order(sketch.job()) fails Cycle { tasks } and is_ring(sketch, tasks)
    return
  }

  expect dependency_order(sketch.job()) == expected.map(node => TaskId(node))
}
