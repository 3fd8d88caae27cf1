import ./audit { expect_valid }
import ./model { Booking }
import ./ranking
import ./sketch { Sketch, heft_paper, random_sketch }

fn bookings(plan: Plan) -> List<Booking> {
  all = plan.runs.map(run => Booking {
    task: Int(run.task),
    worker: Int(run.worker),
    start: run.start,
    finish: run.finish,
  })

  all.sorted_by(booking => booking.task)
}

fn search(sketch: Sketch) -> Plan {
  job = sketch.job()
  without_repeats(job, ranking.order(job)) else panic("the times are small")
}

test "the timetable is the one in the HEFT paper" {
  plan = search(heft_paper())
  expect plan.finish == 80
  expect bookings(plan).map(booking => (booking.worker, booking.start))
    == [(2, 0), (0, 27), (2, 9), (1, 18), (2, 28), (1, 26), (2, 38), (0, 57), (1, 56), (1, 73)]
}

test "a task that's placed later fills a gap, if it fits" {
  // Worker 1 waits until time 6 for t0's data.
  (time, start) = each((6, 0), (7, 26))
  sketch = Sketch { workers: 2, times: [[2, none], [none, 20], [none, time]], edges: [(0, 1, 4)] }
  expect bookings(search(sketch))[2].start == start
}

test "it agrees with the plain scheduler" {
  for seed in 0..500 {
    sketch = random_sketch(seed, 12)
    order = ranking.order(sketch.job()).map(task => Int(task))
    expected = model.place_once(sketch, order).sorted_by(booking => booking.task)
    expect (seed, bookings(search(sketch))) == (seed, expected)
  }
}

test "a plan with repeats is valid, even where a simpler one would be chosen" {
  for seed in 0..1000 {
    sketch = random_sketch(seed, 25)
    job = sketch.job()
    expect_valid(sketch, try with_repeats(job, ranking.order(job)))
  }
}

test "with nothing to repeat, the two searches agree" (seed: Int) {
  job = Sketch { ..random_sketch(seed, 25), repeatable: [] }.job()
  order = ranking.order(job)
  expect with_repeats(job, order) == without_repeats(job, order)
}
