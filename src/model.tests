// A slow, plain scheduler to compare the real one with. It moves through time a tick at a time.

import ./sketch { Sketch }

pub data Booking { task: Int, worker: Int, start: Int, finish: Int }

// The first booking that would work for a task on a worker, at `not_before` or later.
pub fn first_fit(
  sketch: Sketch,
  booked: [Booking],
  task: Int,
  worker: Int,
  not_before: Int = 0,
) -> Booking? {
  time = try sketch.times[task][worker]
  var start = not_before
  while not has_inputs(sketch, booked, task, worker, start) { start += 1 }
  while booked.any(
    other => other.worker == worker and other.start < start + time and start < other.finish
  ) {
    start += 1
  }

  Booking { task, worker, start, finish: start + time }
}

fn has_inputs(sketch: Sketch, booked: [Booking], task: Int, worker: Int, now: Int) -> Bool {
  sketch.edges.all(((from, to, size)) => {
    to != task or booked.any(source => {
      source.task == from
        and source.finish + sketch.transfer_time(size, source.worker, worker) <= now
    })
  })
}

// Books each task where it finishes first, and never repeats one.
pub fn place_once(sketch: Sketch, order: [Int]) -> List<Booking> {
  var booked = List<Booking>()
  for task in order {
    workers = List.filled_by(sketch.workers, worker => worker)
    choices = workers.filter_map(worker => first_fit(sketch, booked, task, worker))
    booked.push(choices.min_by(choice => choice.finish) else panic("each task has a worker"))
  }

  booked
}

// The soonest that a task can finish on a worker, found by trying every set of repeats. They run in
// the order given, and none finishes before its task's first run does.
pub fn soonest_with_repeats(
  sketch: Sketch,
  booked: [Booking],
  earlier: [Int],
  task: Int,
  worker: Int,
  now: Int = 0,
) -> Int? {
  next = earlier.first() else return first_fit(sketch, booked, task, worker, now)?.finish
  without = try soonest_with_repeats(sketch, booked, earlier[1..], task, worker, now)

  runs = booked.filter(booking => booking.task == next)
  if not sketch.repeatable.has(next) or runs.any(run => run.worker == worker) { return without }
  time = sketch.times[next][worker] else return without
  repeat = try first_fit(sketch, booked, next, worker, max(now, runs[0].finish - time))
  min(
    without,
    try soonest_with_repeats(sketch, booked + [repeat], earlier[1..], task, worker, repeat.finish),
  )
}
