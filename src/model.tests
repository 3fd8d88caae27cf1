// A slow, plain scheduler to compare the real one with. It moves through time a tick at a time.

import ./sketch { Sketch }

pub data Booking { task: Int, worker: Int, start: Int, finish: Int }

// The first booking that would work for a task on a worker, at `not_before` or later.
pub fn first_fit(
  sketch: Sketch,
  booked: [Booking],
  task: Int,
  worker: Int,
  not_before: Int = 0,
) -> Booking? {
  time = try sketch.times[task][worker]
  var start = max(not_before, sketch.earliest_start(task))
  while not has_inputs(sketch, booked, task, worker, start) { start += 1 }
  while booked.any(
    other => other.worker == worker and other.start < start + time and start < other.finish
  ) {
    start += 1
  }

  Booking { task, worker, start, finish: start + time }
}

fn has_inputs(sketch: Sketch, booked: [Booking], task: Int, worker: Int, now: Int) -> Bool {
  sketch.edges.all(((from, to, size)) => {
    to != task or booked.any(source => {
      source.task == from
        and source.finish + sketch.transfer_time(size, source.worker, worker) <= now
    })
  })
}

// Books each task where it finishes first, and never repeats one.
pub fn place_once(sketch: Sketch, order: [Int]) -> List<Booking> {
  var booked = List<Booking>()
  for task in order {
    workers = List.filled_by(sketch.workers, worker => worker)
    choices = workers.filter_map(worker => first_fit(sketch, booked, task, worker))
    booked.push(choices.min_by(choice => choice.finish) else panic("each task has a worker"))
  }

  booked
}

// A transfer that holds these channels.
pub data Hold { channels: List<Int>, start: Int, finish: Int }

// The first time that an input could be sent to a worker, around the transfers that are booked.
fn first_hold(sketch: Sketch, held: [Hold], source: Booking, size: Int, worker: Int) -> Hold {
  channels = sketch.held(size, source.worker, worker)
  time = sketch.transfer_time(size, source.worker, worker)
  rivals = held.filter(other => other.channels.any(channel => channels.has(channel)))
  var start = source.finish
  while rivals.any(other => other.start < start + time and start < other.finish) { start += 1 }
  Hold { channels, start, finish: start + time }
}

// The same as place_once, but each task's inputs queue for their channels.
pub fn place_once_with_queues(sketch: Sketch, order: [Int]) -> (List<Booking>, List<Hold>) {
  var booked = List<Booking>(), held = List<Hold>()
  for task in order {
    var inputs = List<(Booking, Int)>()
    for (from, _, size) in sketch.edges.filter(((_, to, _)) => to == task) {
      inputs.push((booked.first_where(run => run.task == from) else panic("it's in order"), size))
    }

    var choices = List<(Booking, List<Hold>)>()
    for worker in 0..sketch.workers {
      var tried = copy held, ready = 0
      for (source, size) in inputs.sorted_by(((source, _)) => source.finish) {
        hold = first_hold(sketch, tried, source, size, worker)
        ready = max(ready, hold.finish)
        if source.worker != worker { tried.push(hold) }
      }

      choices.push((first_fit(sketch, booked, task, worker, ready) else continue, tried))
    }

    best = choices.min_by(((choice, _)) => choice.finish) else panic("each task has a worker")
    booked.push(best.0)
    held = best.1
  }

  (booked, held)
}

// The soonest that a task can finish on a worker, found by trying every set of repeats. They run in
// the order given, and none finishes before its task's first run does.
pub fn soonest_with_repeats(
  sketch: Sketch,
  booked: [Booking],
  earlier: [Int],
  task: Int,
  worker: Int,
  now: Int = 0,
) -> Int? {
  next = earlier.first() else return first_fit(sketch, booked, task, worker, now)?.finish
  without = try soonest_with_repeats(sketch, booked, earlier[1..], task, worker, now)

  runs = booked.filter(booking => booking.task == next)
  if not sketch.repeatable.has(next) or runs.any(run => run.worker == worker) { return without }
  time = sketch.times[next][worker] else return without
  repeat = try first_fit(sketch, booked, next, worker, max(now, runs[0].finish - time))
  min(
    without,
    try soonest_with_repeats(sketch, booked + [repeat], earlier[1..], task, worker, repeat.finish),
  )
}
