import ./audit { expect_valid }
import ./model
import ./plans { booking_of, bookings }
import ./ranking
import ./sketch { Sketch, heft_paper, random_broadcast, random_sketch, random_sketch_with_channels }

fn searched(sketch: Sketch) -> Plan {
  job = sketch.job()
  without_repeats(job, ranking.order(job)) else panic("the times are small")
}

test "the timetable is the one in the HEFT paper" {
  plan = searched(heft_paper())
  expect plan.finish == 80
  expect bookings(plan).map(booking => (booking.worker, booking.start))
    == [(2, 0), (0, 27), (2, 9), (1, 18), (2, 28), (1, 26), (2, 38), (0, 57), (1, 56), (1, 73)]
}

test "a task that's placed later fills a gap, if it fits" {
  // Worker 1 waits until time 6 for t0's data.
  (time, start) = each((6, 0), (7, 26))
  sketch = Sketch { workers: 2, times: [[2, none], [none, 20], [none, time]], edges: [(0, 1, 4)] }
  expect bookings(searched(sketch))[2].start == start
}

test "it agrees with the plain scheduler" {
  has_starts = each(false, true)
  for seed in 0..500 {
    sketch = random_sketch(seed, 12).with_random_starts(seed, has_starts)
    order = ranking.order(sketch.job()).map(task => Int(task))
    expected = model.place_once(sketch, order).sorted_by(booking => booking.task)
    expect (seed, bookings(searched(sketch))) == (seed, expected)
  }
}

test "it agrees with the plain scheduler, when transfers queue" {
  has_starts = each(false, true)
  for seed in 0..1000 {
    sketch = random_sketch_with_channels(seed, 12).with_random_starts(seed, has_starts)
    order = ranking.order(sketch.job()).map(task => Int(task))
    (booked, held) = model.place_once_with_queues(sketch, order)
    plan = searched(sketch)
    expect (seed, bookings(plan)) == (seed, booked.sorted_by(booking => booking.task))
    expect plan.transfers.map(transfer => (Int(transfer.start), Int(transfer.finish))).sorted()
      == held.map(hold => (hold.start, hold.finish)).sorted()
  }
}

test "a plan with repeats is valid, even where a simpler one would be chosen" {
  has_starts = each(false, true)
  for seed in 0..1000 {
    sketch = random_sketch(seed, 25).with_random_starts(seed, has_starts)
    job = sketch.job()
    expect_valid(sketch, try with_repeats(job, ranking.order(job)))
  }
}

test "a plan with repeats is valid when transfers queue, even where a simpler one would be chosen" {
  // Fewer repeats pay if tasks have to wait anyway, so it takes more jobs to see as many.
  (has_starts, jobs) = each((false, 2000), (true, 3000))
  var repeat_count = 0
  for seed in 0..jobs {
    sketch = random_sketch_with_channels(seed, 25).with_random_starts(seed, has_starts)
    job = sketch.job()
    plan = try with_repeats(job, ranking.order(job))
    expect_valid(sketch, plan)
    repeat_count += plan.runs.size - job.tasks.size
  }

  expect repeat_count > 1000
}

test "a plan is valid, and each input comes by the quickest way, when a task has very many runs" {
  sketch = random_broadcast(each(0..9))
  job = sketch.job()
  plan = try with_repeats(job, ranking.order(job))
  expect_valid(sketch, plan)
  expect plan.runs.size > job.tasks.size + 128 and plan.transfers.size >= 30
}

// This needs one more pass of the pruning after the runs have stopped moving, which few drawn jobs
// do.
test "a transfer takes a quicker source, when moving others up makes room for that" {
  sketch = Sketch {
    workers: 3,
    times: [
      [19, 21, 16],
      [none, 8, 2],
      [20, 29, 15],
      [21, 12, none],
      [9, 19, 9],
      [11, 4, 5],
      [7, none, 24],
    ],
    edges: [
      (6, 0, 1),
      (6, 0, 1),
      (6, 1, 5),
      (1, 3, 1),
      (0, 3, 11),
      (1, 3, 2),
      (1, 4, 3),
      (5, 4, 4),
      (1, 4, 6),
      (3, 2, 10),
    ],
    repeatable: [0, 1, 2, 3, 4, 5, 6],
    channels: [([1, 0, 2], none), (none, [2, 0, 0]), ([], none), ([1], none), (none, [1, 1, 2])],
  }

  job = sketch.job()
  plan = try with_repeats(job, ranking.order(job))
  expect_valid(sketch, plan)

  // t3's first input comes from t1's repeat on worker 2. From worker 1 it would arrive at 21.
  transfer =
    try plan.transfers.first_where(transfer => plan.runs[transfer.to_run].task == TaskId(3))
  expect (plan.runs[transfer.from_run].worker, transfer.finish) == (WorkerId(2), 20)
}

test "channels that cover no link in use change nothing in either search" {
  has_starts = each(false, true)
  for seed in 0..1000 {
    plain = random_sketch(seed, 25).with_random_starts(seed, has_starts)
    sketch = Sketch { ..plain, workers: plain.workers + 1 }
    job = sketch.job()
    order = ranking.order(job)
    idle = Sketch { ..sketch, channels: [([], none), (none, [plain.workers]), ([0], [0])] }.job()
    expect without_repeats(idle, order) == without_repeats(job, order)
    expect with_repeats(idle, order) == with_repeats(job, order)
  }
}

test "they change nothing either where tasks have very many inputs" {
  for seed in 0..100 {
    var sketch = random_sketch(seed, 80)
    sketch.edges =
      sketch.edges.flat_map(edge => List.filled(if edge.1 % 4 == 0 { 33 } else { 1 }, edge))
    job = sketch.job()
    order = ranking.order(job)
    idle = Sketch { ..sketch, channels: [([], none)] }.job()
    expect with_repeats(idle, order) == with_repeats(job, order)
  }
}

test "with nothing to repeat, the two searches agree when transfers queue" (seed: Int) {
  job = Sketch { ..random_sketch_with_channels(seed, 25), repeatable: [] }.job()
  order = ranking.order(job)
  expect with_repeats(job, order) == without_repeats(job, order)
}

test "with nothing to repeat, the two searches agree" (seed: Int) {
  job = Sketch { ..random_sketch(seed, 25), repeatable: [] }.job()
  order = ranking.order(job)
  expect with_repeats(job, order) == without_repeats(job, order)
}

test "the shortcut is the soonest on any worker, and a tie goes to the first" {
  has_starts = each(false, true)
  for seed in 0..400 {
    sketch = random_sketch(seed, 8).with_random_starts(seed, has_starts)
    job = sketch.job()
    order = ranking.order(job)
    var search = Search(job, order)
    for position, task in order {
      earlier = order[..position].map(other => Int(other))
      booked = search.ledger.board.slots.map(booking_of)

      var choices = List<(Int, Int)>()
      for worker in 0..sketch.workers {
        finish =
          model.soonest_with_repeats(sketch, booked, earlier, Int(task), worker) else continue
        choices.push((finish, worker))
      }

      shortcut = try search.best_shortcut(job, task, Int.max_value())
      expect (seed, (Int(shortcut.finish), Int(shortcut.worker))) == (seed, try choices.min())
      book_shortcut(job, edit search.ledger, shortcut, task)
    }
  }
}

test "a task follows a repeat only if it then finishes sooner" {
  // t1 would finish at 4 on worker 0, after t0 is repeated there.
  (time, worker) = each((2, 1), (3, 0))
  sketch = Sketch { workers: 2, times: [[3, 2], [1, time]], edges: [(0, 1, 100)], repeatable: [0] }
  job = sketch.job()
  plan = try with_repeats(job, ranking.order(job))
  expect bookings(plan).map(booking => booking.worker) == [worker, worker]
}

fn tasks_of(trial: Trial) -> List<TaskId> { trial.slots.map(slot => slot.task) }

test "a late task does as well as with the repeats that it would get if it weren't late" {
  var gains = 0
  for seed in 0..3000 {
    sketch = random_sketch_with_channels(seed, 25).with_random_starts(seed)
    job = sketch.job()
    order = ranking.order(job)
    var search = Search(job, order)
    for task in order {
      var prompt = copy job
      prompt.set_earliest_start(task, 0)
      usual = try search.best_trial_with_repeats(prompt, task)
      held_back = try trials.of(job, edit search.ledger, tasks_of(usual), usual.slots[0].worker)
      sent = try best_trial(job, edit search.ledger, task)

      chosen = try search.best_trial_with_repeats(job, task)
      expect (seed, chosen.finish() <= held_back.finish()) == (seed, true)
      expect (seed, chosen.slots.size > 1) == (seed, chosen.finish() < sent.finish())
      if held_back.finish() > usual.finish() and held_back.finish() < sent.finish() { gains += 1 }
      search.ledger.book_trial(job, chosen)
    }
  }

  expect gains > 50
}
