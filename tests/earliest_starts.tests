// Small jobs with earliest starts, as a caller would write them. Every link moves one unit a tick.

import placement { Job, Rate, TaskId, Wait, schedule }
import ./helpers { a, b, c, chain, d, job_on, runs, transfers }

const most = Int.max_value()

// In order of start.
fn waits(job: Job) -> List<Wait> { schedule(job).runs.map(run => run.waited_for) }

// The job, with p and x.
fn one_transfer() -> (Job, TaskId, TaskId) {
  var job = job_on(["A", "B"])
  p = job.add_task("p", [(a, 3)])
  x = job.add_task("x", [(b, 2)])
  job.add_edge(p, x, 4)
  (job, p, x)
}

test "a task waits for its earliest start, and names that unless its input arrives then" {
  (unset, _, x) = one_transfer()
  var job = copy unset
  job.set_earliest_start(x, 10)
  expect runs(job) == "p A 0-3, x B 10-12" and transfers(job) == ["p>x 3-7 for data"]
  expect waits(job) == [:nothing, :earliest_start]
  expect schedule(job).finish == 12 and chain(job) == "x"

  job.set_earliest_start(x, 7)
  expect runs(job) == "p A 0-3, x B 7-9" and chain(job) == "p, x"
  expect waits(job) == [:nothing, :transfer(schedule(job).transfers[0])]

  job.set_earliest_start(x, 10)
  job.set_earliest_start(x, 0)
  expect schedule(job) == schedule(unset) and schedule(job).finish == 9
}

test "the delay is passed on" {
  (unset, p, _) = one_transfer()
  var job = unset
  job.set_earliest_start(p, 5)
  expect runs(job) == "p A 5-8, x B 12-14" and transfers(job) == ["p>x 8-12 for data"]
  expect waits(job)[0] == :earliest_start and chain(job) == "p, x"
}

test "other tasks fill the idle time, and a run names its worker if that comes free just then" {
  (time, wait, expected_chain) = each((1, Wait.earliest_start, "p"), (2, Wait.worker(2), "q, r, p"))
  var job = job_on(["A", "B"])
  job.set_earliest_start(job.add_task("p", [(a, 10)]), 6)
  _ = job.add_task("q", [(a, 4)])
  _ = job.add_task("r", [(a, time)])
  _ = job.add_task("z", [(b, 3)])

  expect runs(job) == "z B 0-3, q A 0-4, r A 4-{4 + time}, p A 6-16"
  expect schedule(job).finish == 16 and waits(job)[3] == wait and chain(job) == expected_chain
}

test "an earliest start moves a task to another worker" {
  var job = job_on(["A", "B"])
  _ = job.add_task("p", [(a, 8)])
  t = job.add_task("t", [(a, 2), (b, 5)])
  _ = job.add_task("z", [(b, 1)])
  expect runs(job) == "t B 0-5, p A 0-8, z B 5-6" and schedule(job).finish == 8

  job.set_earliest_start(t, 6)
  expect runs(job) == "z B 0-1, p A 0-8, t A 8-10"
  expect schedule(job).finish == 10 and chain(job) == "p, t"
}

fn late_source(to_y: Int, has_channel: Bool) -> Job {
  var job = job_on(["A", "B"])
  s = job.add_task("s", [(a, 1), (b, 3)], is_repeatable: true)
  job.add_edge(s, job.add_task("x", [(a, 2)]), 10)
  job.add_edge(s, job.add_task("y", [(b, 3)]), to_y)
  job.set_earliest_start(s, 5)
  if has_channel { _ = job.add_channel("cable", :only([a]), :only([b])) }
  job
}

test "a repeat waits too, and that can make a transfer the quicker way" {
  has_channel = each(false, true)
  repeated = late_source(10, has_channel)
  expect runs(repeated) == "s A 5-6, s B 5-8, x A 6-8, y B 8-11" and transfers(repeated).is_empty()
  expect waits(repeated)[..2] == [:earliest_start, :earliest_start]
  expect schedule(repeated).finish == 11

  sent = late_source(1, has_channel)
  expect runs(sent) == "s A 5-6, x A 6-8, y B 7-10" and transfers(sent) == ["s>y 6-7 for data"]
  expect schedule(sent).finish == 10
}

// Ten results queue for the channel, unless they're made again on B.
fn ten_inputs(start: Int) -> Job {
  var job = job_on(["A", "B"])
  parts = List.filled_by(10, _ => job.add_task("p", [(a, 1), (b, 11)], is_repeatable: true))
  x = job.add_task("x", [(b, 1)])
  for part in parts { job.add_edge(part, x, 100) }
  _ = job.add_task("z", [(a, 1)])
  _ = job.add_channel("cable", :only([a]), :only([b]))
  job.set_earliest_start(x, start)
  job
}

test "an earliest start doesn't cost a task the repeats that it needs" {
  expect runs(ten_inputs(0)).ends_with("x B 101-102")

  start = each(110, 500, 1000)
  job = ten_inputs(start)
  expect runs(job).ends_with("x B {start}-{start + 1}") and schedule(job).finish == start + 1
  expect waits(job).last() == :earliest_start
}

test "nothing is repeated for a task that starts too late to gain by it" {
  plan = schedule(ten_inputs(1001))
  expect (plan.finish, plan.runs.size, plan.transfers.size) == (1002, 12, 10)
}

test "a late task's inputs aren't held back" {
  var job = job_on(["A", "B"])
  s = job.add_task("s", [(a, 2)])
  x = job.add_task("x", [(b, 3)])
  job.add_edge(s, x, 10)
  job.add_edge(s, job.add_task("y", [(b, 1)]), 10)
  job.set_earliest_start(x, 30)
  _ = job.add_channel("cable", :only([a]), :only([b]))

  expect transfers(job) == ["s>x 2-12 for data", "s>y 12-22 for cable, held by s>x"]
  expect runs(job) == "s A 0-2, y B 22-23, x B 30-33"
  expect schedule(job).finish == 33 and chain(job) == "x"
}

test "a late task may end at the largest Int, and no later" {
  // With z, no worker can do it all.
  (has_z, has_channel) = (each(true, false), each(false, true))
  var job = job_on(["A", "B"])
  p = job.add_task("p", [(a, 2)])
  if has_z { _ = job.add_task("z", [(b, 1)]) }
  if has_channel { _ = job.add_channel("network", :every_worker, :every_worker) }

  job.set_earliest_start(p, most - 2)
  expect schedule(job).finish == most
  job.set_earliest_start(p, most - 1)
  expect schedule(job) fails :too_long
}

test "a task that takes no time still waits for its earliest start" {
  start = each(20, most)
  var job = job_on(["A", "B"])
  job.set_earliest_start(job.add_task("p", [(a, 0)]), start)
  _ = job.add_task("z", [(b, 1)])
  expect runs(job) == "z B 0-1, p A {start}-{start}" and schedule(job).finish == start
}

test "one worker does it all if rank order would leave it idle" {
  // By rank, p would go first, and leave q to finish at 17 on A or 15 on B.
  var job = job_on(["A", "B"])
  job.set_earliest_start(job.add_task("p", [(a, 10)]), 3)
  _ = job.add_task("q", [(a, 4), (b, 15)])
  expect runs(job) == "q A 0-4, p A 4-14" and chain(job) == "q, p"
}

test "a late task doesn't put the rest on one worker" {
  var job = job_on(["A", "B", "C", "D"])
  for _ in 0..8 { _ = job.add_task("t", [(a, 100), (b, 10), (c, 10), (d, 10)]) }
  job.set_earliest_start(job.add_task("late", [(a, 1), (b, 1), (c, 1), (d, 1)]), 2000)

  expect runs(job)
    == "t B 0-10, t C 0-10, t D 0-10, t B 10-20, t C 10-20, t D 10-20, t B 20-30, t C 20-30, "
      + "late A 2000-2001"
  expect schedule(job).finish == 2001
}

test "one worker loses a tie only if an earliest start is above 0, and still wins if it's sooner" {
  (start, size, expected) =
    each((0, 1, "p A 0-3, x A 3-4"), (1, 1, "p B 1-3, x A 4-5"), (1, 5, "p A 1-4, x A 4-5"))

  var job = job_on(["A", "B"])
  p = job.add_task("p", [(a, 3), (b, 2)])
  job.add_edge(p, job.add_task("x", [(a, 1)]), size)
  if size == 1 { expect runs(job) == "p A 0-3, x A 3-4" }

  job.set_earliest_start(p, start)
  expect runs(job) == expected
  expect transfers(job) == if (start, size) == (1, 1) { ["p>x 3-4 for data"] } else { [] }
}

test "in the README's example, a late task has time to be sent what it would have repeated" {
  var job = Job(Rate { size: 10 })
  cpu = job.add_worker("cpu")
  gpu = job.add_worker("gpu")
  decode = job.add_task("decode", [(cpu, 2), (gpu, 3)], is_repeatable: true)
  job.add_edge(decode, job.add_task("index", [(cpu, 20)]), size: 500)
  train = job.add_task("train", [(cpu, 90), (gpu, 25)])
  job.add_edge(decode, train, size: 500)
  expect runs(job) == "decode cpu 0-2, decode gpu 0-3, index cpu 2-22, train gpu 3-28"

  job.set_earliest_start(train, 600)
  expect job.tasks[train].earliest_start == 600
  expect runs(job) == "decode cpu 0-2, index cpu 2-22, train gpu 600-625"
}
