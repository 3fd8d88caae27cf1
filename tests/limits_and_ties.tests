// Small jobs whose plans may surprise a caller, as README.md and NOTES.md warn. Every link moves
// one unit a tick, unless a test sets its rate.

import placement { Job, Rate, schedule }
import ./helpers { a, b, c, job_on, runs, transfers }

fn two_feeds(is_b_repeatable: Bool) -> Job {
  var job = job_on(["A", "B"])
  first = job.add_task("a", [(a, 2), (b, 5)], is_repeatable: true)
  second = job.add_task("b", [(a, 3), (b, 8)], is_b_repeatable)
  y = job.add_task("y", [(b, 3)])
  job.add_edge(first, job.add_task("x", [(b, 3)]), 20)
  job.add_edge(second, y, 5)
  job
}

test "marking one more task repeatable can slow a plan" {
  one = two_feeds(is_b_repeatable: false)
  expect runs(one) == "b A 0-3, a B 0-5, x B 5-8, y B 8-11" and schedule(one).finish == 11

  both = schedule(two_feeds(is_b_repeatable: true))
  expect both.runs.all(run => run.worker == b) and both.finish == 19
}

// The longer of two tasks may start just before the other could end. With z, no worker can do it
// all.
fn late_and_long(time: Int, has_z: Bool) -> Job {
  var job = job_on(["A", "B"])
  job.set_earliest_start(job.add_task("p", [(a, time)]), time - 2)
  _ = job.add_task("q", [(a, time - 1)])
  if has_z { _ = job.add_task("z", [(b, 1)]) }
  job
}

test "ranks ignore earliest starts" {
  expect runs(late_and_long(100, has_z: true)) == "z B 0-1, p A 98-198, q A 198-297"
  expect runs(late_and_long(100, has_z: false)) == "q A 0-99, p A 99-199"
}

test "ranks that ignore earliest starts can make a job too long" {
  expect schedule(late_and_long(1 << 62, has_z: true)) fails :too_long

  alone = late_and_long(1 << 62, has_z: false)
  expect runs(alone).starts_with("q A 0-") and schedule(alone).finish == Int.max_value()
}

test "a dropped run's idle time may stay unfilled" {
  var job = job_on(["A", "B"])
  s = job.add_task("s", [(a, 5), (b, 6)], is_repeatable: true)
  job.add_edge(s, job.add_task("y", [(b, 1)]), 100)
  job.set_earliest_start(job.add_task("p", [(a, 10)]), 8)
  _ = job.add_task("q", [(a, 5)])

  expect runs(job) == "s B 0-6, y B 6-7, p A 8-18, q A 18-23" and transfers(job).is_empty()
  expect schedule(job).runs[3].waited_for == :worker(2)
}

test "a tie goes to the first worker, even away from the data" {
  var job = job_on(["A", "B"])
  p = job.add_task("p", [(b, 1)])
  x = job.add_task("x", [(a, 1), (b, 1)])
  job.add_edge(p, x, 10)
  job.add_edge(x, job.add_task("y", [(b, 1)]), 1000)
  _ = job.add_task("z", [(a, 1)])

  job.set_earliest_start(x, 10)
  expect runs(job) == "p B 0-1, z A 0-1, x B 10-11, y B 11-12"
  expect transfers(job).is_empty() and schedule(job).finish == 12

  job.set_earliest_start(x, 11)
  expect runs(job) == "p B 0-1, z A 0-1, x A 11-12, y B 1012-1013"
  expect transfers(job) == ["p>x 1-11 for data", "x>y 12-1012 for data"]
  expect schedule(job).finish == 1013
}

test "placing doesn't look ahead to where a result has to go" {
  var job = job_on(["A", "B", "C"])
  job.set_rate(a, c, Rate { size: 1, ticks: 1_000_000 })
  s = job.add_task("s", [(a, 1), (b, 2)], is_repeatable: each(false, true))
  job.add_edge(s, job.add_task("x", [(c, 1)]), 10)
  expect runs(job) == "s A 0-1, x C 10000001-10000002" and schedule(job).finish == 10_000_002
}

test "on one worker, a task that takes no time may be left after a longer one" {
  var job = job_on(["A"])
  _ = job.add_task("p", [(a, 10)])
  _ = job.add_task("q", [(a, 0)])
  expect runs(job) == "p A 0-10, q A 10-10"
}

test "an input of size 0 may be sent, though it's made on its worker just as it's needed" {
  var job = job_on(["A", "B"])
  s = job.add_task("s", [(a, 0), (b, 0)], is_repeatable: true)
  _ = job.add_task("z", [(a, 1)])
  x = job.add_task("x", [(b, 0)])
  job.add_edge(s, job.add_task("y", [(b, 0)]), 2)
  job.add_edge(s, x, 0)

  expect runs(job) == "s A 0-0, x B 0-0, s B 0-0, y B 0-0, z A 0-1"
  expect transfers(job) == ["s>x 0-0 for data"]
  plan = schedule(job)
  expect plan.runs[plan.transfers[0].from_run].worker == a and plan.finish == 1
}

test "two edges between the same tasks are each sent" {
  var job = job_on(["A", "B"])
  p = job.add_task("p", [(a, 2)])
  x = job.add_task("x", [(b, 1)])
  job.add_edge(p, x, 4)
  job.add_edge(p, x, 3)
  expect schedule(job).transfers.map(transfer => (transfer.start, transfer.finish))
    == [(2, 6), (2, 5)]
  expect schedule(job).finish == 7

  cable = job.add_channel("cable", :only([a]), :only([b]))
  plan = schedule(job)
  expect plan.transfers.map(transfer => (transfer.start, transfer.finish, transfer.waited_for))
    == [(2, 6, :data), (6, 9, :channel(cable, 0))]
  expect plan.finish == 10
}
