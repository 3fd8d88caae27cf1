// Small jobs with channels, as a caller would write them. Every link moves one unit a tick.

import placement { Job, schedule }
import ./helpers { a, b, c, chain, d, job_on, runs, transfers }

fn two_transfers(to_x: Int, to_y: Int) -> Job {
  var job = job_on(["A", "B"])
  s = job.add_task("s", [(a, 2)])
  job.add_edge(s, job.add_task("x", [(b, 3)]), to_x)
  job.add_edge(s, job.add_task("y", [(b, 1)]), to_y)
  job
}

test "a transfer queues for a channel that covers its link" {
  var job = two_transfers(10, 10)
  expect schedule(job).finish == 16
  _ = job.add_channel("back", :only([b]), :only([a]))
  expect schedule(job).finish == 16

  _ = job.add_channel("cable", :only([a]), :only([b]))
  expect runs(job) == "s A 0-2, x B 12-15, y B 22-23" and schedule(job).finish == 23
  expect transfers(job) == ["s>x 2-12 for data", "s>y 12-22 for cable, held by s>x"]
  expect chain(job) == "s, y"
}

test "a transfer of size 0 never queues" {
  var job = two_transfers(10, 0)
  _ = job.add_channel("cable", :only([a]), :only([b]))
  expect transfers(job) == ["s>x 2-12 for data", "s>y 2-2 for data"]
  expect runs(job) == "s A 0-2, y B 2-3, x B 12-15"
}

test "the two directions of a link queue only if they share a channel" {
  var job = job_on(["A", "B"])
  p = job.add_task("p", [(a, 2)])
  q = job.add_task("q", [(b, 1)])
  job.add_edge(p, job.add_task("x", [(b, 3)]), 10)
  job.add_edge(q, job.add_task("y", [(a, 1)]), 10)

  var duplex = copy job
  _ = duplex.add_channel("there", :only([a]), :only([b]))
  _ = duplex.add_channel("back", :only([b]), :only([a]))
  expect transfers(duplex) == ["q>y 1-11 for data", "p>x 2-12 for data"]
  expect schedule(duplex).finish == 15

  _ = job.add_channel("cable", :only([a, b]), :only([a, b]))
  expect transfers(job) == ["p>x 2-12 for data", "q>y 12-22 for cable, held by p>x"]
  expect runs(job) == "q B 0-1, p A 0-2, x B 12-15, y A 22-23"
  expect chain(job) == "p, y"
}

test "a queue moves a task to another worker" {
  var job = job_on(["A", "B"])
  s = job.add_task("s", [(a, 1)])
  job.add_edge(s, job.add_task("x", [(a, 30), (b, 3)]), 10)
  job.add_edge(s, job.add_task("y", [(a, 16), (b, 2)]), 10)
  expect runs(job) == "s A 0-1, x B 11-14, y B 14-16"

  _ = job.add_channel("cable", :only([a]), :only([b]))
  expect runs(job) == "s A 0-1, y A 1-17, x B 11-14" and schedule(job).finish == 17
  expect transfers(job) == ["s>x 1-11 for data"]
}

test "a transfer holds two channels at once, and a later one fills the gap before it" {
  var job = job_on(["A", "B", "C"])
  _ = job.add_channel("out of B", :only([b]), :every_worker)
  _ = job.add_channel("into C", :every_worker, :only([c]))
  expect job.add_worker("D") == d
  p = job.add_task("p", [(a, 1)])
  q = job.add_task("q", [(b, 2)])
  job.add_edge(p, job.add_task("x", [(c, 5)]), 10)
  job.add_edge(q, job.add_task("y", [(c, 4)]), 5)
  job.add_edge(q, job.add_task("z", [(d, 3)]), 4)
  job.add_edge(q, job.add_task("v", [(d, 1)]), 6)

  expect transfers(job) == [
    "p>x 1-11 for data",
    "q>z 2-6 for data",
    "q>y 11-16 for into C, held by p>x",
    "q>v 16-22 for out of B, held by q>y",
  ]
  expect runs(job) == "p A 0-1, q B 0-2, z D 6-9, x C 11-16, y C 16-20, v D 22-23"
  expect schedule(job).finish == 23 and chain(job) == "p, v"
}

fn scatter(is_repeatable: Bool) -> Job {
  var job = job_on(["A", "B", "C"])
  s = job.add_task("s", [(a, 1), (c, 15)], is_repeatable)
  job.add_edge(s, job.add_task("x", [(b, 3)]), 10)
  job.add_edge(s, job.add_task("y", [(c, 1)]), 10)
  job
}

test "a repeat beats the queue" {
  var job = scatter(is_repeatable: true)
  expect runs(job) == "s A 0-1, y C 11-12, x B 11-14"
  _ = job.add_channel("out of A", :only([a]), :every_worker)
  expect runs(job) == "s A 0-1, s C 0-15, x B 11-14, y C 15-16"

  var once = scatter(is_repeatable: false)
  _ = once.add_channel("out of A", :only([a]), :every_worker)
  expect schedule(once).finish == 22
}

test "a repeat's own input queues, and may make it not worth running" {
  // s's result can be sent to C by 32. A repeat there needs g's, which queues behind g>x.
  (size, expected) = each(
    (18, "g A 0-1, x D 19-119, s C 29-31, z C 31-131"),
    (19, "g A 0-1, s B 11-12, x D 20-120, z C 32-132"),
  )

  var job = job_on(["A", "B", "C", "D"])
  g = job.add_task("g", [(a, 1)])
  s = job.add_task("s", [(b, 1), (c, 2)], is_repeatable: true)
  job.add_edge(g, job.add_task("x", [(d, 100)]), size)
  job.add_edge(g, s, 10)
  job.add_edge(s, job.add_task("z", [(c, 100)]), 20)
  _ = job.add_channel("switch", :only([a]), :only([c, d]))
  expect runs(job) == expected
}

// README.md lists the repeats that are missed. In this job, repeating q on B would finish at 17.
test "a repeat is missed if it pays only because a task's inputs queue behind each other" {
  var job = job_on(["A", "B"])
  p = job.add_task("p", [(a, 2)])
  q = job.add_task("q", [(a, 1), (b, 16)], is_repeatable: true)
  z = job.add_task("z", [(b, 1)])
  job.add_edge(p, z, 12)
  job.add_edge(q, z, 10)
  _ = job.add_channel("cable", :only([a]), :only([b]))
  expect runs(job) == "q A 0-1, p A 1-3, z B 23-24"
}

// Each of merge's inputs is quicker to send than its result, but all of them together are slower.
fn costly_to_repeat(inputs: Int, last_size: Int) -> Job {
  var job = job_on(["A", "B"])
  parts = List.filled_by(inputs, _ => job.add_task("p", [(a, 0)]))
  merge = job.add_task("merge", [(a, 1), (b, 1)], is_repeatable: true)
  for part in parts { job.add_edge(part, merge, 5) }
  for _ in 0..40 { job.add_edge(merge, job.add_task("x", [(b, 2)]), 20) }
  job.add_edge(merge, job.add_task("last", [(b, 1)]), last_size)
  _ = job.add_task("z", [(a, 1)])
  _ = job.add_channel("cable", :only([a]), :only([b]))
  job
}

// README.md lists this miss. The 40 transfers to x end at 801, and each had a repeat tried in vain.
test "a repeat with many inputs is tried again only for a task that would finish much later" {
  (inputs, last_size, finish) =
    each((32, 200, 801 + 32 * 5 + 2), (33, 200, 801 + 200 + 1), (33, 400, 801 + 33 * 5 + 2))

  expect schedule(costly_to_repeat(inputs, last_size)).finish == finish
}

test "a dropped run frees the channel" {
  var job = job_on(["A", "B", "C"])
  g = job.add_task("g", [(a, 1)])
  s = job.add_task("s", [(b, 1), (c, 2)], is_repeatable: true)
  job.add_edge(g, s, 10)
  job.add_edge(s, job.add_task("z", [(c, 1)]), 1000)
  _ = job.add_channel("out of A", :only([a]), :every_worker)

  expect runs(job) == "g A 0-1, s C 11-13, z C 13-14"
  expect transfers(job) == ["g>s 1-11 for data"]
}

test "inputs are booked in the order that they're ready" {
  var job = job_on(["A", "B"])
  p = job.add_task("p", [(a, 3)])
  q = job.add_task("q", [(a, 1)])
  z = job.add_task("z", [(b, 1)])
  job.add_edge(q, z, 5)
  job.add_edge(p, z, 10)
  _ = job.add_channel("network", :every_worker, :every_worker)

  expect runs(job) == "p A 0-3, q A 3-4, z B 18-19" and chain(job) == "p, z"
  expect transfers(job) == ["p>z 3-13 for data", "q>z 13-18 for network, held by p>z"]
}

test "one worker does it all if the queue would make spreading out slower" {
  var job = job_on(["A", "B", "C"])
  parts = ["p", "q", "r"].map(name => job.add_task(name, [(a, 10), (b, 10), (c, 10)]))
  z = job.add_task("z", [(a, 1), (b, 1), (c, 1)])
  for part in parts { job.add_edge(part, z, 12) }
  expect schedule(job).finish == 23

  _ = job.add_channel("network", :every_worker, :every_worker)
  expect schedule(job).finish == 31 and transfers(job).is_empty()
}

test "a queue can make a job too long" {
  var job = two_transfers(1 << 62, 1 << 62)
  expect schedule(job).finish == (1 << 62) + 6
  _ = job.add_channel("cable", :only([a]), :only([b]))
  expect schedule(job) fails :too_long
}
