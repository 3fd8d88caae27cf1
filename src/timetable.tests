import sim
import tasks
import ./job { Rate }

// Two workers, with a link that moves one unit a tick, and tasks that take as long on either.
fn two_workers(times: [Ticks], edges: [(Int, Int, DataSize)], is_repeatable: Bool = false) -> Job {
  var job = Job(Rate { size: 1 })
  a = job.add_worker("a")
  b = job.add_worker("b")
  for index, time in times {
    _ = job.add_task("{index}", [(a, time), (b, time)], is_repeatable)
  }

  for (from, to, size) in edges { job.add_edge(TaskId(from), TaskId(to), size) }
  job
}

// A slot for each task and worker, with plenty of time between them.
fn slots_for(job: Job, pairs: [(Int, Int)]) -> List<Slot> {
  List.filled_by(pairs.size, at => {
    task = TaskId(pairs[at].0)
    worker = WorkerId(pairs[at].1)
    time = job.tasks[task].time_on(worker) else 0
    Slot { task, worker, start: at * 100, finish: at * 100 + time }
  })
}

test "an empty job finishes at once" {
  expect of(two_workers([], []), []) == Plan { finish: 0, runs: [], transfers: [], chain: [] }
}

test "a run waits for an input, a transfer or its worker, and the chain follows those waits" {
  job = two_workers([2, 3, 4, 5, 1], [(0, 1, 50), (1, 2, 10), (0, 2, 1)])
  plan = of(job, slots_for(job, [(0, 0), (1, 0), (2, 1), (3, 1), (4, 0)]))
  slow = Transfer { from_run: 1, to_run: 2, input: 0, size: 10, start: 5, finish: 15 }
  quick = Transfer { from_run: 0, to_run: 2, input: 1, size: 1, start: 2, finish: 3 }

  expect plan.runs.map(run => (run.start, run.finish))
    == [(0, 2), (2, 5), (15, 19), (19, 24), (5, 6)]
  expect plan.runs.map(run => run.waited_for)
    == [:nothing, :input(0), :transfer(slow), :worker(2), :worker(1)]
  expect plan.runs[2].sources == [1, 0] and plan.transfers == [slow, quick]
  expect plan.finish == 24 and plan.chain == [0, 1, 2, 3]
}

test "a run names its earliest start only if nothing else ends then, and the chain begins there" {
  // But for that, t1 would wait for its input until 2, t2 for its worker until 5, and t3 until 12.
  var job = two_workers([2, 3, 1, 50], [(0, 1, 1), (0, 3, 10)])
  slots = slots_for(job, [(0, 0), (1, 0), (2, 0), (3, 1)])
  (task, tie) = each((0, 0), (1, 2), (2, 5), (3, 12))
  unset = of(job, slots)
  job.set_earliest_start(TaskId(task), tie)
  expect of(job, slots) == unset

  job.set_earliest_start(TaskId(task), tie + 1)
  run = of(job, slots).runs[task]
  expect (run.start, run.waited_for, run.waited_for.run()) == (tie + 1, :earliest_start, none)
  expect of(job, slots).chain == if task == 3 { [3] } else { unset.chain }
}

test "an input comes from a copy on the same worker, even if another would arrive first" {
  job = two_workers([2, 9, 1], [(0, 2, 1)], is_repeatable: true)
  plan = of(job, slots_for(job, [(0, 0), (1, 1), (0, 1), (2, 1)]))
  expect plan.runs[3].sources == [2] and plan.transfers.is_empty()
}

test "otherwise an input comes from the copy that gets it there first" {
  var job = two_workers([2], [], is_repeatable: true)
  c = job.add_worker("c")
  job.add_edge(TaskId(0), job.add_task("report", [(c, 1)]), 10)
  job.set_rate(WorkerId(each(0, 1)), c, Rate { size: 5 })
  expect of(job, slots_for(job, [(0, 0), (0, 1), (1, 2)])).finish == 5
}

test "a draft that breaks a rule never becomes a plan" {
  var job = two_workers([1, 1], [(0, 1, 1)])
  _ = job.add_worker("not eligible")
  twice = slots_for(job, [(0, 0), (0, 1), (1, 1)])
  missing = slots_for(job, [(0, 0)])
  before_its_input = slots_for(job, [(1, 0), (0, 0)])
  not_eligible = slots_for(job, [(0, 0), (1, 2)])
  slots = each(twice, missing, before_its_input, not_eligible)

  sim.allow_panics(1)
  expect tasks.isolated(() => of(job, slots)) fails tasks.StopReport { .. }
}

// A crossing for the first input of a task.
fn crossing(job: Job, task: Int, from: Int, to: Int, start: Ticks) -> Crossing {
  need = Need { task: TaskId(task), worker: WorkerId(to), input: 0 }
  size = job.tasks[need.task].inputs[0].size
  finish = job.arrival(size, WorkerId(from), need.worker, start) else panic("the times are small")
  Crossing { need, from: WorkerId(from), size, start, finish }
}

fn spans(plan: Plan) -> List<(Int, Int)> {
  plan.transfers.map(transfer => (Int(transfer.start), Int(transfer.finish)))
}

test "transfers move up in the order that they were booked, whichever run needs its data first" {
  var job = two_workers([2, 1, 1], [(0, 1, 10), (0, 2, 5)])
  _ = job.add_channel("network", :every_worker, :every_worker)
  crossings = [crossing(job, 1, 0, 1, 50), crossing(job, 2, 0, 1, 20)]
  plan = of(job, slots_for(job, [(0, 0), (1, 1), (2, 1)]), crossings)
  expect spans(plan) == [(7, 17), (2, 7)] and plan.finish == 19
}

test "a transfer passes one that was ahead of it, if there's a gap that it fits in" {
  // The channel is free from 2 until 9, when t1's data is ready.
  (size, span) = each((7, (2, 9)), (8, (19, 27)))
  var job = two_workers([2, 7, 1, 1], [(1, 2, 10), (0, 3, size)])
  _ = job.add_channel("network", :every_worker, :every_worker)
  crossings = [crossing(job, 2, 0, 1, 150), crossing(job, 3, 0, 1, 160)]
  expect spans(of(job, slots_for(job, [(0, 0), (1, 0), (2, 1), (3, 1)]), crossings))
    == [(9, 19), span]
}

test "an input switches to a quicker copy, unless that would hold up a booked transfer" {
  // t0's copy on worker 1 could send to worker 2 from 2 to 7. t2's data is booked on that port.
  (booked_at, from_run) = each((7, 1), (6, 0))
  var job = two_workers([2, 1, 1], [(1, 2, 20)], is_repeatable: true)
  c = job.add_worker("c")
  job.add_edge(TaskId(0), job.add_task("report", [(c, 1)]), 10)
  job.set_rate(WorkerId(1), c, Rate { size: 2 })
  for worker in 0..2 {
    _ = job.add_channel("port", :only([WorkerId(worker)]), :every_worker)
  }

  slots = [(0, 0, 0, 2), (0, 1, 0, 2), (1, 1, 2, 3), (3, 2, 12, 13), (2, 0, 27, 28)].map(
    ((task, worker, start, finish)) => Slot {
      task: TaskId(task),
      worker: WorkerId(worker),
      start,
      finish,
    }
  )
  plan = of(job, slots, [crossing(job, 3, 0, 2, 2), crossing(job, 2, 1, 0, booked_at)])
  expect plan.runs[3].sources == [from_run]
}

test "the chain goes back through a queue to the run whose data began it" {
  var job = two_workers([2, 1, 3, 1], [(0, 2, 10), (1, 3, 10)])
  network = job.add_channel("network", :every_worker, :every_worker)
  crossings = [crossing(job, 2, 0, 1, 150), crossing(job, 3, 1, 0, 160)]
  plan = of(job, slots_for(job, [(0, 0), (1, 1), (2, 1), (3, 0)]), crossings)
  expect plan.transfers.map(transfer => transfer.waited_for) == [:data, :channel(network, 0)]
  expect plan.runs[3].waited_for == :transfer(plan.transfers[1])
  expect plan.chain == [0, 3]
}

test "a tie names a transfer's data, and otherwise the channel that was added first" {
  // The first transfer ends at 12, and t1 takes this long.
  (time, wait) = each((9, TransferWait.channel(ChannelId(1), 0)), (10, TransferWait.data))
  var job = two_workers([2, time, 1, 1], [(0, 2, 10), (1, 3, 10)])
  _ = job.add_channel("the other way", :only([WorkerId(1)]), :every_worker)
  _ = job.add_channel("cable", :only([WorkerId(0)]), :only([WorkerId(1)]))
  _ = job.add_channel("network", :every_worker, :every_worker)
  crossings = [crossing(job, 2, 0, 1, 150), crossing(job, 3, 0, 1, 160)]
  plan = of(job, slots_for(job, [(0, 0), (1, 0), (2, 1), (3, 1)]), crossings)
  expect (plan.transfers[1].start, plan.transfers[1].waited_for) == (12, wait)
}
