// Tests a plan against the rules in NOTES.md, from the plain numbers that its job was made of.

import ./job { ChannelId }
import ./sketch { Sketch }
import ./timetable { Plan, Transfer, TransferWait }

pub fn expect_sound(sketch: Sketch, plan: Plan) {
  expect_valid(sketch, plan)
  expect_no_single_worker_is_faster(sketch, plan)
  expect plan.finish <= time_in_turn(sketch)
}

// All the rules that a plan has to keep, however slow it is.
pub fn expect_valid(sketch: Sketch, plan: Plan) {
  expect_tasks_run(sketch, plan)
  expect_workers_unshared(plan)
  expect_inputs_delivered(sketch, plan)
  expect_channels_unshared(sketch, plan)
  expect_transfers_wait_for_something(sketch, plan)
  expect_quickest_supplies(sketch, plan)
  expect_every_run_used(sketch, plan)
  expect_runs_wait_for_something(sketch, plan)
  expect_chain_explains_finish(plan)
  expect plan.runs.map(run => run.start).is_sorted()
}

fn expect_tasks_run(sketch: Sketch, plan: Plan) {
  for run in plan.runs {
    expect sketch.times[Int(run.task)][Int(run.worker)] == run.finish - run.start
    expect run.start >= sketch.earliest_start(Int(run.task))
  }

  for task in 0..sketch.times.size {
    count = plan.runs.count(run => Int(run.task) == task)
    expect count == 1 or (count > 1 and sketch.repeatable.has(task))
  }
}

fn expect_workers_unshared(plan: Plan) {
  for index, run in plan.runs {
    for other in plan.runs[..index].filter(other => other.worker == run.worker) {
      expect other.finish <= run.start and other.task != run.task
    }
  }
}

fn expect_inputs_delivered(sketch: Sketch, plan: Plan) {
  var needed = List<Transfer>()
  for to_run, run in plan.runs {
    edges = sketch.edges.filter(((_, to, _)) => to == Int(run.task))
    expect run.sources.size == edges.size
    for at, (from, _, size) in edges {
      from_run = run.sources[at]
      source = plan.runs[from_run]
      expect Int(source.task) == from and source.finish <= run.start
      if source.worker == run.worker { continue }

      // When it leaves, and why, are tested below.
      Transfer { start, waited_for, .. } = plan.transfers[needed.size]
      finish = start + sketch.transfer_time(size, Int(source.worker), Int(run.worker))
      expect source.finish <= start and finish <= run.start
      needed.push(Transfer { from_run, to_run, input: at, size, start, finish, waited_for })
    }
  }

  expect plan.transfers == needed
}

fn held_by(sketch: Sketch, plan: Plan) -> List<List<Int>> {
  plan.transfers.map(transfer => {
    from = Int(plan.runs[transfer.from_run].worker)
    sketch.held(transfer.size, from, Int(plan.runs[transfer.to_run].worker))
  })
}

fn expect_channels_unshared(sketch: Sketch, plan: Plan) {
  held = held_by(sketch, plan)
  for index, transfer in plan.transfers {
    for at, other in plan.transfers[..index] {
      if held[at].any(channel => held[index].has(channel)) {
        expect other.finish <= transfer.start or transfer.finish <= other.start
      }
    }
  }
}

fn expect_transfers_wait_for_something(sketch: Sketch, plan: Plan) {
  held = held_by(sketch, plan)
  for index, transfer in plan.transfers {
    var reasons = List<TransferWait>()
    if transfer.start == plan.runs[transfer.from_run].finish { reasons.push(:data) }
    for channel in held[index] {
      for at, other in plan.transfers {
        if other.finish == transfer.start and held[at].has(channel) {
          reasons.push(:channel(ChannelId(channel), at))
        }
      }
    }

    expect reasons.first() == transfer.waited_for
  }
}

// No transfer has an earlier copy on its own worker to use, or could arrive sooner from any run by
// taking a gap between the other transfers.
fn expect_quickest_supplies(sketch: Sketch, plan: Plan) {
  held = held_by(sketch, plan)
  for index, transfer in plan.transfers {
    to = Int(plan.runs[transfer.to_run].worker)
    task = plan.runs[transfer.from_run].task
    for source in plan.runs[..transfer.to_run].filter(run => run.task == task) {
      expect Int(source.worker) != to
      channels = sketch.held(transfer.size, Int(source.worker), to)
      time = sketch.long_transfer_time(transfer.size, Int(source.worker), to)
      var rivals = List<Transfer>()
      for at, other in plan.transfers {
        if at != index and held[at].any(channel => channels.has(channel)) { rivals.push(other) }
      }

      var start = source.finish
      for other in rivals.sorted_by(other => other.start) {
        if other.start < time + start { start = max(start, other.finish) }
      }

      expect time + start >= transfer.finish
    }
  }
}

fn expect_every_run_used(sketch: Sketch, plan: Plan) {
  for index, run in plan.runs {
    has_consumers = sketch.edges.any(((from, _, _)) => from == Int(run.task))
    expect has_consumers == plan.runs.any(other => other.sources.has(index))
  }
}

// A run starts as soon as it may, and names its earliest start only if nothing else ends then.
fn expect_runs_wait_for_something(sketch: Sketch, plan: Plan) {
  for index, run in plan.runs {
    follows_something = plan.runs[..index].any(
      other => other.worker == run.worker and other.finish == run.start
    ) or plan.transfers.any(transfer => transfer.to_run == index and transfer.finish == run.start)
    expect (run.waited_for == :nothing) == (run.start == 0)
    expect (run.waited_for == :earliest_start) == (run.start > 0 and not follows_something)
    expect follows_something or run.start == sketch.earliest_start(Int(run.task))
  }
}

fn expect_chain_explains_finish(plan: Plan) {
  expect plan.finish == plan.runs.map(run => run.finish).max()
  first = plan.runs[plan.chain[0]]
  expect first.waited_for == if first.start == 0 { :nothing } else { :earliest_start }
  expect plan.runs[plan.chain[plan.chain.size - 1]].finish == plan.finish
  for at in 1..plan.chain.size { expect waited_for(plan, plan.chain[at], plan.chain[at - 1]) }
}

fn waited_for(plan: Plan, later: Int, earlier: Int) -> Bool {
  run = plan.runs[later]
  before = plan.runs[earlier]
  is_next_on_worker = before.worker == run.worker and before.finish == run.start
  match run.waited_for {
    :nothing | :earliest_start => false
    :worker(index) => index == earlier and is_next_on_worker
    :input(index) => index == earlier and is_next_on_worker and run.sources.has(earlier)
    :transfer(transfer) => plan.transfers.has(transfer)
      and (began_queue(plan, transfer), transfer.to_run, transfer.finish)
        == (earlier, later, run.start)
  }
}

fn began_queue(plan: Plan, transfer: Transfer) -> Int {
  match transfer.waited_for {
    :data => transfer.from_run
    :channel(_, holder) => began_queue(plan, plan.transfers[holder])
  }
}

fn expect_no_single_worker_is_faster(sketch: Sketch, plan: Plan) {
  for worker in 0..sketch.workers {
    if time_alone(sketch, worker) is some(time) { expect plan.finish <= time }
  }
}

// The worker always takes a task that it can start soonest. Returns none if it can't do them all.
pub fn time_alone(sketch: Sketch, worker: Int) -> i128? {
  var left = List.filled_by(sketch.times.size, task => task), now: i128 = 0
  while not left.is_empty() {
    blocked = sketch.edges.filter(((from, _, _)) => left.has(from)).map(((_, to, _)) => to)
    next = left.filter(task => not blocked.has(task)).min_by(task => sketch.earliest_start(task))
      else panic("there's no cycle")
    now = max(now, sketch.earliest_start(next)) + try sketch.times[next][worker]
    left.retain(task => task != next)
  }

  now
}

// The tasks go one at a time, each on its fastest worker, and get their inputs by the slowest link.
// If there are channels, those go one at a time too. They begin at the latest earliest start.
pub fn time_in_turn(sketch: Sketch) -> i128 {
  var total: i128 = sketch.starts.max() else 0
  for task, row in sketch.times {
    var wait: i128 = 0
    for (_, _, size) in sketch.edges.filter(((_, to, _)) => to == task) {
      var slowest: i128 = 0
      for from in 0..sketch.workers {
        for to in 0..sketch.workers {
          slowest = max(slowest, sketch.long_transfer_time(size, from, to))
        }
      }

      wait = if sketch.channels.is_empty() { max(wait, slowest) } else { wait + slowest }
    }

    total += wait + (row.filter_map(time => time).min() else panic("each task has a worker"))
  }

  total
}
