// Tests a plan against the rules in NOTES.md, from the plain numbers that its job was made of.

import ./sketch { Sketch }
import ./timetable { Plan, Transfer }

pub fn expect_sound(sketch: Sketch, plan: Plan) {
  expect_valid(sketch, plan)
  expect_no_single_worker_is_faster(sketch, plan)
  expect plan.finish <= time_in_turn(sketch)
}

// All the rules that a plan has to keep, however slow it is.
pub fn expect_valid(sketch: Sketch, plan: Plan) {
  expect_tasks_run(sketch, plan)
  expect_workers_unshared(plan)
  expect_inputs_delivered(sketch, plan)
  expect_every_run_used(sketch, plan)
  expect_chain_explains_finish(plan)
  expect plan.runs.map(run => run.start).is_sorted()
}

fn expect_tasks_run(sketch: Sketch, plan: Plan) {
  for run in plan.runs {
    expect sketch.times[Int(run.task)][Int(run.worker)] == run.finish - run.start
  }

  for task in 0..sketch.times.size {
    count = plan.runs.count(run => Int(run.task) == task)
    expect count == 1 or (count > 1 and sketch.repeatable.has(task))
  }
}

fn expect_workers_unshared(plan: Plan) {
  for index, run in plan.runs {
    for other in plan.runs[..index].filter(other => other.worker == run.worker) {
      expect other.finish <= run.start and other.task != run.task
    }
  }
}

fn expect_inputs_delivered(sketch: Sketch, plan: Plan) {
  var needed = List<Transfer>()
  for to_run, run in plan.runs {
    edges = sketch.edges.filter(((_, to, _)) => to == Int(run.task))
    expect run.sources.size == edges.size
    for at, (from, _, size) in edges {
      from_run = run.sources[at]
      source = plan.runs[from_run]
      finish = source.finish + sketch.transfer_time(size, Int(source.worker), Int(run.worker))
      expect Int(source.task) == from and finish <= run.start
      if source.worker != run.worker {
        needed.push(Transfer { from_run, to_run, input: at, size, start: source.finish, finish })
      }
    }
  }

  expect plan.transfers == needed
}

fn expect_every_run_used(sketch: Sketch, plan: Plan) {
  for index, run in plan.runs {
    has_consumers = sketch.edges.any(((from, _, _)) => from == Int(run.task))
    expect has_consumers == plan.runs.any(other => other.sources.has(index))
  }
}

fn expect_chain_explains_finish(plan: Plan) {
  expect plan.finish == plan.runs.map(run => run.finish).max()
  first = plan.runs[plan.chain[0]]
  expect first.start == 0 and first.waited_for == :nothing
  expect plan.runs[plan.chain[plan.chain.size - 1]].finish == plan.finish
  for at in 1..plan.chain.size { expect waited_for(plan, plan.chain[at], plan.chain[at - 1]) }
}

fn waited_for(plan: Plan, later: Int, earlier: Int) -> Bool {
  run = plan.runs[later]
  before = plan.runs[earlier]
  is_next_on_worker = before.worker == run.worker and before.finish == run.start
  match run.waited_for {
    :nothing => false
    :worker(index) => index == earlier and is_next_on_worker
    :input(index) => index == earlier and is_next_on_worker and run.sources.has(earlier)
    :transfer(transfer) => plan.transfers.has(transfer)
      and (transfer.from_run, transfer.to_run, transfer.finish) == (earlier, later, run.start)
  }
}

fn expect_no_single_worker_is_faster(sketch: Sketch, plan: Plan) {
  for worker in 0..sketch.workers {
    times = sketch.times.filter_map(row => row[worker])
    if times.size == sketch.times.size { expect plan.finish <= times.sum(time => i128(time)) }
  }
}

// The tasks go one at a time, each on its fastest worker, and get their inputs by the slowest link.
pub fn time_in_turn(sketch: Sketch) -> i128 {
  var total: i128 = 0
  for task, row in sketch.times {
    var wait: i128 = 0
    for (_, _, size) in sketch.edges.filter(((_, to, _)) => to == task) {
      for from in 0..sketch.workers {
        for to in 0..sketch.workers { wait = max(wait, sketch.long_transfer_time(size, from, to)) }
      }
    }

    total += wait + (row.filter_map(time => time).min() else panic("each task has a worker"))
  }

  total
}
