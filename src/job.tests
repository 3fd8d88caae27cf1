import sim
import tasks as running

test "a task has a time only on the workers that were named" {
  var job = Job(Rate { size: 1 })
  cpu = job.add_worker("cpu")
  gpu = job.add_worker("gpu")
  train = job.add_task("train", [(gpu, 7)])
  late = job.add_worker("added later")
  expect [cpu, gpu, late].map(worker => job.tasks[train].time_on(worker)) == [none, 7, none]
  expect not job.tasks[train].is_repeatable
}

test "a task's times can be given in any order, and for any of the workers" {
  var job = Job(Rate { size: 1 })
  workers = List.filled_by(6, _ => job.add_worker("node"))
  times: List<(WorkerId, Int)> = [(workers[4], 9), (workers[0], 0), (workers[2], 5)]
  train = job.add_task("train", times)
  expect workers.map(worker => job.tasks[train].time_on(worker)) == [0, none, 5, none, 9, none]
  expect job.add_task("train", times + [(workers[4], 9)]) fails :two_times("train", "node")
}

test "a task with no worker, two times on one or a negative time is refused and not added" {
  var job = Job(Rate { size: 1 })
  cpu = job.add_worker("cpu")
  expect job.add_task("load", []) fails :no_worker("load")
  expect job.add_task("load", [(cpu, 1), (cpu, 2)]) fails :two_times("load", "cpu")
  expect job.add_task("load", [(cpu, -1)]) fails :negative_time("load", "cpu")
  expect job.tasks.is_empty()
  expect "{TaskError.no_worker("load")}" == "no worker can run load"
  expect "{TaskError.two_times("load", "cpu")}" == "load has two running times on cpu"
  expect "{TaskError.negative_time("load", "cpu")}" == "load has a negative running time on cpu"
}

test "an edge becomes an input of the task that it leads to" {
  var job = Job(Rate { size: 1 })
  cpu = job.add_worker("cpu")
  report = job.add_task("report", [(cpu, 1)])
  load = job.add_task("load", [(cpu, 1)])
  job.add_edge(load, report, 30)
  expect job.tasks[report].inputs == [Input { task: load, size: 30 }]
  expect job.tasks[load].inputs.is_empty()
}

test "an earliest start is 0 until it's set, and is replaced by an earlier or a later one" {
  var job = Job(Rate { size: 1 })
  cpu = job.add_worker("cpu")
  load = job.add_task("load", [(cpu, 1)])
  report = job.add_task("report", [(cpu, 1)])
  expect job.tasks[load].earliest_start == 0
  for time in [600, 5, Int.max_value(), 0] {
    job.set_earliest_start(load, time)
    expect (job.tasks[load].earliest_start, job.tasks[report].earliest_start) == (time, 0)
  }
}

test "a negative earliest start causes a panic" {
  var job = Job(Rate { size: 1 })
  load = job.add_task("load", [(job.add_worker("cpu"), 1)])
  time = each(-1, Int.min_value())
  sim.allow_panics(1)
  expect running.isolated(() => {
    var changed = copy job
    changed.set_earliest_start(load, time)
  }) fails running.StopReport { .. }
}

test "a transfer is rounded up, and a rate is set for one direction" {
  var job = Job(Rate { size: 10 })
  a = job.add_worker("a")
  b = job.add_worker("b")
  c = job.add_worker("c")
  job.set_rate(a, c, Rate { size: 99 })
  job.set_rate(a, c, Rate { size: 2, ticks: 3 })
  expect [0, 1, 10, 11].map(size => job.arrival(size, a, b, 5)) == [5, 6, 6, 7]
  expect job.arrival(11, a, c, 5) == 22
  expect job.arrival(11, c, a, 5) == 7
  expect job.arrival(11, a, a, 5) == 5
}

test "an arrival is exact up to the largest Int, and none beyond it" {
  most = Int.max_value()
  var job = Job(Rate { size: most, ticks: most })
  a = job.add_worker("a")
  b = job.add_worker("b")
  job.set_rate(b, a, Rate { size: 1, ticks: most })
  expect job.arrival(most, a, b, 0) == most
  expect job.arrival(most, a, b, 1) is none
  expect job.arrival(2, b, a, 0) is none
}

test "a channel covers the links from its senders to its other receivers, and size 0 holds none" {
  var job = Job(Rate { size: 1 })
  a = job.add_worker("a")
  b = job.add_worker("b")
  cable = job.add_channel("cable", :only([a, b, a]), :only([b, a]))
  port = job.add_channel("out of a", :only([a]), :every_worker)
  _ = job.add_channel("no senders", :only([]), :every_worker)
  _ = job.add_channel("no receivers", :only([a]), :only([]))
  network = job.add_channel("network", :every_worker, :every_worker)
  late = job.add_worker("added later")

  expect job.route(1, a, b) == [cable, port, network]
  expect job.route(1, b, a) == [cable, network]
  expect job.route(1, a, late) == [port, network]
  expect job.route(1, late, a) == [network]
  expect job.route(1, a, a).is_empty() and job.route(0, a, b).is_empty()
  expect job.channels[port].name == "out of a"
}

// Picks one of the workers or tasks that there are so far.
type Pick = Int where 0 <= it <= 5

type Step =
  | add_worker
  | set_rate(Pick, Pick, Rate)
  | add_task(Pick, Ticks, Bool)
  | add_edge(Pick, Pick, DataSize)
  | add_channel(List<Pick>?, List<Pick>?)
  | set_earliest_start(Pick, Ticks)

fn side_of(picks: List<Pick>?, workers: [WorkerId]) -> Side {
  listed = picks else return :every_worker
  :only(listed.map(pick => workers[pick % workers.size]))
}

fn is_on(side: Side, worker: WorkerId) -> Bool {
  if side is :only(listed) { listed.has(worker) } else { true }
}

test "a job holds what it was given, in any order" (default_rate: Rate, steps: List<Step>) {
  var job = Job(default_rate), rates = Map<(WorkerId, WorkerId), Rate>()
  var workers: List<WorkerId> = [job.add_worker("first")]
  var tasks = List<(WorkerId, Ticks, Bool)>(), edges = List<(TaskId, Input)>()
  var channels = List<(ChannelId, Side, Side)>(), starts = Map<TaskId, Ticks>()
  for step in [Step.add_task(0, 1, false)] + steps {
    match step {
      :add_worker => workers.push(job.add_worker("another"))
      :set_rate(from, to, rate) => {
        link = (workers[from % workers.size], workers[to % workers.size])
        job.set_rate(link.0, link.1, rate)
        rates[link] = rate
      }
      :add_task(pick, time, is_repeatable) => {
        worker = workers[pick % workers.size]
        expect Int(job.add_task("task", [(worker, time)], is_repeatable)) == tasks.size
        tasks.push((worker, time, is_repeatable))
      }
      :add_edge(from, to, size) => {
        input = Input { task: TaskId(from % tasks.size), size }
        job.add_edge(input.task, TaskId(to % tasks.size), size)
        edges.push((TaskId(to % tasks.size), input))
      }
      :add_channel(from, to) => {
        (senders, receivers) = (side_of(from, workers), side_of(to, workers))
        channels.push((job.add_channel("channel", senders, receivers), senders, receivers))
      }
      :set_earliest_start(pick, time) => {
        job.set_earliest_start(TaskId(pick % tasks.size), time)
        starts[TaskId(pick % tasks.size)] = time
      }
    }
  }

  for from in workers {
    for to in workers {
      expect job.rate(from, to) == (rates.get((from, to)) else default_rate)
      covering = channels.filter(
        ((_, senders, receivers)) => from != to and is_on(senders, from) and is_on(receivers, to)
      )
      expect job.route(1, from, to) == covering.map(((id, _, _)) => id)
    }
  }

  for index, (eligible, time, is_repeatable) in tasks {
    task = job.tasks[index]
    expect task.is_repeatable == is_repeatable
    expect task.earliest_start == (starts.get(TaskId(index)) else 0)
    expect task.inputs == edges.filter(((to, _)) => Int(to) == index).map(((_, input)) => input)
    for worker in workers {
      expect task.time_on(worker) == if worker == eligible { time } else { none }
    }
  }
}

type Mistake =
  | unknown_source
  | unknown_target
  | unknown_worker
  | unknown_sender
  | unknown_receiver
  | unknown_channel_sender
  | unknown_channel_receiver
  | unknown_late_task

test "an id that the job doesn't have causes a panic" {
  mistake = each(Mistake.all)
  sim.allow_panics(1)
  expect running.isolated(() => make(mistake)) fails running.StopReport { .. }
}

fn make(mistake: Mistake) {
  var job = Job(Rate { size: 1 })
  cpu = job.add_worker("cpu")
  load = job.add_task("load", [(cpu, 1)]) catch _ { return }
  match mistake {
    :unknown_source => job.add_edge(TaskId(1), load, 1)
    :unknown_target => job.add_edge(load, TaskId(1), 1)
    :unknown_worker => _ = job.add_task("train", [(WorkerId(1), 1)]) catch _ { return }
    :unknown_sender => job.set_rate(WorkerId(1), cpu, Rate { size: 2 })
    :unknown_receiver => job.set_rate(cpu, WorkerId(1), Rate { size: 2 })
    :unknown_channel_sender => _ = job.add_channel("port", :only([WorkerId(1)]), :every_worker)
    :unknown_channel_receiver => _ = job.add_channel("port", :only([]), :only([cpu, WorkerId(1)]))
    :unknown_late_task => job.set_earliest_start(TaskId(1), 5)
  }
}
