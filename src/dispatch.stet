// Decides where each input comes from and when it leaves, while a draft becomes a timetable.
//
// The draft's crossings are sent again in the order that they finish, each as early as it can go.
// So one moves up if its data is ready sooner, or if those ahead of it moved or were dropped.

import ./draft { Crossing, Need }
import ./job { ChannelId, DataSize, Job, Ticks, WorkerId }
import ./timetable { Run, RunIndex }
import ./traffic { Traffic }

// The run that an input comes from, and when its data leaves and arrives.
pub data Supply { source: RunIndex, start: Ticks, finish: Ticks }

pub type Dispatcher {
  crossings: List<Crossing>,  // In the order that they finish.
  next: Size,                 // The crossings from here on are still to be sent.
  by_channel: Map<ChannelId, List<Size>>,
  // The transfers so far that hold a channel.
  pub readonly sent: Map<Need, Supply>,
  traffic: Traffic,
}

pub fn Dispatcher.new(job: Job, booked: [Crossing]) -> Dispatcher {
  crossings = booked.sorted_by(crossing => crossing.finish)
  var by_channel = Map<ChannelId, List<Size>>()
  for at, crossing in crossings {
    for channel in crossing.route(job) { by_channel.get_or_insert(channel, []).push(at) }
  }

  Dispatcher { crossings, next: 0, by_channel, sent: Map(), traffic: Traffic() }
}

// Sends the crossings that the draft has finishing by `now`. `runs` has those that start before it.
pub fn Dispatcher.catch_up(
  edit self,
  job: Job,
  runs: [Run],
  by_task: [List<RunIndex>],
  now: Ticks,
) {
  while @next < @crossings.size and @crossings[@next].finish <= now {
    need = @crossings[@next].need
    @next += 1
    _ = @supply(job, runs, by_task, need)
  }
}

// Gets an input on its way, unless it is already.
pub fn Dispatcher.supply(
  edit self,
  job: Job,
  runs: [Run],
  by_task: [List<RunIndex>],
  need: Need,
) -> Supply {
  if @sent.get(need) is some(supply) { return supply }

  input = job.tasks[need.task].inputs[need.input]
  best = @best_source(job, runs, by_task[Int(input.task)], input.size, need.worker)
  route = job.route(input.size, runs[best.source].worker, need.worker)
  if not route.is_empty() {
    @traffic.hold(route, best.start, best.finish)
    @sent[need] = best
  }

  best
}

// One on the same worker is always best, since the worker has to finish it first anyway.
fn Dispatcher.best_source(
  edit self,
  job: Job,
  runs: [Run],
  candidates: [RunIndex],
  size: DataSize,
  worker: WorkerId,
) -> Supply {
  var best: Supply? = none
  for source in candidates {
    run = runs[source]
    if run.worker == worker {
      return Supply { source, start: run.finish, finish: run.finish }
    }

    route = job.route(size, run.worker, worker)
    length = job.arrival(size, run.worker, worker, 0) else continue
    start = @traffic.earliest_start(route, run.finish, length) else continue
    finish = start + length
    if best is some(other) and other.finish <= finish { continue }
    if route.any(channel => @is_promised(channel, finish)) { continue }
    best = Supply { source, start, finish }
  }

  best else panic("a task is assigned after its inputs, to a worker that they can reach")
}

// Whether a crossing that's still to be sent starts on a channel before `finish`. Another source
// than the draft's may need other channels, and mustn't hold up what was booked on those.
fn Dispatcher.is_promised(self, channel: ChannelId, finish: Ticks) -> Bool {
  booked = @by_channel.get(channel) else return false
  first = booked.get(booked.partition_point(at => at < @next)) else return false
  @crossings[first].start < finish
}
