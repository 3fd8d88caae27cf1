// What there is to plan: the workers, the tasks, and the data that flows between tasks.

import ./channel { Channel, Directory, Side }

// Times and sizes are whole numbers, in whatever units the caller chooses.
pub type Ticks = Int where it >= 0
pub type DataSize = Int where it >= 0

// A link moves `size` units of data every `ticks` ticks.
pub data Rate { size: Int, ticks: Int = 1 } where size >= 1 and ticks >= 1

// Ids count from 0, in the order that things were added. Use one only with the job that it's from.
pub type WorkerId = index of Job.workers
pub type TaskId = index of Job.tasks
pub type ChannelId = index of Job.channels

pub type Worker {
  pub readonly name: Text,
  // By receiving worker. Where there's none, the job's default applies.
  internal readonly rates: Map<WorkerId, Rate>,
  // The workers that have a rate of their own to this one.
  internal readonly senders: List<WorkerId>,
}

// An edge, as the task that receives the data sees it.
pub data Input { task: TaskId, size: DataSize }

pub type Task {
  pub readonly name: Text,
  pub readonly is_repeatable: Bool,
  pub readonly inputs: List<Input>,
  pub readonly earliest_start: Ticks,
  // Just the eligible workers, in the order that they were added to the job.
  internal readonly times: List<(WorkerId, Ticks)>,
}
  claim every later in 0..@times.size {
    every earlier in 0..later { @times[earlier].0 < @times[later].0 }
  }

pub type Job {
  pub readonly workers: List<Worker>,
  pub readonly tasks: List<Task>,
  pub readonly channels: List<Channel>,
  internal readonly default_rate: Rate,
  internal readonly directory: Directory,
}
  // Each task has a worker that can run it, and takes its inputs from tasks of this job.
  claim every task in @tasks { task.times.size > 0 }
  claim every task in @tasks {
    every input in task.inputs { Int(input.task) < @tasks.size }
  }

  // Each has an id.
  claim @workers.size <= 1 << 32 and @tasks.size <= 1 << 32

  // So a worker that's added later starts with no times and no rates of its own.
  claim every task in @tasks {
    every (worker, _) in task.times { Int(worker) < @workers.size }
  }
  claim every worker in @workers {
    every to, _ in worker.rates { Int(to) < @workers.size }
  }

  claim lists_senders(@workers)
  claim @directory.is_of(@channels)

internal spec fn lists_senders(workers: [Worker]) -> Bool {
  opaque

  every from, worker in workers {
    every to, _ in worker.rates {
      Int(to) < workers.size and any sender in workers[Int(to)].senders { Int(sender) == from }
    }
  }
}

pub type TaskError =
  | no_worker(task: Text)
  | two_times(task: Text, worker: Text)
  | negative_time(task: Text, worker: Text)

TaskError is Shown {
  fn text(self) -> Text {
    match self {
      :no_worker(task) => "no worker can run {task}"
      :two_times(task, worker) => "{task} has two running times on {worker}"
      :negative_time(task, worker) => "{task} has a negative running time on {worker}"
    }
  }
}

// Starts an empty job. Data moves between any two workers at this rate, unless set_rate changes it.
pub fn Job.new(default_rate: Rate) -> Job {
  claim result.workers.is_empty() and result.tasks.is_empty() and result.channels.is_empty()
  claim result.default_rate == default_rate

  Job { workers: [], tasks: [], channels: [], default_rate, directory: Directory() }
}

pub fn Job.add_worker(edit self, name: Str) -> WorkerId {
  claim identical(self, Job { ..old self, workers: @workers })
  claim Int(result) == old @workers.size and @workers[..Int(result)] == old @workers
  claim @workers.size == old @workers.size + 1 and @workers[result].name == name
  claim every task in @tasks { task.time_on(result) is none }

  // Its links have the default rate, in both directions, and the other links keep theirs.
  claim every from: WorkerId, to: WorkerId {
    if from <= result and to <= result {
      is_new = from == result or to == result
      @rate(from, to) == if is_new { @default_rate } else { (old self).rate(from, to) }
    }
  }

  @workers.push(Worker { name, rates: Map(), senders: [] })
  WorkerId(@workers.size - 1)
}

// Sets the rate in one direction only, in place of any earlier one.
pub fn Job.set_rate(edit self, from: WorkerId, to: WorkerId, rate: Rate) {
  require Int(from) < @workers.size and Int(to) < @workers.size
  claim identical(self, Job { ..old self, workers: @workers })
  claim @workers.size == old @workers.size
  claim every at, worker in @workers { worker.name == (old @workers)[at].name }
  claim @rate(from, to) == rate
  claim every sender: WorkerId, receiver: WorkerId {
    if Int(sender) < @workers.size and (sender, receiver) != (from, to) {
      @rate(sender, receiver) == (old self).rate(sender, receiver)
    }
  }

  if @workers[from].rates.put(to, rate) is none { @workers[to].senders.push(from) }
}

// Adds a channel, which covers each link from one of its senders to a different worker among its
// receivers. A transfer has to have all the channels that cover its link to itself.
pub fn Job.add_channel(edit self, name: Str, senders: Side, receivers: Side) -> ChannelId {
  require senders.is_within(@workers.size) and receivers.is_within(@workers.size)
  claim identical(self, Job { ..old self, channels: @channels, directory: @directory })
  claim Int(result) == old @channels.size and identical(@channels[..Int(result)], old @channels)
  claim @channels.size == old @channels.size + 1 and @channels[result].name == name
  claim every from: WorkerId, to: WorkerId {
    @channels[result].covers(from, to) == (from != to and senders.has(from) and receivers.has(to))
  }

  id = ChannelId(@channels.size)
  @channels.push(Channel.of(name, senders, receivers))
  @directory.add(@channels)
  id
}

// Adds a task, given its running time on each worker that may run it. Mark it repeatable only if
// running it on several workers does no harm, and gives the same result on each.
pub fn Job.add_task(
  edit self,
  name: Str,
  times: [(WorkerId, Int)],
  is_repeatable: Bool = false,
) -> TaskId fails TaskError {
  require times.all(((worker, _)) => Int(worker) < @workers.size)

  // A task is refused for just these reasons, and then nothing changes.
  claim fails
    == (times.is_empty()
      or times.any(((_, time)) => time < 0)
      or not times.all_distinct(((worker, _)) => worker))
  claim if fails { identical(self, old self) }

  claim identical(self, Job { ..old self, tasks: @tasks })
  claim if succeeds {
    Int(result) == old @tasks.size
      and @tasks.size == old @tasks.size + 1
      and @tasks[..Int(result)] == old @tasks
  }

  claim if succeeds {
    @tasks[result].name == name
      and @tasks[result].inputs.is_empty()
      and @tasks[result].earliest_start == 0
      and @tasks[result].is_repeatable == is_repeatable
      and every worker: WorkerId, time: Ticks {
        (@tasks[result].time_on(worker) == time) == times.has((worker, time))
      }
  }

  if times.is_empty() { fail :no_worker(name) }

  var by_worker = List<(WorkerId, Ticks)>()
  for (worker, time) in times.sorted_by(((worker, _)) => worker) {
    if by_worker.last()?.0 == worker { fail :two_times(name, @workers[worker].name) }
    if time < 0 { fail :negative_time(name, @workers[worker].name) }
    by_worker.push((worker, time))
  }

  @tasks.push(Task { name, is_repeatable, inputs: [], earliest_start: 0, times: by_worker })
  TaskId(@tasks.size - 1)
}

// Says that `to` needs this much data from `from`. The tasks may have been added in either order.
pub fn Job.add_edge(edit self, from: TaskId, to: TaskId, size: DataSize) {
  require Int(from) < @tasks.size and Int(to) < @tasks.size
  claim @tasks[to].inputs == old @tasks[to].inputs + [Input { task: from, size }]

  // Nothing else changes.
  claim identical(self, Job { ..old self, tasks: @tasks })
  claim @tasks
    == (old @tasks).with_item_at(Int(to), Task { ..old @tasks[to], inputs: @tasks[to].inputs })

  @tasks[to].inputs.push(Input { task: from, size })
}

// Says that no run of the task may start before this time, in place of any that was set before.
pub fn Job.set_earliest_start(edit self, task: TaskId, time: Ticks) {
  require Int(task) < @tasks.size
  claim identical(self, Job { ..old self, tasks: @tasks })
  claim @tasks
    == (old @tasks).with_item_at(Int(task), Task { ..old @tasks[task], earliest_start: time })

  @tasks[task].earliest_start = time
}

// Returns none if the worker isn't eligible.
pub fn Task.time_on(self, worker: WorkerId) -> Ticks? {
  claim if result is some(time) {
    @times.has((worker, time))
  } else {
    every (eligible, _) in @times { eligible != worker }
  }

  // If every worker is eligible, there's no need to search.
  if @times.get(Int(worker)) is some((found, time)) and found == worker { return time }

  (found, time) = try @times.get(@times.partition_point(((other, _)) => other < worker))
  if found == worker { time } else { none }
}

pub fn Job.rate(self, from: WorkerId, to: WorkerId) -> Rate {
  require Int(from) < @workers.size
  claim never panics

  @workers[from].rates.get(to) else @default_rate
}

// Whether a transfer holds a channel. One of size 0 holds none.
pub spec fn Job.holds(
  self,
  size: DataSize,
  from: WorkerId,
  to: WorkerId,
  channel: ChannelId,
) -> Bool {
  opaque

  claim not result or (size > 0 and from != to and @channels.size > 0)

  size > 0 and Int(channel) < @channels.size and @channels[channel].covers(from, to)
}

// Whether it holds any, and so may have to queue.
pub spec fn Job.queues(self, size: DataSize, from: WorkerId, to: WorkerId) -> Bool {
  any channel: ChannelId { @holds(size, from, to, channel) }
}

// The channels that it holds, in the order that they were added.
pub inline fn Job.route(self, size: DataSize, from: WorkerId, to: WorkerId) -> List<ChannelId> {
  claim never panics
  claim every channel: ChannelId { result.has(channel) == @holds(size, from, to, channel) }
  claim every later in 0..result.size {
    every earlier in 0..later { result[earlier] < result[later] }
  }

  claim result.is_empty() != @queues(size, from, to)

  if size == 0 or from == to or @channels.is_empty() { return [] }
  @directory.covering(@channels, from, to)
}

// Channels that it holds whichever other worker sends it, such as a network or a receiving port.
internal fn Job.shared_route(self, size: DataSize, to: WorkerId) -> List<ChannelId> {
  claim never panics
  claim size > 0 or result.is_empty()
  claim every channel in result {
    every from: WorkerId { from == to or @holds(size, from, to, channel) }
  }

  if size == 0 or @channels.is_empty() { return [] }
  @directory.covering_all_into(@channels, to)
}

// Whether this much data can get from one worker to another in this many ticks.
pub spec fn Job.can_move(self, size: DataSize, from: WorkerId, to: WorkerId, ticks: Int) -> Bool {
  ticks >= 0
    and (from == to
      or Int(from) < @workers.size and size * @rate(from, to).ticks <= ticks * @rate(from, to).size)
}

// The fewest ticks in which it can, however many that is.
pub spec fn Job.transfer_time(self, size: DataSize, from: WorkerId, to: WorkerId) -> Int {
  opaque

  claim result >= 0 and (from != to or result == 0)
  claim result > 0 or size == 0 or from == to or Int(from) >= @workers.size

  if from == to or Int(from) >= @workers.size { return 0 }
  (size * @rate(from, to).ticks).ceil_div(@rate(from, to).size)
}

proof fn moving_takes_the_transfer_time(
  job: Job,
  size: DataSize,
  from: WorkerId,
  to: WorkerId,
  ticks: Int,
) {
  about job.can_move(size, from, to, ticks)
  claim if Int(from) < job.workers.size {
    job.can_move(size, from, to, ticks) == (ticks >= job.transfer_time(size, from, to))
  }
}

// When data that's ready on one worker at `sent` reaches another. A transfer takes a whole number
// of ticks, and data that stays on its worker takes none. Returns none if the time doesn't fit in
// an Int, so that a very slow link rules out only the plans that would use it.
pub fn Job.arrival(self, size: DataSize, from: WorkerId, to: WorkerId, sent: Ticks) -> Ticks? {
  require Int(from) < @workers.size
  claim never panics
  claim if result is some(arrival) {
    @can_move(size, from, to, arrival - sent) and not @can_move(size, from, to, arrival - sent - 1)
  } else {
    not @can_move(size, from, to, Int.max_value() - sent)
  }

  spec exact = sent + @transfer_time(size, from, to)
  claim if result is some(arrival) { arrival == exact } else { exact > Int.max_value() }

  if from == to { return sent }

  rate = @rate(from, to)
  delay = try size.mul_div(rate.ticks, rate.size, :ceiling)
  try sent.checked_add(delay)
}

// Whether that arrival is by `due`. The search for repeats asks this so often that it pays to
// answer without a division.
pub fn Job.arrives_by(
  self,
  size: DataSize,
  from: WorkerId,
  to: WorkerId,
  sent: Ticks,
  due: Ticks,
) -> Bool {
  require Int(from) < @workers.size
  claim never panics
  claim result == (@arrival(size, from, to, sent) is some(arrival) and arrival <= due)
  claim result == (sent + @transfer_time(size, from, to) <= due)

  if sent > due { return false }
  if from == to { return true }

  rate = @rate(from, to)
  i128(size) * rate.ticks <= i128(due - sent) * rate.size
}
