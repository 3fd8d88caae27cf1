# placement
This package decides where and when to run a graph of tasks, on workers of different speeds.
Spreading work across machines helps only if moving the data doesn't eat the gain. So it weighs
parallel work against transfer delays, and runs a task again where that beats sending its result.

You describe a *job*: how long each task takes on each worker, how much data it needs from other
tasks, and how fast the links are. You get back a *plan*, with a timetable, the transfers, and the
chain of waits that determines the finish. The package doesn't run the tasks itself.

A plan is proved to be valid, and never slower than one worker doing it all. It isn't always the
best possible. [What's proved](#whats-proved) and [Limits](#limits) have the details.

## Planning a job
Add the package to a Stet project with `stet add PATH/TO/THIS/FOLDER local/placement`. Then build a
job, and pass it to `schedule`:
```stet
import local/placement { Job, Rate }

fn main() {
  var job = Job(Rate { size: 10 })  // Links move 10 units of data a tick.
  cpu = job.add_worker("cpu")
  gpu = job.add_worker("gpu")

  // Each task lists its running time on the workers that may run it.
  decode = job.add_task("decode", [(cpu, 2), (gpu, 3)], is_repeatable: true)
  index = job.add_task("index", [(cpu, 20)])
  train = job.add_task("train", [(cpu, 90), (gpu, 25)])
  job.add_edge(decode, index, size: 500)
  job.add_edge(decode, train, size: 500)

  plan = placement.schedule(job)
  for run in plan.runs {
    name = job.tasks[run.task].name
    Console.print("{run.start}-{run.finish} {name} on {job.workers[run.worker].name}")
  }
}
```
Sending the decoded data would take 50 ticks, so both workers decode it:
```text
0-2 decode on cpu
0-3 decode on gpu
2-22 index on cpu
3-28 train on gpu
```
[demo/main.stet](demo/main.stet) also prints the transfers and the chain of waits, with a wait for a
channel. Build it with `stet build demo/main.stet -o tmp/demo`, and run `tmp/demo`.

## Describing a job
Times are whole *ticks* and sizes are whole units, and you choose what each stands for. Either may
be 0. A transfer is rounded up to a whole tick, so pick a tick that's small beside your tasks.

| Call | What it does |
|-|-|
| `Job(rate)` | Starts a job, with a default rate between any two workers. `Rate { size: 2, ticks: 3 }` moves 2 units every 3 ticks. |
| `add_worker(name)` | Returns the worker's id. |
| `set_rate(from, to, rate)` | Sets the rate in one direction. |
| `add_channel(name, senders, receivers)` | Returns the id of a channel that some links share. See [Sharing links](#sharing-links). |
| `add_task(name, times, is_repeatable)` | Returns the task's id. Mark it repeatable only if it may safely run on several workers. It fails if `times` is empty, names a worker twice or has a negative time. |
| `add_edge(from, to, size)` | Says that `to` needs this much data from `from`. |
| `set_earliest_start(task, time)` | Says that the task can't start before this time. See [Starting later](#starting-later). |
| `schedule(job)` | Returns a `Plan`. It fails with `:cycle(names)`, or with `:too_long` if it finds no plan whose times fit in an Int. |

A negative size or earliest start, a rate with a number below 1 or an id that the job doesn't have
causes a panic. To test numbers from outside first, use `DataSize.of(n)` and `Ticks.of(n)`, and
compare a rate's numbers with 1.

Every pair of workers has a link. Each edge is sent separately, even if two carry the same data.

## Reading a plan
| Field | What it holds |
|-|-|
| `finish` | The time at which the last run ends. |
| `runs` | The timetable, in order of start. Each has its `task`, `worker`, `start` and `finish`, the `sources` of its inputs, and what it `waited_for`: `:nothing`, `:worker(run)`, `:input(run)`, `:transfer(transfer)` or `:earliest_start`. |
| `transfers` | Each input that moves between workers, with its `from_run`, `to_run`, `input`, `size`, `start` and `finish`, and what it `waited_for`: `:data`, or `:channel(channel, held_by)`. |
| `chain` | The runs that determine the finish. The first starts at 0 or waited for its earliest start, and each of the others waited for the one before it. If it waited for a transfer that queued, the one before it is the run whose data began that queue. |

Runs are referred to by their positions in `runs`, and `held_by` is a position in `transfers`.

A run names its earliest start only if no input arrives, and no earlier run on its worker ends, on
that tick. `waited_for.run()` gives the run that it waited for, if any, or the one that sent the
transfer. If that transfer queued, the chain may have another run before it.

## Reading a job back
A job can't be edited except by the calls above, but you can read what it holds.

| To find | Read |
|-|-|
| A name | `job.workers[worker].name`, and likewise in `job.tasks` and `job.channels`. |
| What a task was given | Its `is_repeatable`, its `earliest_start` and its `inputs`, each of which has a `task` and a `size`. |
| How long a task takes | `job.tasks[task].time_on(worker)`, which is none if that worker can't run it. |
| A link's rate | `job.rate(from, to)`. |
| When data would arrive, if it didn't queue | `job.arrival(size, from, to, sent)`, which is none if that doesn't fit in an Int. `job.arrives_by(size, from, to, sent, due)` says whether it's by `due`. |
| The channels that a transfer would hold | `job.route(size, from, to)`, in the order that they were added. `job.channels[channel].covers(from, to)` asks about one channel. |

## Starting later
Some tasks can't begin at once. If the licence for training isn't valid until tick 600, add this to
the first example before it's scheduled:
```stet
job.set_earliest_start(train, 600)
```
There's now time to send the decoded data, so it's only decoded once:
```text
0-2 decode on cpu
2-22 index on cpu
600-625 train on gpu
```
An earliest start is 0 unless it's set, and setting it again replaces it. It holds for the task's
repeats too. Other tasks may fill the idle time before it, and its inputs are sent without waiting
for it.

## Sharing links
Transfers slow each other only through *channels*. Without one, any number can cross a link at once,
each at its full rate. A channel carries one transfer at a time, and covers each link from one of
its senders to a different worker among its receivers. Either side is `:only` a list of workers, or
`:every_worker`, which includes those added later.

```stet
// A cable that both directions share. For one that sends both ways at once, add a channel for each.
_ = job.add_channel("cable", :only([cpu, gpu]), :only([cpu, gpu]))

// Ports: each worker sends one transfer at a time, and receives one at a time.
for worker in [cpu, gpu] {
  name = job.workers[worker].name
  _ = job.add_channel("out of {name}", :only([worker]), :every_worker)
  _ = job.add_channel("into {name}", :every_worker, :only([worker]))
}

// A shared network, which carries one transfer at a time in all.
_ = job.add_channel("network", :every_worker, :every_worker)
```
Several channels may cover one link. A transfer takes as long as its link's rate says, and holds all
of them from start to finish, while the workers go on computing. One of size 0 holds nothing. A
transfer may start on a channel on the tick that another ends.

To see which channel to upgrade, follow each queue on the chain back to its start:
```stet
for step in plan.chain {
  :transfer(last) = plan.runs[step].waited_for else continue
  var transfer = last
  while transfer.waited_for is :channel(channel, held_by) {
    Console.print("until {transfer.start}, a transfer waited for {job.channels[channel].name}")
    transfer = plan.transfers[held_by]
  }
}
```

## What's proved
These are proved of `schedule`, for every job. [src/rules.stet](src/rules.stet) has the definitions.
- It never panics, and it always ends. That says nothing about how much time or memory it takes.
- It fails with `:cycle` exactly when the job has one, and the names are those of a real cycle.
- Any other job gets a plan, unless both limits on the finish, below, are too large for an Int.

These are proved of every plan that it returns:
- Every task runs, on an eligible worker, for as long as it takes there.
- Only repeatable tasks are duplicated, and never on the same worker.
- No task starts before all its inputs have reached its worker.
- No run starts before its task's earliest start.
- No worker runs two tasks at once.
- The transfers are exactly the inputs that cross between workers, each listed once and taking the
  fewest ticks that its rate allows.
- No channel carries two transfers at once, and no transfer leaves before its data is ready.
- A transfer leaves just as its data is ready, or else just as the transfer that it names lets go of
  a channel that they both need. If several channels are let go then, it names the first.
- Whatever a run says that it waited for ends just as it starts. It names its earliest start only if
  its inputs had arrived, and its worker was free, before then.
- The chain leads from time 0, or from a wait for an earliest start, to the finish. It goes through
  any queues.
- The finish is within two limits:
  - *One worker.* No worker that can run every task would finish sooner alone, in any order that
    keeps to the edges and the earliest starts.
  - *Taking turns.* The tasks wouldn't finish sooner by going one at a time, from the latest of the
    earliest starts. In its turn, a task waits for its inputs to cross the slowest link, and then
    runs on its fastest worker. In a job with channels, those inputs cross one after another.

It's also proved that a job holds what it was given. Each call adds or sets just what it's asked to,
and leaves the other workers, rates, channels, tasks, times, edges and earliest starts as they were.
A link has the default rate until its own is set, and a channel covers just the links described
above. `add_task` fails for just the three reasons above, and then changes nothing. That these calls
don't panic on good input is only tested.

The proofs rely on the claims of Stet's standard library. A few of those, such as one on sorting,
are assumed and not proved.

When you release a program, Stet proves again the claims that it relies on, which takes a minute or
two.

## What's only tested
How good a plan is within those two limits is only tested, on examples and on thousands of random
jobs. So are the other things in this list:
- Each task goes where it would finish earliest, filling idle gaps. The search without repeats
  matches the example in the HEFT paper, and a plain scheduler, with and without channels and
  earliest starts. Finding one task's earliest slot is proved, but only for jobs with no channels.
- With channels, inputs are booked in the order that they're ready, and no transfer could arrive
  sooner by another gap or from another run.
- The choice of repeats, and of their worker, is compared with trying every set that the search
  [looks for](#repeats-that-it-misses). With queues, it's only tested on examples.
- A task with an earliest start does as well as with the repeats that it would get without one, and
  has repeats only if they beat sending.
- A channel doesn't change a plan if it covers no link that the job's tasks could use.
- A plan is never slower than it would be with no task marked repeatable.
- No run goes unused, and runs are in order of start.
- Ties are broken, and an input's source is picked, as this page and [NOTES.md](NOTES.md) say.
- Building a job with an id that it doesn't have, or a negative earliest start, causes a panic.
- A job with tens of thousands of workers, and few times and rates for each, is planned in modest
  time and memory. So is one with channels on each of them.
- So is a job in which a repeatable task gathers and then scatters, or feeds that many workers,
  unless it's one of the [slow jobs](#speed).
- A program that imports the package can be released, and the first example prints what's shown.
  [slow/release.sh](slow/release.sh) checks both, in a new project.

## How it decides
The package ranks tasks by the work remaining after them, and puts each where it would finish
earliest, filling idle gaps. This is the HEFT heuristic. If any task is repeatable, it makes a
second plan, in which a worker may run earlier tasks again, even a whole pipeline of them, when that
lets the next one finish sooner. It returns the fastest of those two plans and the best single
worker.

The single worker takes the tasks by rank, unless another order would finish sooner. It wins a tie
between plans, except in a job with any earliest start above 0. There the plan that's placed with no
repeats wins, so that one late task can't put all the others on a slow worker.

With channels, a task's inputs are booked in the order that they're ready. Each takes the earliest
gap that's free on all its channels, from whichever run gets it there first. A repeat is weighed
against that queued transfer, and its own inputs queue too.

## Limits
### Plans that could be better
The package places one task at a time, and doesn't look ahead. That has these effects:
- *A result may have far to go.* If no worker can do it all, a task may save one tick and then send
  its result over a very slow link, or the job may be refused as too long because of that. So a very
  slow rate isn't a safe way to say that there's no link.
- *A tie between workers goes to the one added first,* even if the task's data is on another. A late
  start makes such ties more common, since it hides the time that the inputs take to arrive.
- *Ranks ignore earliest starts,* though those count wherever a task or a repeat is placed. So a
  worker may be left idle before a late task, if the tasks of lower rank don't fit in that gap.
- *A repeat can take time that a later task needed.* So marking one more task repeatable can make a
  plan slower, though never slower than marking none.

### Repeats that it misses
The search doesn't look for every repeat that could help:
- It repeats a task only on the worker that needs the result, and not on a third with a faster link.
- It runs repeats in rank order, though one might fill idle time before another of higher rank, such
  as one that waits for its earliest start.
- It never counts on a repeat to finish before its task's first run.

With channels, it picks one set of repeats for each worker, by asking when each of the task's own
inputs would get through the booked transfers if it were sent alone. It then tries that set with
every queue counted, and keeps it if it's a gain. So it also misses some that a queue makes
worthwhile:
- It misses a repeat that pays only because a task's inputs queue behind each other, or behind those
  of its repeats.
- It misses a repeat further back, of a task whose result is late for another repeat only because of
  a queue.
- It misses another set of repeats on the same worker, when queues spoil the one that looked best.
- It misses a repeat that wouldn't help its own task, but would leave a channel free for a later
  one.

A task with more than 32 inputs is costly to try as a repeat, since each try books them all. So with
channels, once it has been tried on a worker for 16 tasks that got no repeats in the end, it's
usually skipped there, along with any set that includes it. It's tried again only for a task that
would otherwise finish later than all of those, by more than half their range. If they finished
between 100 and 300, that's after 400.

### Speed
Ordinary jobs are planned in about these times. Most are from [bench/main.stet](bench/main.stet) and
[bench/hubs.stet](bench/hubs.stet). *Ports* are a sending and a receiving channel on each worker.

| Job | Planning takes |
|-|-|
| 100,000 tasks on 16 workers | Up to 4 s. |
| The same, with earliest starts on a third of them | Up to 6 s, or 40 s with ports. |
| 100,000 tasks on 16 workers with ports | Up to 7 s, or 30 s if all are repeatable, and about 300 MB. |
| A million tasks on 16 workers | Up to 40 s and about 1 GB, or minutes with ports. |
| 100,000 tasks that are each pinned to one of 5,000 workers | 0.2 s and 40 MB. |
| A repeatable task that gathers from tens of thousands and feeds as many, or is repeated on 50,000 workers | Up to 3 s, which about doubles when the job does. |
| 100,000 tasks in 200 rounds of gathering, with ports | 19 s. |

A task is only tried on its eligible workers, and a channel costs as much as its lists, however many
links it covers.

Some jobs are slow to plan. In the first four of these, doubling the job can take four times as
long, or more. Marking fewer tasks repeatable avoids the first three.
- *Most tasks are repeatable, and data is very costly to move.* On 16 workers with no channels, a
  pipeline of 10,000 such tasks took 15 s, and a graph of 20,000 took 70 s.
- *A repeatable task gathers from thousands that are repeatable too,* and feeds thousands. With
  4,000 on each side, on 16 workers that share a network, it took 20 s.
- *A task is repeated on thousands of workers with sending ports, and is also sent to thousands.*
  That happens if those others can't run it or are busy, or if the tasks that need it start late.
  Each transfer then looks through the runs for a free port, and 10,000 workers took 50 s. Ports or
  not, an input also looks at each worker that has a rate of its own to the receiver.
- *A task has thousands of inputs and thousands of eligible workers,* since each input is timed to
  each worker. With 10,000 of both, it took 13 s.
- *There's a cable for each pair of hundreds of workers.* On 300 workers, 5,000 tasks that could run
  anywhere took 30 s, with none repeatable.
- *With ports, a few tasks each gather from much of the job.* 100,000 tasks on 16 workers took up to
  19 s, with none repeatable.

## Changing the package
[src/README.md](src/README.md) says which file does what. [NOTES.md](NOTES.md) has the rules that
must always hold, and the finer ones that this page leaves out.
