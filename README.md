# placement
Places a graph of tasks on workers of different speeds. It weighs parallel work against transfer
delays, and repeats a task when that beats sending its result. You get a timetable, the transfers,
and the chain of waits that determines the finish.

Add it to a Stet project with `stet add PATH/TO/THIS/FOLDER local/placement`.

```stet
import local/placement { Job, Rate }

fn main() {
  var job = Job(Rate { size: 10 })  // Links move 10 units of data a tick.
  cpu = job.add_worker("cpu")
  gpu = job.add_worker("gpu")

  // Each task lists its running time on the workers that may run it.
  decode = job.add_task("decode", [(cpu, 2), (gpu, 3)], is_repeatable: true)
  index = job.add_task("index", [(cpu, 20)])
  train = job.add_task("train", [(cpu, 90), (gpu, 25)])
  job.add_edge(decode, index, size: 500)
  job.add_edge(decode, train, size: 500)

  plan = placement.schedule(job)
  for run in plan.runs {
    name = job.tasks[run.task].name
    Console.print("{run.start}-{run.finish} {name} on {job.workers[run.worker].name}")
  }
}
```
Sending the decoded data would take 50 ticks, so both workers decode it:
```text
0-2 decode on cpu
0-3 decode on gpu
2-22 index on cpu
3-28 train on gpu
```
[demo/main.stet](demo/main.stet) also prints the transfers and the chain of waits. Build it with
`stet build demo/main.stet -o tmp/demo`, and run `tmp/demo`.

## Describing a job
Times are whole *ticks* and sizes are whole units, and you choose what each stands for. Either may
be 0. A transfer is rounded up to a whole tick, so pick a tick that's small beside your tasks.

| Call | What it does |
|-|-|
| `Job(rate)` | Starts a job, with a default rate between any two workers. `Rate { size: 2, ticks: 3 }` moves 2 units every 3 ticks. |
| `add_worker(name)` | Returns the worker's id. |
| `set_rate(from, to, rate)` | Sets the rate in one direction. |
| `add_task(name, times, is_repeatable)` | Returns the task's id. It fails if `times` is empty, names a worker twice or has a negative time. |
| `add_edge(from, to, size)` | Says that `to` needs this much data from `from`. |
| `schedule(job)` | Returns a `Plan`. It fails with `:cycle(names)`, or with `:too_long` if it finds no plan whose times fit in an Int. |

A negative size, a rate with a number below 1 or an id that the job doesn't have causes a panic. To
test numbers from outside first, use `DataSize.of(n)` and compare a rate's numbers with 1.

## Reading a plan
| Field | What it holds |
|-|-|
| `finish` | When the last run ends. |
| `runs` | The timetable, in order of start. Each has its `task`, `worker`, `start` and `finish`, the `sources` of its inputs, and what it `waited_for`: `:nothing`, `:worker(run)`, `:input(run)` or `:transfer(transfer)`. |
| `transfers` | Each input that moves between workers, with its `from_run`, `to_run`, `input`, `size`, `start` and `finish`. |
| `chain` | The runs that determine the finish. The first starts at 0, and each of the others waited for the one before it. |

Runs are referred to by their positions in `runs`.

## How it decides
It ranks tasks by the work remaining after them, and puts each where it would finish earliest,
filling idle gaps (the HEFT heuristic). If any task is repeatable, it does that a second time, and
lets a worker run earlier tasks again, even a whole pipeline of them, when that lets the next
one finish sooner. It returns the fastest of those two plans and the best single worker. That's a
good plan, and not always the best possible.

On 16 workers, the jobs in [bench/](bench/main.stet) take up to 4 s for 100,000 tasks, and up to
40 s and about 1 GB for a million. A task is only tried on its eligible workers, so 100,000 that are
each pinned to one of 5,000 workers take 0.2 s and 40 MB.

Looking for repeats can take time that's quadratic in the tasks, if most are repeatable and data is
very costly to move. On 16 workers, a pipeline of 10,000 such tasks took 15 s, and a graph of 20,000
took 70 s. Marking fewer tasks repeatable avoids that.

## What's proved and what's tested
These are proved of `schedule`, for every job. [src/rules.stet](src/rules.stet) has the definitions.
- It never panics, and it always ends. That says nothing about how much time or memory it takes.
- It fails with `:cycle` exactly when the job has one, and the names are those of a real cycle.
- Any other job gets a plan, unless both of the limits below are too large for an Int.

These are proved of every plan that it returns:
- Every task runs, on an eligible worker, for as long as it takes there.
- Only repeatable tasks are duplicated, and never on the same worker.
- No task starts before all its inputs have reached its worker.
- No worker runs two tasks at once.
- The transfers are exactly the inputs that cross between workers, each listed once and taking the
  fewest ticks that its rate allows.
- The chain leads from time 0 to the finish, and each wait ends just as the run that waited starts.
- The finish is within two limits. One is the time on any single worker that can run every task.
  The other is the time that the tasks would take one after another, each on its fastest worker,
  and each first waiting for its inputs to cross the slowest link.

It's also proved that a job holds what it was given. Each call adds or sets just what it's asked to,
and leaves the other workers, rates, tasks, times and edges as they were. A link has the default
rate until its own is set. `add_task` fails for just the three reasons above, and then changes
nothing.

The proofs rely on the claims of Stet's standard library. A few of those, such as one on sorting,
are assumed and not proved.

How good a plan is within those limits is only tested, on examples and on thousands of random jobs.
So are the other things in this list:
- The ranks and placements match the example in the HEFT paper, and the placements match a plain
  scheduler. The step that finds a task's earliest slot on any worker is proved, but the plan that
  comes of those steps is only tested.
- The choice of repeats, and of their worker, is compared with trying every set of them.
- Marking tasks repeatable never makes a plan slower, no run goes unused, and runs are in order.
- Ties are broken as [NOTES.md](NOTES.md) says, and an input comes from the run that it says.
- Building a job with an id that it doesn't have causes a panic.
- A job with tens of thousands of workers, and few times and rates for each, is planned in modest
  time and memory.
