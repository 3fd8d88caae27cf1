# placement
Places a graph of tasks on workers of different speeds. It weighs parallel work against transfer
delays, and repeats a task when that beats sending its result. You get a timetable, the transfers,
and the chain of waits that determines the finish.

Add it to a Stet project with `stet add PATH/TO/THIS/FOLDER local/placement`.

```stet
import local/placement { Job, Rate }

fn main() {
  var job = Job(Rate { size: 10 })  // Links move 10 units of data a tick.
  cpu = job.add_worker("cpu")
  gpu = job.add_worker("gpu")

  // Each task lists its running time on the workers that may run it.
  decode = job.add_task("decode", [(cpu, 2), (gpu, 3)], is_repeatable: true)
  index = job.add_task("index", [(cpu, 20)])
  train = job.add_task("train", [(cpu, 90), (gpu, 25)])
  job.add_edge(decode, index, size: 500)
  job.add_edge(decode, train, size: 500)

  plan = placement.schedule(job)
  for run in plan.runs {
    name = job.tasks[run.task].name
    Console.print("{run.start}-{run.finish} {name} on {job.workers[run.worker].name}")
  }
}
```
Sending the decoded data would take 50 ticks, so both workers decode it:
```text
0-2 decode on cpu
0-3 decode on gpu
2-22 index on cpu
3-28 train on gpu
```
[demo/main.stet](demo/main.stet) also prints the transfers and the chain of waits. Build it with
`stet build demo/main.stet -o tmp/demo`, and run `tmp/demo`.

## Describing a job
Times are whole *ticks* and sizes are whole units, and you choose what each stands for. Either may
be 0. A transfer is rounded up to a whole tick, so pick a tick that's small beside your tasks.

| Call | What it does |
|-|-|
| `Job(rate)` | Starts a job, with a default rate between any two workers. `Rate { size: 2, ticks: 3 }` moves 2 units every 3 ticks. |
| `add_worker(name)` | Returns the worker's id. |
| `set_rate(from, to, rate)` | Sets the rate in one direction. |
| `add_task(name, times, is_repeatable)` | Returns the task's id. It fails if `times` is empty, names a worker twice or has a negative time. |
| `add_edge(from, to, size)` | Says that `to` needs this much data from `from`. |
| `schedule(job)` | Returns a `Plan`. It fails with `:cycle(names)`, or with `:too_long` if it finds no plan whose times fit in an Int. |

A negative size, a rate with a number below 1 or an id that the job doesn't have causes a panic. To
test numbers from outside first, use `DataSize.of(n)` and compare a rate's numbers with 1.

## Reading a plan
| Field | What it holds |
|-|-|
| `finish` | When the last run ends. |
| `runs` | The timetable, in order of start. Each has its `task`, `worker`, `start` and `finish`, the `sources` of its inputs, and what it `waited_for`: `:nothing`, `:worker(run)`, `:input(run)` or `:transfer(transfer)`. |
| `transfers` | Each input that moves between workers, with its `from_run`, `to_run`, `input`, `size`, `start` and `finish`. |
| `chain` | The runs that determine the finish. The first starts at 0, and each of the others waited for the one before it. |

Runs are referred to by their positions in `runs`.

## How it decides
It ranks tasks by the work remaining after them, and puts each where it would finish earliest,
filling idle gaps (the HEFT heuristic). If any task is repeatable, it does that a second time, and
lets a worker run earlier tasks again, even a whole pipeline of them, when that lets the next
one finish sooner. It returns the fastest of those two plans and the best single worker. That's a
good plan, and not always the best possible.

On 16 workers, the jobs in [bench/](bench/main.stet) take up to 2.5 s for 100,000 tasks, and up to
25 s and about 1 GB for a million. Looking for repeats can take time that's quadratic in the tasks,
if most are repeatable and data is very costly to move. The slowest cases seen were 20 s for 4,000
such tasks on 256 workers, and 5 s for a pipeline of 30,000 on two.

## What's proved, checked and tested
These are proved of every plan that `schedule` returns. [src/rules.stet](src/rules.stet) has the
definitions.
- No task starts before all its inputs have reached its worker.
- No worker runs two tasks at once, and each run lasts as long as its task takes on that worker.
- The plan is never slower than any one worker that can run every task. If there's such a worker,
  and its total fits in an Int, the job isn't refused as too long.
- The transfers are exactly the inputs that cross between workers, each listed once and taking the
  fewest ticks that its rate allows.
- The chain leads from time 0 to the finish, and each wait ends just as the run that waited starts.

These are checked on every call, which would panic rather than return a plan that broke one: every
task runs, after its inputs and on an eligible worker, and only repeatable tasks are duplicated.

The rest is only tested, on examples and on thousands of random jobs:
- A job without a cycle gets a plan, unless it's too long, and nothing panics.
- The ranks and placements match the example in the HEFT paper, and the placements match a plain
  scheduler. The choice of repeats is compared with trying every set of them.
- Marking tasks repeatable never makes a plan slower, no run goes unused, and runs are in order.
- A job holds the times, rates and edges that it was given. Only parts of that are proved.
