# Notes

## Open questions about the spec
None.

## Rules that must always hold
1. No task starts before all its inputs have reached its worker.
2. No worker runs two tasks at once.
3. Every task runs, on a worker that is eligible for it, for the time that it takes there.
4. Only tasks marked repeatable are ever duplicated.
5. The result is never slower than running everything on one worker able to do it all, in
   whichever order is quickest there, given the earliest starts.
6. The transfers are exactly those that the timetable needs.
7. The chain of waits leads from time 0 to the finish. If its first run waited for its earliest
   start, that accounts for the time since 0. Each wait of a run or a transfer is real.
8. A job is refused for a cycle exactly when it has one. Any other gets a plan, unless it would be
   too long on every single worker, and also with its tasks taking turns (see README.md). In a job
   with channels, a task's inputs take turns too. The turns begin at the latest earliest start.
9. Scheduling never panics, and always ends.
10. A job holds just the times, rates, edges, channels and earliest starts that it was given.
11. Planning spends no time or memory on a task for a worker that can't run it, or on a link that
    has the default rate and on which no transfer was tried. A link on which one was tried may cost
    time and memory, even if it ends up carrying nothing.
12. No channel carries two transfers at once, and no transfer leaves before its data is ready.
13. A channel's cost follows the lists that it was given, and not how many links it covers.
14. A job with no channels gets the plan that it would if there were no such thing, as quickly.
15. No run starts before its task's earliest start, and that includes repeats.
16. A job that sets no earliest start gets the plan that it would if there were no such thing, as
    quickly.
17. A program that imports the package can be proved and released, with no claim dropped, weakened
    or assumed.

## Other rules that a user would notice
- Of plans that finish together, no repeats beats repeats, and one worker beats spreading out. But
  if any earliest start is above 0, placing each task where it finishes earliest, with no repeats,
  beats one worker.
- A single worker takes the tasks by rank, filling idle time, unless another order is quicker. Then
  they go by earliest start, and a task counts as starting no sooner than any that it depends on.
- If a task would finish at the same time on several workers, it goes to one that needs no repeats
  if there is one, and then to the one added first, even if that takes it away from its data.
- A task with an earliest start finishes at least as soon as it would with the repeats that it would
  get without one. It may get more of those than it needs, but none if sending is as quick.
- A task that takes no time still needs its worker, so it can go between runs but not inside one.
  It may not move up: on one worker, it can be left after a run that it could have gone before.
- A task runs at most once on each worker. If only its repeats are used, its first run is dropped.
  Its transfers go with it, and whatever queued behind them moves up. The idle time that it leaves
  may stay unfilled, since no task is placed again.
- An input comes from an earlier run on the same worker if there is one, and otherwise from the run
  that gets it there first, queue included. If its task has more than 128 runs, and a queue makes
  several of them tie, it may come from any of those.
- A worker that a channel lists twice counts once, and an empty list covers nothing.
- One transfer may start on a channel on the tick that another ends.
- Inputs that are ready together are booked in edge order, and none moves one that's booked already.
  An input with several sources is ready when the first of them finishes.
- An input is sent, though its task has a run on the same worker, only if it's needed before that
  run ends. Otherwise the task's other inputs are booked without it. But one of size 0 may be sent
  though that run ends on the very tick that it's needed.
- A transfer that moves up may pass one that was ahead of it, or change to a quicker source. It
  never delays another.
- If a transfer's data and channels come free together, its wait names the data, and otherwise the
  channel that was added first.
- A transfer of size 0 is listed, takes no time and never queues.
- `Wait.run()` gives the run that sent a transfer. If that queued, the chain may have another run
  before it.
- Two tasks may have several edges between them, and each is sent. An edge to itself is a cycle.
- If a job has several cycles, only one is reported.
- Names are only labels, and needn't be different. A job with no tasks finishes at 0.
- If several chains of waits reach the finish, only one is returned.
- The same job always gives the same plan.
- A rate from a worker to itself has no effect.
