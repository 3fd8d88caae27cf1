# Notes

## Open questions about the spec
None.

## Rules that must always hold
1. No task starts before all its inputs have reached its worker.
2. No run starts before its task's earliest start, and that includes repeats.
3. No worker runs two tasks at once.
4. Every task runs, on a worker that is eligible for it, for the time that it takes there.
5. Only tasks marked repeatable are ever duplicated.
6. The result is never slower than running everything on one worker able to do it all, in
   whichever order is quickest there, given the earliest starts.
7. The transfers are exactly those that the timetable needs.
8. No channel carries two transfers at once, and no transfer leaves before its data is ready.
9. The chain of waits leads from time 0 to the finish. If its first run waited for its earliest
   start, that accounts for the time since 0. Each wait of a run or a transfer is real.
10. A job is refused for a cycle exactly when it has one. Any other gets a plan, unless it would be
    too long on every single worker, and also with its tasks taking turns (see README.md).
11. Scheduling never panics, and always ends.
12. A job holds just the times, rates, edges, channels and earliest starts that it was given.
13. Time and memory follow what a job lists, and not all the pairs that it could have listed. A task
    costs nothing on a worker that can't run it, and a channel costs as much as its lists. A link
    with the default rate costs nothing until a transfer is tried on it, even one that isn't kept.
14. A program that imports the package can be proved and released, with no claim dropped, weakened
    or assumed.

## Other rules that a user would notice
- The plan with repeats is returned only if it finishes sooner than the other two.
- A single worker that keeps to rank order fills idle time. If it leaves that order, the tasks go by
  earliest start, and a task counts as starting no sooner than any that it depends on.
- If a task would finish at the same time on several workers, one that needs no repeats is preferred
  to one that was added before it.
- A task with an earliest start may get more repeats than it needs.
- A task that takes no time still needs its worker, so it can go between runs but not inside one.
  It may not move up: on one worker, it can be left after a run that it could have gone before.
- If only a task's repeats are used, its first run is dropped. Its transfers go with it, and
  whatever queued behind them moves up. The idle time that it leaves may stay unfilled, since no
  task is placed again.
- An input comes from an earlier run on the same worker if there is one. If it's sent, its task has
  more than 128 runs, and a queue makes several of them tie, it may come from any of those.
- An input is sent, though its task has a run on the same worker, only if it's needed before that
  run ends. Otherwise the task's other inputs are booked without it. But one of size 0 may be sent
  though that run ends on the very tick that it's needed.
- Inputs that are ready together are booked in edge order, and none moves one that's booked already.
  An input with several sources is ready when the first of them finishes.
- A transfer that moves up may pass one that was ahead of it, or change to a quicker source. It
  never delays another.
- If a transfer's data and channels come free together, its wait names the data.
- A transfer of size 0 is listed, and takes no time.
- A worker that a channel lists twice counts once, and an empty list covers nothing.
- An edge from a task to itself is a cycle. If a job has several cycles, only one is reported.
- Names are only labels, and needn't be different. A job with no tasks finishes at 0.
- If several chains of waits reach the finish, only one is returned.
- The same job always gives the same plan.
- A rate from a worker to itself has no effect.
