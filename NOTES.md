# Notes

## Open questions about the spec
- **Should the search for repeats give up to save time?** It doesn't, so it can be quadratic (see
  README.md). A limit on how far back it looks would bound that. But it would miss the long repeats
  that avoid the costliest transfers, so it would have to be the caller's choice.
- **Must every repeat that beats sending be found?** Here a task's repeats run on its own worker, in
  rank order, and none is counted on to finish before its task's first run. Each limit keeps the
  search quick, and each misses some repeats, even in a job of four tasks or fewer:
  - A repeat could fill idle time before one of higher rank. One job takes 150 ticks and not 102.
  - It could run on a third worker that has a faster link. One takes 102 and not 4.
  - It could beat its first run, since its input was repeated later. One takes 102 and not 52.
- **Should a placement look ahead to where its result has to go?** The spec says to finish earliest,
  so it doesn't. If no worker can do it all, a task may save one tick and then send its result over
  a very slow link. If that overflows, the job is refused as too long though a short plan exists.
- **Can transfers slow each other down?** The spec gives only a rate, so they don't: any number
  may be under way at once, each at its full rate, and none takes a worker's time.
- **Can two workers have no link?** Here every pair has a rate, which is the job's default unless
  it was set. With missing links, even finding a plan that works would be a hard search. A very slow
  rate isn't a safe substitute, because a placement doesn't look ahead, and because ranks use the
  mean of all links, even those of workers that run nothing.
- **Do two edges from one task carry the same data?** Each edge has its own size, so each is sent
  separately, even to the same worker.

## Rules that must always hold
1. No task starts before all its inputs have reached its worker.
2. No worker runs two tasks at once.
3. Every task runs, on a worker that is eligible for it, for the time that it takes there.
4. Only tasks marked repeatable are ever duplicated.
5. The result is never slower than running everything on one worker able to do it all.
6. The transfers are exactly those that the timetable needs.
7. The chain of waits leads from time 0 to the finish, and each wait in it is real.
8. A job is refused for a cycle exactly when it has one. Any other gets a plan, unless it would be
   too long on every single worker, and also with its tasks taking turns (see README.md).
9. Scheduling never panics, and always ends.
10. A job holds just the times, rates and edges that it was given.
11. Planning spends no time or memory on a task for a worker that can't run it, or on a link that
    has the default rate and carries nothing.

## Other rules that a user would notice
- Of plans that finish together, one worker beats spreading out, and no repeats beats repeats.
- If a task would finish at the same time on several workers, it goes to one that needs no repeats
  if there is one, and then to the one added first.
- A task that takes no time still needs its worker, so it can go between runs but not inside one.
- A task runs at most once on each worker. If only its repeats are used, its first run is dropped.
- An input comes from an earlier run on the same worker if there is one, and otherwise from the run
  that gets it there first.
- A transfer of size 0 is listed, and takes no time.
- Two tasks may have several edges between them, and each is sent. An edge to itself is a cycle.
- If a job has several cycles, only one is reported.
- Names are only labels, and needn't be different. A job with no tasks finishes at 0.
- If several chains of waits reach the finish, only one is returned.
- The same job always gives the same plan.
- A rate from a worker to itself has no effect.
