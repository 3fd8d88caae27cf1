# Notes

## Open questions about the spec
- **Can transfers slow each other down?** The spec gives only a rate, so they don't: any number
  may be under way at once, each at its full rate, and none takes a worker's time.
- **Can two workers have no link?** Here every pair has a rate, which is the job's default unless
  it was set. With missing links, even finding a plan that works would be a hard search.
- **Do two edges from one task carry the same data?** Each edge has its own size, so each is sent
  separately, even to the same worker.

## Rules that must always hold
1. No task starts before all its inputs have reached its worker.
2. No worker runs two tasks at once.
3. Every task runs, on a worker that is eligible for it, for the time that it takes there.
4. Only tasks marked repeatable are ever duplicated.
5. The result is never slower than running everything on one worker able to do it all.
6. The transfers are exactly those that the timetable needs.
7. The chain of waits leads from time 0 to the finish, and each wait in it is real.
8. A job is refused for a cycle exactly when it has one. Any other gets a plan, unless it would be
   too long on every single worker, and also with its tasks taking turns (see README.md).
9. Scheduling never panics, and always ends.
10. A job holds just the times, rates and edges that it was given.

## Other rules that a user would notice
- Of plans that finish together, one worker beats spreading out, and no repeats beats repeats.
- If a task would finish at the same time on several workers, it goes to the one added first.
- A task that takes no time still needs its worker, so it can go between two runs but not inside one.
- A task runs at most once on each worker. If only its repeats are used, its first run is dropped.
- An input comes from an earlier run on the same worker if there is one, and otherwise from the run
  that gets it there first.
- A transfer of size 0 is listed, and takes no time.
- Two tasks may have several edges between them, and each is sent. An edge to itself is a cycle.
- If a job has several cycles, only one is reported.
- Names are only labels, and needn't be different. A job with no tasks finishes at 0.
- If several chains of waits reach the finish, only one is returned.
- The same job always gives the same plan.
- Repeats for a task run in rank order, and none is counted on to finish before its own task's first
  run. So a repeat that would help only otherwise is missed.
