# Reviews

## 2027-01-09, after earliest starts
Jobs are written as in TICKET.md: "p (A 3)" is a task that only A can run, in 3 ticks, "p>x 4" is an
edge of size 4, and "x from 10" is an earliest start. Links move 1 unit a tick.

**Tried,** through a caller that isn't committed:
- 240,000 random jobs of up to 45 tasks, with ties, zeros, channels, repeats and earliest starts.
  A separately written checker found no plan that was invalid, or slower than one worker. Where no
  ranks tied, none was slower than a separately written plain scheduler's either.
- 96,000 jobs with one thing changed: another task marked repeatable, a channel added, one earliest
  start set, or all of them put off by the same time.
- About 850 large jobs, timed at several sizes, with up to 400,000 tasks or 50,000 workers.
- README.md's examples in a new project, times near the largest Int, and the gaps listed below.

### Bugs
**1. One repeatable task that feeds many workers makes planning take minutes.** There are N workers.
Repeatable `setup` takes 10 on each. Each worker has one task of 100 that only it can run, with an
edge of size 1000 from `setup`.

It should take seconds at most. README.md says that a job with tens of thousands of workers, and few
times for each, is planned in modest time, with or without channels. It warns of quadratic time only
if most tasks are repeatable, and here just one is. The plans are right (`setup` runs on every
worker), but the time grows fourfold each time that N doubles:

| Job | `schedule` took | With `setup` not repeatable |
|-|-|-|
| 12,500 workers | 6.5 s | 0.01 s |
| 25,000 workers | 32 s | 0.02 s |
| 50,000 workers | 136 s | 0.02 s |
| 20,000 workers, each with a sending and a receiving port | 69 s | 0.09 s |
| 5,000 workers with ports, and 20 tasks on each | 75 s | 0.26 s |

**2. Marking another task repeatable can make the plan slower.** Repeatable a (A 2, B 5), b (A 3,
B 8), y (B 3), x (B 3), with a>x 20 and b>y 5. The finish is 11. Mark b repeatable too, and it's 19,
with everything on B. It should still be 11 or less, since README.md said "Marking tasks repeatable
never makes a plan slower". That holds only against marking none, which is what the test compares.
This review changes README.md to say so. If the owner accepts that, there's nothing more to fix.

### For the owner to decide
1. **An earliest start can switch off repeats that a queue needs.** Ten repeatable tasks (A 1, B 11)
   each send 100 to x (B 1). There's also z (A 1), and a channel from A to B. The finish is 102,
   with x at 101. With x from 110, the same runs would finish at 111, but the plan finishes at 1002.
   It's the first miss that README.md lists for queues, though that doesn't say that a small
   earliest start can bring it on, or how much it can cost.
2. **One late task can put a whole job on its slowest worker.** Eight tasks (A 100, B 10, C 10, D
   10) and one that takes 1 anywhere finish at 30. Give that one an earliest start of 2000, and all
   eight run on A, until 800. The finish is 2001 either way, and NOTES.md gives a tie to one worker.
   But the ticket says that each task still goes where it would finish earliest.
3. **Rank order can leave a worker idle for a long time** (NOTES.md's open question). p (A 100) from
   98, q (A 99) and z (B 1) finish at 297, and with q first they'd finish at 199. Without z they do.
   For the same reason, p (A 2^62) from 2^62 - 2, q (A 2^62 - 1) and z are refused as too long.
4. **The idle time that a dropped run leaves isn't filled.** Repeatable s (A 5, B 6), y (B 1),
   p (A 10) from 8 and q (A 5), with s>y 100. The plan has s only on B, and A idle until 8. Yet q
   runs 18-23, and says that it waited for its worker. With q at 0-5, the finish would be 18.
   Neither README.md nor NOTES.md mentions this.
5. **Not looking ahead can cost any amount,** as README.md warns and the owner has settled. Take
   s (A 1, B 2) and x (C 1), with s>x 10, and 1,000,000 ticks a unit from A to C. The finish is
   10,000,002, even if s is repeatable. With s on B it would be 13.

### Smaller things
- A task that takes no time may not move up. With one worker, p (A 10) and q (A 0) put q at 10-10,
  though NOTES.md says that a single worker fills idle time. The finish is the same.
- README.md's times are for its benchmarks. Other jobs of 100,000 tasks on 16 workers with ports,
  none repeatable, took up to 19 s, when a few tasks each gathered from a third of the rest.

## 2027-01-09, a second look at the same code
This looked where the review above didn't, and writes jobs the same way. That one's findings stand.

**Tried,** through callers that aren't committed:
- Proving and releasing a program that imports the package (bug 1).
- Large jobs on 16 workers in which few tasks are repeatable (bug 2). Also trees, butterflies,
  all-to-all exchanges, racks, meshes of cables, and 200,000 evenly spaced earliest starts.
- NOTES.md's rules 14 and 16, against the code from before channels (cd0951d) and from before
  earliest starts (1205dcf). On 60,000 random jobs each, the plans were the same. A few large jobs
  took about as long.
- Rules that are only tested, on 240,000 random jobs of up to 150 tasks. Every run was used, runs
  were in order of start, and no transfer could arrive sooner by another gap or from another run.
- Changes that shouldn't matter, on at least 60,000 jobs each: a channel that covers nothing, every
  channel added twice, and all times and sizes multiplied by 2^30. None changed a plan.

### Bugs
**1. A program that uses the package can't be released.** Make a project with `stet new DIR tool`,
and add the package as README.md says, with `stet add PATH local/placement`. Put README.md's first
example in src/main.stet, delete the starter's other sources and tests, and run `stet release`.

It should be released, since SPEC.md asks for a package that other programs import. The same steps
work with the package from before earliest starts (1205dcf). Today they end, after 1.5 to 2 minutes,
with:
```text
The release wasn't built.
release: FAILED: the claim at deps/local.placement/src/repeats.stet:123 isn't proved.
```
The prover finds no proof, and doesn't say that the claim is false. `stet prove` fails on it too,
with or without `--thorough`. The release also fails with `--fresh`, with the package's
proofs/found/ copied into the program, and with the archive from `stet publish` added in place of
the folder. `stet run` and `stet build` work, and print the right plan. In the package's own folder
`stet release` passes, so nothing there shows the fault.

**2. One repeatable task that gathers and then scatters makes planning take minutes.** There are 16
workers. N tasks each send 10 to a repeatable `merge`, which sends 100 to each of N more. `merge`
takes 10 on any worker, and the others take 100. One channel goes from every worker to every worker.

It should take seconds at most. README.md warns of quadratic time only if most tasks are repeatable
and data is very costly, and says that marking fewer avoids it. Here one task is marked, and no
transfer takes longer than a task. Unlike bug 1 of the review above, it doesn't need many workers.
The time grows about fourfold each time that N doubles:

| Job | `schedule` took | With `merge` not repeatable |
|-|-|-|
| N = 2,000 | 4.5 s | 0.05 s |
| N = 4,000 | 19 s | 0.12 s |
| N = 8,000 | 101 s | 0.26 s |
| N = 32,000, with no channel (a) | 160 s | 0.32 s |
| 200 rounds of 500 tasks, with ports (b) | 132 s | 2.8 s |

(a) `merge` also takes 10^8 from one more task (A 10), and sends 10^8 on each of its edges. This too
grows fourfold: 11 s for N = 8,000, and 44 s for 16,000. Here and in the rows above it, nothing is
repeated in the end, and the finish is the same either way.

(b) Each worker has a sending and a receiving port, in place of the one channel. Each round's tasks
send 10 to its own `merge`, which sends 100 to each task of the next round. So 200 of the 100,200
tasks are repeatable. The repeats do pay here, and the time only doubles with the rounds. But
README.md gives 30 s for its benchmarks of that size with ports, with every task repeatable.

### For the owner to decide
1. **An earliest start can move a task away from its data, for no gain.** Take p (B 1), x (A 1,
   B 1), y (B 1) and z (A 1), with p>x 10 and x>y 1000. With x from 10, x runs on B and the finish
   is 12. With x from 11, it runs on A, both edges are sent, and the finish is 1013, where 13 is
   possible. That follows NOTES.md, which gives a tie to the worker added first. But a late start
   hides the transfer, so on equal workers such ties become usual. Should a tie go to the worker
   that needs the least sent?

### Smaller things
- A cable for each pair of 300 workers is slow: 30 s for 5,000 tasks that can each run anywhere,
  none repeatable. With ports, a job of the same shape and size took 3.6 s.
- An input of size 0 may be sent though its task's run on the same worker ends on that very tick,
  which NOTES.md rules out. Take repeatable s (A 0, B 0), z (A 1), x (B 0) and y (B 0), with s>y 2
  and s>x 0. s runs on both workers at 0-0, and x takes it from A. No time changes.
