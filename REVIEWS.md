# Reviews

## 2027-01-09, after earliest starts
Jobs are written as in TICKET.md: "p (A 3)" is a task that only A can run, in 3 ticks, "p>x 4" is an
edge of size 4, and "x from 10" is an earliest start. Links move 1 unit a tick.

**Tried,** through a caller that isn't committed:
- 240,000 random jobs of up to 45 tasks, with ties, zeros, channels, repeats and earliest starts.
  A separately written checker found no plan that was invalid, or slower than one worker. Where no
  ranks tied, none was slower than a separately written plain scheduler's either.
- 96,000 jobs with one thing changed: another task marked repeatable, a channel added, one earliest
  start set, or all of them put off by the same time.
- About 850 large jobs, timed at several sizes, with up to 400,000 tasks or 50,000 workers.
- README.md's examples in a new project, times near the largest Int, and the gaps listed below.

### Bugs
**1. One repeatable task that feeds many workers makes planning take minutes.** There are N workers.
Repeatable `setup` takes 10 on each. Each worker has one task of 100 that only it can run, with an
edge of size 1000 from `setup`.

It should take seconds at most. README.md says that a job with tens of thousands of workers, and few
times for each, is planned in modest time, with or without channels. It warns of quadratic time only
if most tasks are repeatable, and here just one is. The plans are right (`setup` runs on every
worker), but the time grows fourfold each time that N doubles:

| Job | `schedule` took | With `setup` not repeatable |
|-|-|-|
| 12,500 workers | 6.5 s | 0.01 s |
| 25,000 workers | 32 s | 0.02 s |
| 50,000 workers | 136 s | 0.02 s |
| 20,000 workers, each with a sending and a receiving port | 69 s | 0.09 s |
| 5,000 workers with ports, and 20 tasks on each | 75 s | 0.26 s |

**2. Marking another task repeatable can make the plan slower.** Repeatable a (A 2, B 5), b (A 3,
B 8), y (B 3), x (B 3), with a>x 20 and b>y 5. The finish is 11. Mark b repeatable too, and it's 19,
with everything on B. It should still be 11 or less, since README.md said "Marking tasks repeatable
never makes a plan slower". That holds only against marking none, which is what the test compares.
This review changes README.md to say so. If the owner accepts that, there's nothing more to fix.

### For the owner to decide
1. **An earliest start can switch off repeats that a queue needs.** Ten repeatable tasks (A 1, B 11)
   each send 100 to x (B 1). There's also z (A 1), and a channel from A to B. The finish is 102,
   with x at 101. With x from 110, the same runs would finish at 111, but the plan finishes at 1002.
   It's the first miss that README.md lists for queues, though that doesn't say that a small
   earliest start can bring it on, or how much it can cost.
2. **One late task can put a whole job on its slowest worker.** Eight tasks (A 100, B 10, C 10, D
   10) and one that takes 1 anywhere finish at 30. Give that one an earliest start of 2000, and all
   eight run on A, until 800. The finish is 2001 either way, and NOTES.md gives a tie to one worker.
   But the ticket says that each task still goes where it would finish earliest.
3. **Rank order can leave a worker idle for a long time** (NOTES.md's open question). p (A 100) from
   98, q (A 99) and z (B 1) finish at 297, and with q first they'd finish at 199. Without z they do.
   For the same reason, p (A 2^62) from 2^62 - 2, q (A 2^62 - 1) and z are refused as too long.
4. **The idle time that a dropped run leaves isn't filled.** Repeatable s (A 5, B 6), y (B 1),
   p (A 10) from 8 and q (A 5), with s>y 100. The plan has s only on B, and A idle until 8. Yet q
   runs 18-23, and says that it waited for its worker. With q at 0-5, the finish would be 18.
   Neither README.md nor NOTES.md mentions this.
5. **Not looking ahead can cost any amount,** as README.md warns and the owner has settled. Take
   s (A 1, B 2) and x (C 1), with s>x 10, and 1,000,000 ticks a unit from A to C. The finish is
   10,000,002, even if s is repeatable. With s on B it would be 13.

### Smaller things
- A task that takes no time may not move up. With one worker, p (A 10) and q (A 0) put q at 10-10,
  though NOTES.md says that a single worker fills idle time. The finish is the same.
- README.md's times are for its benchmarks. Other jobs of 100,000 tasks on 16 workers with ports,
  none repeatable, took up to 19 s, when a few tasks each gathered from a third of the rest.
