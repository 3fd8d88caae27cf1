# How the code is laid out
This is for someone who will change the package. [../README.md](../README.md) is for its users.

## From a job to a plan
`schedule`, in [../placement.stet](../placement.stet), ranks the tasks, makes up to three plans and
returns the fastest. Each of those plans begins as a *draft*, which a search proposes.

| In a draft | What it is | What it becomes in the plan |
|-|-|-|
| A *slot* | A worker and a time that are booked for a task. | A *run*, which starts then or sooner. |
| A *need* | One input of one slot. | One of that run's `sources`, and a *transfer* if that's on another worker. |
| A *crossing* | The time at which a need's data holds its channels. A draft has none for data that needs no channel. | That need's transfer, which arrives then or sooner. |

1. A search books the tasks one at a time in a *ledger*. Its *board* holds the slots, and its
   *traffic* says when the crossings hold each channel.
2. With no channels, the board can say at once where a task fits. With them, a task's inputs may
   queue behind each other, so the search makes a *trial* on each worker, and books the best.
3. The search with repeats also looks for a *shortcut* on each worker. That's a list of earlier
   tasks to run again there, so that the next one can finish sooner.
4. The timetable goes through the slots in order of time, and makes a run of each, as early as it
   can go. For each need, the dispatcher picks a *source*, which is a run that has the data, and
   sends it.
5. If there were repeats, pruning drops the runs that nobody uses. What's left is a new draft, and
   goes through the timetable again until nothing moves.

## The files
| File | What it does |
|-|-|
| **The job** | |
| job.stet | Holds the workers, tasks, edges and rates that the caller gives. |
| channel.stet | Says which links a channel covers, and finds a link's channels. |
| **The searches** | |
| ranking.stet | Orders the tasks by the work remaining after them, or finds a cycle. |
| serial.stet | Plans everything on the best single worker. |
| search.stet | Puts each task where it finishes earliest, with or without repeats. |
| trial.stet | Tries tasks on one worker, with their inputs queued. |
| sourcing.stet | Picks the source that sends an input during a trial. |
| repeats.stet | Finds a task's best shortcut on one worker. |
| gathers.stet | Remembers when a task's many inputs arrive, to speed that up. |
| setbacks.stet | Stops trying a costly repeat that keeps coming to nothing. |
| **What's booked** | |
| draft.stet | Defines slots, needs and crossings, and what a draft has to keep true. |
| ledger.stet | Keeps a search's board, crossings and traffic in step. |
| board.stet | Holds the slots, and finds the earliest one for a task. |
| traffic.stet | Finds a time at which all of a transfer's channels are free. |
| timeline.stet | Holds the idle times of one worker or one channel. |
| sources.stet | Holds the runs of one task, and makes shortlists if there are many. |
| **From a draft to a plan** | |
| timetable.stet | Defines a plan, and works out its runs, transfers and chain. |
| dispatch.stet | Decides where each input comes from, and when it leaves. |
| pending.stet | Holds the draft's crossings that are still to be sent. |
| queues.stet | Says what each transfer waited for. |
| pruning.stet | Drops the runs whose results nobody takes. |
| **Only for proofs** | |
| rules.stet | Defines what it means for a plan to be right. |
| turns.stet | Argues that a plan is never slower than its tasks taking turns. |

To read a file without its claims and proofs, run `stet doc FILE --code`.

## The tests
A module's own tests are beside it, and ../tests/ uses the package as a caller would. They share
four files of helpers. sketch.tests draws jobs as plain numbers, and plans.tests turns plans into
those. audit.tests checks a plan against the rules, and model.tests is a slow, plain scheduler.
Those two and rules.stet have to stay apart from the code that they check, however alike they look.

The scripts in ../test/ run with `stet test --scripts`, and those in ../slow/ are run by hand. A
program that imports the package has to find its proofs again, so run
[slow/release.sh](../slow/release.sh) after you change one. The quicker
[test/imported.sh](../test/imported.sh) covers only some of them.
