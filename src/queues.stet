// Says what each transfer waited for, and follows a queue back to its start.

import ./job { ChannelId, Job, Ticks }
import ./rules
import ./timetable { Run, RunIndex, Transfer, TransferIndex, TransferWait }

// Each leaves when its data is ready, or else just as another lets go of one of its channels.
pub spec fn are_prompt(job: Job, runs: [Run], transfers: [Transfer]) -> Bool {
  every transfer in transfers { is_prompt(job, runs, transfers, transfer) }
}

pub spec fn is_prompt(job: Job, runs: [Run], transfers: [Transfer], transfer: Transfer) -> Bool {
  transfer.from_run < runs.size
    and (transfer.start == runs[transfer.from_run].finish or any holder in transfers {
      any channel: ChannelId { rules.hands_over(job, runs, holder, transfer, channel) }
    })
}

// They differ only in what each waited for.
pub spec fn are_same_runs(before: [Run], runs: [Run]) -> Bool {
  runs.size == before.size
    and every index, run in runs { run == Run { ..before[index], waited_for: run.waited_for } }
}

spec fn is_same_transfer(before: Transfer, transfer: Transfer) -> Bool {
  transfer == Transfer { ..before, waited_for: transfer.waited_for }
}

spec fn are_same_transfers(before: [Transfer], transfers: [Transfer]) -> Bool {
  transfers.size == before.size
    and every index, transfer in transfers { is_same_transfer(before[index], transfer) }
}

// All the rules on runs and transfers, but for what a transfer waited for.
pub spec fn are_timed(job: Job, runs: [Run], transfers: [Transfer]) -> Bool {
  rules.is_feasible(job, runs)
    and rules.has_real_waits(job, runs)
    and rules.has_exact_transfers(job, runs, transfers)
    and rules.never_shares_a_channel(job, runs, transfers)
    and rules.wait_for_listed_transfers(runs, transfers)
}

// Names the wait of each transfer that left after its data was ready.
pub fn name_waits(job: Job, edit runs: List<Run>, edit transfers: List<Transfer>) {
  proved require are_timed(job, runs, transfers) and are_prompt(job, runs, transfers)
  claim never panics
  claim are_timed(job, runs, transfers) and rules.keeps_to_channels(job, runs, transfers)
  claim are_same_runs(old runs, runs)

  named = with_waits(job, runs, transfers)
  copy_waits(edit runs, transfers, named)
  proof naming_changes_no_times(job, old runs, transfers, runs, named)
  transfers = named
}

fn with_waits(job: Job, runs: [Run], transfers: [Transfer]) -> List<Transfer> {
  proved require rules.lists_only_real_transfers(job, runs, transfers)
    and are_prompt(job, runs, transfers)
  claim never panics
  claim are_same_transfers(transfers, result)
  claim every transfer in result { rules.names_its_wait(job, runs, transfers, transfer) }

  handovers = handovers_of(job, runs, transfers)
  var named = List<Transfer>()
  for index, transfer in transfers {
    named.push(Transfer { ..transfer, waited_for: wait_of(job, runs, transfers, handovers, index) })
  }

  named
}

// The transfer that let go of a channel at a time.
type Handovers = Map<(ChannelId, Ticks), TransferIndex>

spec fn are_handovers(job: Job, runs: [Run], transfers: [Transfer], handovers: Handovers) -> Bool {
  (every (channel, time), index in handovers {
    index < transfers.size
      and transfers[index].finish == time
      and rules.holds(job, runs, transfers[index], channel)
  })
    and every transfer in transfers {
      every channel: ChannelId {
        if rules.holds(job, runs, transfer, channel) { handovers.has((channel, transfer.finish)) }
      }
    }
}

fn handovers_of(job: Job, runs: [Run], transfers: [Transfer]) -> Handovers {
  proved require every transfer in transfers {
    transfer.from_run < runs.size and transfer.to_run < runs.size
  }

  claim never panics
  claim are_handovers(job, runs, transfers, result)

  var handovers = Handovers()
  for index, transfer in transfers {
    invariant are_handovers(job, runs, transfers[..index], handovers)

    route = timetable.crossing_of(runs, transfer).route(job)
    spec before = handovers
    for done, channel in route {
      invariant every (other, time), at in handovers {
        at <= index
          and transfers[at].finish == time
          and rules.holds(job, runs, transfers[at], other)
      }

      invariant every key, _ in before { handovers.has(key) }
      invariant every at in 0..done { handovers.has((route[at], transfer.finish)) }

      handovers[(channel, transfer.finish)] = index
    }
  }

  handovers
}

// A tie goes to the data, and then to the channel that was added first.
fn wait_of(
  job: Job,
  runs: [Run],
  transfers: [Transfer],
  handovers: Handovers,
  index: TransferIndex,
) -> TransferWait {
  proved require index < transfers.size and rules.lists_only_real_transfers(job, runs, transfers)
  proved require are_handovers(job, runs, transfers, handovers) and are_prompt(job, runs, transfers)
  claim never panics
  claim rules.names_its_wait(job, runs, transfers, Transfer {
    ..transfers[index],
    waited_for: result,
  })

  transfer = transfers[index]
  if transfer.start == runs[transfer.from_run].finish { return :data }

  route = timetable.crossing_of(runs, transfer).route(job)
  for at, channel in route {
    invariant every done in 0..at { not handovers.has((route[done], transfer.start)) }

    if handovers.get((channel, transfer.start)) is some(holder) { return :channel(channel, holder) }
  }

  panic("a transfer that's late leaves as soon as its channels are free")
}

// The wait is as it was, or if it's for a transfer, it's for that transfer as it's now listed.
spec fn is_updated(before: Run, run: Run, named: [Transfer]) -> Bool {
  :transfer(was) = before.waited_for else return run.waited_for == before.waited_for
  run.waited_for is :transfer(transfer) and is_same_transfer(was, transfer) and named.has(transfer)
}

// A run that waited for a transfer has a copy of it, which has to name the same wait.
fn copy_waits(edit runs: List<Run>, transfers: [Transfer], named: [Transfer]) {
  proved require are_same_transfers(transfers, named)
    and rules.wait_for_listed_transfers(runs, transfers)
  proved require every transfer in transfers { transfer.to_run < runs.size }
  proved require every index, run in runs {
    if run.waited_for is :transfer(transfer) { transfer.to_run == index }
  }

  claim never panics
  claim are_same_runs(old runs, runs)
  claim every index, run in runs { is_updated((old runs)[index], run, named) }

  for at, transfer in transfers {
    invariant every index, run in runs {
      before = (old runs)[index]
      is_updated(before, run, named)
        or (run == before and run.waited_for is :transfer(was) and transfers[at..].has(was))
    }

    edit run = runs[transfer.to_run]
    if run.waited_for == :transfer(transfer) { run.waited_for = :transfer(named[at]) }
  }
}

proof fn naming_changes_no_times(
  job: Job,
  before: [Run],
  transfers: [Transfer],
  runs: [Run],
  named: [Transfer],
) {
  require are_timed(job, before, transfers)
    and are_same_runs(before, runs)
    and are_same_transfers(transfers, named)
  require every transfer in named { rules.names_its_wait(job, before, transfers, transfer) }
  require every index, run in runs { is_updated(before[index], run, named) }
  claim are_timed(job, runs, named) and rules.keeps_to_channels(job, runs, named)
}

// The run whose data began the queue that a transfer was in. That's its own, if it didn't queue.
pub fn first_sender(job: Job, runs: [Run], transfers: [Transfer], last: Transfer) -> RunIndex {
  proved require transfers.has(last)
  proved require every transfer in transfers {
    rules.names_its_wait(job, runs, transfers, transfer)
  }

  claim never panics
  claim terminates
  claim result == rules.began_queue(transfers, last) and result < runs.size
  claim result == last.from_run or runs[result].finish < last.start

  var transfer = last
  while transfer.waited_for is :channel(_, holder) {
    invariant transfers.has(transfer) and (transfer == last or transfer.start < last.start)
    invariant rules.began_queue(transfers, transfer) == rules.began_queue(transfers, last)
    decreases transfer.start

    transfer = transfers[holder]
  }

  transfer.from_run
}
