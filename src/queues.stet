// Says what each transfer waited for, and follows a queue back to its start.

import ./job { ChannelId, Job, Ticks }
import ./timetable { Run, RunIndex, Transfer, TransferIndex, TransferWait }

// The transfer that let go of a channel at a time.
type Releases = Map<(ChannelId, Ticks), TransferIndex>

// Names the wait of each transfer that left after its data was ready.
pub fn name_waits(job: Job, runs: [Run], edit transfers: List<Transfer>) {
  releases = releases_of(job, runs, transfers)
  for edit transfer in transfers {
    if transfer.start == runs[transfer.from_run].finish { continue }
    transfer.waited_for = channel_wait(releases, route_of(job, runs, transfer), transfer.start)
  }
}

fn route_of(job: Job, runs: [Run], transfer: Transfer) -> List<ChannelId> {
  job.route(transfer.size, runs[transfer.from_run].worker, runs[transfer.to_run].worker)
}

fn releases_of(job: Job, runs: [Run], transfers: [Transfer]) -> Releases {
  var releases = Releases()
  for index, transfer in transfers {
    for channel in route_of(job, runs, transfer) { releases[(channel, transfer.finish)] = index }
  }

  releases
}

// A tie goes to the channel that was added first.
fn channel_wait(releases: Releases, route: [ChannelId], start: Ticks) -> TransferWait {
  for channel in route {
    if releases.get((channel, start)) is some(holder) { return :channel(channel, holder) }
  }

  panic("a transfer that's late leaves as soon as its channels are free")
}

// A run that waited for a transfer has a copy of it, which has to name the same wait.
pub fn copy_waits(edit runs: List<Run>, transfers: [Transfer]) {
  for transfer in transfers {
    edit run = runs[transfer.to_run]
    if run.waited_for is :transfer(last) and last.input == transfer.input {
      run.waited_for = :transfer(transfer)
    }
  }
}

// The run whose data began the queue that a transfer was in. That's its own, if it didn't queue.
pub fn first_sender(transfers: [Transfer], last: Transfer) -> RunIndex {
  var transfer = last
  while transfer.waited_for is :channel(_, holder) { transfer = transfers[holder] }
  transfer.from_run
}
