// The channels that the benchmarks and the speed tests give their jobs.

import placement { Job, WorkerId }

// What the links share: nothing, one network, or a sending and a receiving port on each worker.
pub type Sharing = nothing | network | ports

// Call it once the job has all its workers.
pub fn Sharing.add_channels(self, edit job: Job) {
  match self {
    :nothing => {}
    :network => _ = job.add_channel("network", :every_worker, :every_worker)
    :ports => for index in 0..job.workers.size {
      _ = job.add_channel("out", :only([WorkerId(index)]), :every_worker)
      _ = job.add_channel("in", :every_worker, :only([WorkerId(index)]))
    }
  }
}
