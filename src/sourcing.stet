// Picks the run that sends an input, during a trial. The crossing has to avoid both `traffic`,
// which is booked for good, and `tried`, which is the trial's own.

import ./draft { Crossing, Need }
import ./job { ChannelId, Job, Ticks }
import ./sources { BestCase, Source, Sources }
import ./traffic { Traffic }
import ./turns

// Of the crossings from other workers that arrive by `latest`. A trial calls this for every input,
// so it's inlined.
pub inline fn quickest_crossing(
  job: Job,
  sources: Sources,
  need: Need,
  latest: Int,
  edit traffic: Traffic,
  edit tried: Traffic,
) -> Crossing? {
  proved require need.is_in(job) and are_in(job, sources.all)
  claim never panics
  claim terminates
  claim identical(traffic.timelines, old traffic.timelines)
    and tried.has_only_learned(old tried, traffic)
  claim if result is some(crossing) {
    meets(job, crossing, sources.all, need, latest)
      and has_free_channels(job, traffic, crossing)
      and has_free_channels(job, old tried, crossing)
  }

  claim every source in sources.all {
    turns.is_no_later(job, old traffic, old tried, need, source, result?.finish else latest + 1)
  }

  for shortlist in sources.shortlists(job, need.worker) {
    invariant identical(traffic.timelines, old traffic.timelines)
      and tried.has_only_learned(old tried, traffic)
    decreases _rest.unlisted()

    best = quickest_from(job, shortlist.sources, need, latest, edit traffic, edit tried)
    spec size = job.tasks[need.task].inputs[need.input].size
    proof shortlist.times_the_rest(job, sources.all, size, need.worker)
    to_beat = if best is some(crossing) { crossing.finish - 1 } else { latest }
    BestCase { route, ready, length, due } =
      shortlist.best_case_of_rest(job, need, to_beat) else return best
    if tried.earliest_start_beside(edit traffic, route, ready, length, due) is none { return best }
  }

  quickest_from(job, sources.all, need, latest, edit traffic, edit tried)
}

// A tie goes to the source that was booked first.
fn quickest_from(
  job: Job,
  sources: [Source],
  need: Need,
  latest: Int,
  edit traffic: Traffic,
  edit tried: Traffic,
) -> Crossing? {
  proved require need.is_in(job) and are_in(job, sources)
  claim never panics
  claim terminates
  claim identical(traffic.timelines, old traffic.timelines)
    and tried.has_only_learned(old tried, traffic)
  claim if result is some(crossing) {
    meets(job, crossing, sources, need, latest)
      and has_free_channels(job, traffic, crossing)
      and has_free_channels(job, old tried, crossing)
  }

  claim every source in sources {
    turns.is_no_later(job, old traffic, old tried, need, source, result?.finish else latest + 1)
  }

  size = job.tasks[need.task].inputs[need.input].size
  var best: Crossing? = none, deadline = latest
  for at, source in sources {
    invariant identical(traffic.timelines, old traffic.timelines)
      and tried.has_only_learned(old tried, traffic)
    invariant deadline + 1 == (best?.finish else latest + 1) and deadline <= latest
    invariant if best is some(crossing) {
      meets(job, crossing, sources, need, latest)
        and has_free_channels(job, traffic, crossing)
        and has_free_channels(job, old tried, crossing)
    }

    // None of the sources so far could beat the best.
    invariant every done in 0..at {
      turns.is_no_later(job, old traffic, old tried, need, sources[done], deadline + 1)
    }

    due = Ticks.of(deadline) else break
    if source.worker == need.worker { continue }
    if not job.arrives_by(size, source.worker, need.worker, source.finish, due) { continue }

    route = job.route(size, source.worker, need.worker)
    length = job.arrival(size, source.worker, need.worker, 0) else continue
    prove every now: Ticks {
      if (old traffic).is_quiet(now) and (old tried).is_quiet(now) and now + length <= due {
        tried.is_clear(route, now, now + length) and traffic.is_clear(route, now, now + length)
      }
    }

    start =
      tried.earliest_start_beside(edit traffic, route, source.finish, length, due) else continue
    best = Crossing { need, from: source.worker, size, start, finish: start + length }
    deadline = start + length - 1
  }

  best
}

pub spec fn are_in(job: Job, sources: [Source]) -> Bool {
  every source in sources { Int(source.worker) < job.workers.size }
}

// It brings the input from one of the sources, once that has it, and arrives by `latest`.
pub spec fn meets(
  job: Job,
  crossing: Crossing,
  sources: [Source],
  need: Need,
  latest: Int,
) -> Bool {
  crossing.need == need
    and crossing.finish <= latest
    and crossing.takes_its_time(job)
    and any source in sources {
      source.worker == crossing.from and source.finish <= crossing.start
    }
}

pub spec fn has_free_channels(job: Job, traffic: Traffic, crossing: Crossing) -> Bool {
  every channel: ChannelId {
    if crossing.holds(job, channel) { traffic.is_free(channel, crossing.start, crossing.finish) }
  }
}
