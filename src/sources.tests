import random
import ./job { Rate }

// Where an input would come from if nothing queued. A tie goes to the first.
fn nearest(job: Job, sources: [Source], worker: WorkerId) -> Source? {
  sources.min_by(
    source => job.arrival(10, source.worker, worker, source.finish) else panic("it fits")
  )
}

test "looking sources up gives the same answers as going through them all" {
  (count, range) =
    (each(max_without_lookup, max_without_lookup + 1, 400, max_leaders + 200), each(1, 8, 5000))
  var rng = random.new(u64(count + range)), job = Job(Rate { size: 1 })
  var workers = List.filled_by(count + 50, _ => job.add_worker("node"))
  rng.shuffle(edit workers)

  var sources = Sources()
  for index, worker in workers[..count] {
    sources.add(Source { index, worker, finish: rng.below(range) })
  }

  first = try sources.all.min_by(source => source.finish)
  expect sources.first_finish() == first.finish
  for worker in workers.last_items(100) {
    for from in [first.worker, workers[rng.below(count)], workers[rng.below(count)]] {
      rate = Rate { size: 1 + rng.below(3), ticks: 1 + rng.below(3) }
      if rng.below(2) == 0 { job.set_rate(from, worker, rate) }
    }

    expect sources.on(worker) == sources.all.first_where(source => source.worker == worker)
    shortlist = sources.shortlist(job, worker)
    expect (shortlist is none) == (count <= max_without_lookup)
    listed = shortlist?.sources else continue
    expect listed.size <= 5 and nearest(job, listed, worker) == nearest(job, sources.all, worker)
  }
}
