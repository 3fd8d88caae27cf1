// Plans a photo pipeline on two machines, and prints the timetable, the transfers and the chain of
// waits. Ticks are seconds here, and sizes are megabytes.
import placement { Job, Plan, Rate, RunIndex, Transfer, Wait }

fn photo_job() -> Job {
  var job = Job(Rate { size: 10 })
  laptop = job.add_worker("laptop")
  server = job.add_worker("server")
  job.set_rate(laptop, server, Rate { size: 5 })  // Uploads are slower.

  // They also go one at a time.
  _ = job.add_channel("the uplink", :only([laptop]), :only([server]))

  import_photos = job.add_task("import", [(laptop, 4)])
  decode = job.add_task("decode", [(laptop, 6), (server, 3)], is_repeatable: true)
  faces = job.add_task("faces", [(laptop, 90), (server, 20)])
  thumbnails = job.add_task("thumbnails", [(laptop, 15), (server, 12)])
  album = job.add_task("album", [(laptop, 3)])

  job.add_edge(import_photos, decode, 40)
  job.add_edge(import_photos, faces, 30)
  job.add_edge(decode, faces, 600)
  job.add_edge(decode, thumbnails, 600)
  job.add_edge(faces, album, 10)
  job.add_edge(thumbnails, album, 30)
  job
}

fn describe(job: Job, plan: Plan, index: RunIndex) -> Text {
  run = plan.runs[index]
  "{job.tasks[run.task].name} on {job.workers[run.worker].name}"
}

fn route(job: Job, plan: Plan, transfer: Transfer) -> Text {
  "{describe(job, plan, transfer.from_run)} to {describe(job, plan, transfer.to_run)}"
}

// Follows a queue back to the transfer that began it.
fn print_queue(job: Job, plan: Plan, last: Transfer) {
  var transfer = last
  while transfer.waited_for is :channel(channel, held_by) {
    transfer = plan.transfers[held_by]
    Console.print(
      "    after a wait for {job.channels[channel].name}, held by {route(job, plan, transfer)}"
    )
  }
}

fn reason(wait: Wait) -> Text {
  match wait {
    :nothing => "starts at once"
    :worker(_) => "waits for its worker"
    :input(_) => "waits for that result"
    :transfer(transfer) => "waits {transfer.finish - transfer.start} s for {transfer.size} MB"
    :earliest_start => "waits for its earliest start"
  }
}

fn span(start: Int, finish: Int) -> Text { "{start}-{finish}".pad_start(7) }

fn main() {
  job = photo_job()
  plan = placement.schedule(job)

  Console.print("Timetable")
  for index, run in plan.runs {
    Console.print("{span(run.start, run.finish)}  {describe(job, plan, index)}")
  }

  Console.print("Transfers")
  for transfer in plan.transfers {
    Console.print("{span(transfer.start, transfer.finish)}  {route(job, plan, transfer)}")
  }

  Console.print("Why it takes {plan.finish} s")
  for index in plan.chain {
    wait = plan.runs[index].waited_for
    Console.print("  {describe(job, plan, index)} {reason(wait)}")
    if wait is :transfer(transfer) { print_queue(job, plan, transfer) }
  }
}
