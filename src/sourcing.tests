import ./job { TaskId, WorkerId }
import ./ledger { Ledger }
import ./sketch { random_broadcast }
import ./trial as trials

test "of very many sources, none would get an input there sooner than the one that's found" {
  sketch = random_broadcast(each(0..18))
  job = sketch.job()
  var ledger = Ledger(job)
  for (worker, _) in job.tasks[TaskId(0)].times {
    trial = try trials.of(job, edit ledger, [TaskId(0)], worker)
    ledger.book_trial(job, trial)
  }

  for task in 1..job.tasks.size {
    need = Need { task: TaskId(task), worker: WorkerId(task - 1), input: 0 }
    sources = ledger.board.sources_of(TaskId(0))
    var tried = Traffic()
    expect quickest_crossing(job, sources, need, 10_000, edit ledger.traffic, edit tried)?.finish
      == quickest_from(job, sources.all, need, 10_000, edit ledger.traffic, edit tried)?.finish

    trial = try trials.of(job, edit ledger, [need.task], need.worker)
    ledger.book_trial(job, trial)
  }
}
