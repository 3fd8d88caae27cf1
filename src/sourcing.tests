import ./board { Board }
import ./job { TaskId, WorkerId }
import ./sketch { random_broadcast }
import ./trial as trials

test "of very many sources, none would get an input there sooner than the one that's found" {
  sketch = random_broadcast(each(0..18))
  job = sketch.job()
  var board = Board(job), traffic = Traffic(), crossings = List<Crossing>()
  for (worker, _) in job.tasks[TaskId(0)].times {
    trial = try trials.of(job, board, edit traffic, [TaskId(0)], worker)
    trial.book(job, edit board, edit traffic, edit crossings)
  }

  for task in 1..job.tasks.size {
    need = Need { task: TaskId(task), worker: WorkerId(task - 1), input: 0 }
    sources = board.sources_of(TaskId(0))
    var tried = Traffic()
    expect quickest_crossing(job, sources, need, 10_000, edit traffic, edit tried)?.finish
      == quickest_from(job, sources.all, need, 10_000, edit traffic, edit tried)?.finish

    trial = try trials.of(job, board, edit traffic, [need.task], need.worker)
    trial.book(job, edit board, edit traffic, edit crossings)
  }
}
