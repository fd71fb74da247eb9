import sim
import ./workspace { Workspace }

// Posts the analysis of a long file, and returns the outcomes that come back.
fn outcomes_of_analysis(limits: tasks.Limits) -> List<Frozen<Outcome>> {
  var files = Workspace()
  files.apply(:open("f", 1, `${a}`.repeat(20_000)))
  job = Frozen.of(Job.analyze(files))
  changed = tasks.Notify.new()
  with Board = JobBoard(changed) {
    tasks.cancel_when(
      () => {
        Board.post([job], [job.id()])
        _ = tasks.limit_waits(1m, () => changed.wait_until(() => Board.has_outcomes()))
        Board.take_outcomes()
      },
      () => work(changed, none, limits),
    )
  }
}

test "a job that a limit stops is still reported, so that nothing waits for it" {
  expect outcomes_of_analysis(job_limits).map(outcome => outcome is :analyzed(_, _)) == [true]
  sim.allow_panics(1)  // The limit is meant to stop the job.
  expect outcomes_of_analysis(tasks.Limits { memory: 100_000 }).map(outcome => outcome.value)
    == [:stopped(:analysis(1))]
}
