// Where one connection's task leaves jobs for its workers, and picks up their outcomes.
import tasks
import ./disk { Root }
import ./disk_check { run_and_check }
import ./jobs { Job, JobId, Outcome }

const job_limits = tasks.Limits { cpu: :total(30s), memory: 1 << 30 }

pub shared port Board = JobBoard { post, next, is_wanted, report, has_outcomes, take_outcomes }

// A panic in a method that edits this would end the whole server, so each is proved not to panic.
pub type JobBoard {
  changed: tasks.Notify,
  waiting: Deque<Frozen<Job>> = Deque(),
  wanted: List<JobId> = [],
  outcomes: List<Frozen<Outcome>> = [],
}

pub fn JobBoard.new(changed: tasks.Notify) -> JobBoard { JobBoard { changed } }

// Adds jobs, and cancels any that aren't in `wanted`.
pub fn JobBoard.post(edit self, take added: List<Frozen<Job>>, take wanted: List<JobId>) {
  claim never panics
  claim @wanted == old wanted and identical(@outcomes, old @outcomes)
  claim identical(
    @waiting.items(),
    (old @waiting.items() + old added).filter(job => @wanted.has(job.id())),
  )

  for job in take added { @waiting.push_back(job) }
  @waiting.retain(job => wanted.has(job.id()))
  @wanted = wanted
  @changed.wake_all()
}

pub fn JobBoard.next(edit self) -> Frozen<Job>? {
  claim never panics

  @waiting.pop_front()
}

pub fn JobBoard.is_wanted(self, id: JobId) -> Bool { @wanted.has(id) }

pub fn JobBoard.report(edit self, take outcome: Frozen<Outcome>) {
  claim never panics
  claim identical(@outcomes, old @outcomes + [old outcome])

  @outcomes.push(outcome)
  @changed.wake_all()
}

pub fn JobBoard.has_outcomes(self) -> Bool { not @outcomes.is_empty() }

pub fn JobBoard.take_outcomes(edit self) -> List<Frozen<Outcome>> {
  claim never panics
  claim identical(result, old @outcomes) and @outcomes.is_empty()

  @outcomes.take()
}

// Runs each job as soon as it's posted, until this task is canceled. The session limits how many
// there are at once.
pub fn work(changed: tasks.Notify, root: Root?, limits: tasks.Limits = job_limits) {
  tasks.workers(
    () => changed.wait_for_item(() => Board.next()),
    job => {
      id = job.id()
      outcome = tasks.cancel_when(
        () => run(job, root, limits),
        () => { _ = changed.wait_until(() => not Board.is_wanted(id)) },
      )
      if Board.is_wanted(id) { Board.report(outcome else Frozen.of(Outcome.stopped(id))) }
    },
  )
}

// Returns none if the job is canceled or stopped.
fn run(job: Frozen<Job>, root: Root?, limits: tasks.Limits) -> Frozen<Outcome>? {
  tasks.isolated(limits, () => run_and_check(job, root)) catch tasks.StopReport(stop) {
    if stop.reason is not :canceled { Log.line("a job was stopped: {stop}") }
    none
  }
}
