// Where one connection's task leaves jobs for its workers, and picks up their outcomes.
import cores
import tasks
import ./disk { Root }
import ./folder { Request }
import ./jobs { Job, JobId, Outcome }
import ./syntax
import ./workspace { Workspace }

const job_limits = tasks.Limits { cpu: :total(30s), memory: 1 << 30 }

pub shared port Board = JobBoard { post, next, is_wanted, report, has_outcomes, take_outcomes }

// A panic in a method that edits this would end the whole server, so each is proved not to panic.
pub type JobBoard {
  changed: tasks.Notify,
  waiting: Deque<Frozen<Job>> = Deque(),
  wanted: List<JobId> = [],
  outcomes: List<Frozen<Outcome>> = [],
}

pub fn JobBoard.new(changed: tasks.Notify) -> JobBoard { JobBoard { changed } }

// Adds jobs, and cancels any that aren't in `wanted`.
pub fn JobBoard.post(edit self, take added: List<Frozen<Job>>, take wanted: List<JobId>) {
  claim never panics
  claim @wanted == old wanted and identical(@outcomes, old @outcomes)
  claim identical(
    @waiting.items(),
    (old @waiting.items() + old added).filter(job => @wanted.has(job.id())),
  )

  for job in take added { @waiting.push_back(job) }
  @waiting.retain(job => wanted.has(job.id()))
  @wanted = wanted
  @changed.wake_all()
}

pub fn JobBoard.next(edit self) -> Frozen<Job>? {
  claim never panics

  @waiting.pop_front()
}

pub fn JobBoard.is_wanted(self, id: JobId) -> Bool { @wanted.has(id) }

pub fn JobBoard.report(edit self, take outcome: Frozen<Outcome>) {
  claim never panics
  claim identical(@outcomes, old @outcomes + [old outcome])

  @outcomes.push(outcome)
  @changed.wake_all()
}

pub fn JobBoard.has_outcomes(self) -> Bool { not @outcomes.is_empty() }

pub fn JobBoard.take_outcomes(edit self) -> List<Frozen<Outcome>> {
  claim never panics
  claim identical(result, old @outcomes) and @outcomes.is_empty()

  @outcomes.take()
}

// Runs each job as soon as it's posted, until this task is canceled. The session limits how many
// there are at once.
pub fn work(changed: tasks.Notify, root: Root?, limits: tasks.Limits = job_limits) {
  tasks.workers(
    () => changed.wait_for_item(() => Board.next()),
    job => {
      id = job.id()
      outcome = tasks.cancel_when(
        () => run(job, root, limits),
        () => { _ = changed.wait_until(() => not Board.is_wanted(id)) },
      )
      if Board.is_wanted(id) { Board.report(outcome else Frozen.of(Outcome.stopped(id))) }
    },
  )
}

// Returns none if the job is canceled or stopped.
fn run(job: Frozen<Job>, root: Root?, limits: tasks.Limits) -> Frozen<Outcome>? {
  tasks.isolated(limits, () => run_and_check(job, root)) catch tasks.StopReport(stop) {
    if stop.reason is not :canceled { Log.line("a job was stopped: {stop}") }
    none
  }
}

// Not every editor says when a file changes. Edits for an old text would corrupt it, and a refusal
// could name a mistake that's been mended. Only a new name that isn't allowed needs no check.
fn run_and_check(job: Frozen<Job>, root: Root?) -> Frozen<Outcome>? {
  claim if result is some(outcome) { job.may_end_with(outcome.value) }

  // A rename's edits only come out if the files that they're for were found on disk during its job.
  claim if job is :answer(_, asked, analyzed) and asked.topic is :rename(_, _) {
    if result?.value is some(:answered(_, :answered(_, :result(_)))) {
      any is_up_to_date(files, _) returned true { identical(files, analyzed.source) }
    }
  }

  // Nor does a refusal, unless the new name isn't allowed.
  claim if job is :answer(_, asked, analyzed) and asked.topic is :rename(new_name, _) {
    if syntax.is_name(new_name) and result?.value is some(:answered(_, _)) {
      any is_up_to_date(files, _) returned true { identical(files, analyzed.source) }
    }
  }

  outcome = try cores.compute(() => Frozen.of(job.run()))
  :answer(ticket, asked, analyzed) = job.value else return outcome
  needs_check = asked.topic is :rename(new_name, _) and syntax.is_name(new_name)
  if needs_check and not is_up_to_date(analyzed.source, root) {
    Frozen.of(Outcome.stale(ticket))
  } else {
    outcome
  }
}

// A reading takes a while, and can miss a file that's moved meanwhile. One move can't disturb two.
// They compare whole texts, since a change can keep a file's size and time.
fn is_up_to_date(files: Workspace, root: Root?) -> Bool {
  claim if result and files.folder is some(within) {
    any Root.read(_, request) returned some(reading) {
      files.is_completed_by(request)
        and reading.listing(within.uri) is some(found)
        and files.agrees_with(found)
    }
  }

  request = files.rest_of_folder() else return true
  dir = root else panic("there's a folder, but no root")
  reads_as(files, dir, request) and reads_as(files, dir, request)
}

fn reads_as(files: Workspace, dir: Root, request: Request) -> Bool {
  dir.read(request)?.listing(request.folder.uri) is some(found) and files.agrees_with(found)
}
