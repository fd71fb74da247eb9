// Checks a rename against the disk, since not every editor says when a file changes. Edits for an
// old text would corrupt it, and a refusal could name a mistake that's been mended.
import cores
import ./disk { Root }
import ./folder { Request }
import ./jobs { Job, Outcome }
import ./syntax
import ./workspace { Workspace }

// Runs any job. A rename's outcome is `stale` if the disk no longer has the files that it's for,
// unless its new name isn't allowed. Returns none if the job is canceled.
pub fn run_and_check(job: Frozen<Job>, root: Root?) -> Frozen<Outcome>? {
  claim if result is some(outcome) { job.may_end_with(outcome.value) }

  // A rename's edits only come out if the files that they're for were found on disk during its job.
  // The same goes for a refusal, unless the new name isn't allowed.
  claim if job is :answer(_, asked, analyzed) and asked.topic is :rename(new_name, _) {
    if result?.value is some(:answered(_, verdict))
        and (verdict is :answered(_, :result(_)) or syntax.is_name(new_name)) {
      any is_up_to_date(files, _) returned true { identical(files, analyzed.source) }
    }
  }

  outcome = try cores.compute(() => Frozen.of(job.run()))
  :answer(ticket, asked, analyzed) = job.value else return outcome
  needs_check = asked.topic is :rename(new_name, _) and syntax.is_name(new_name)
  if needs_check and not is_up_to_date(analyzed.source, root) {
    Frozen.of(Outcome.stale(ticket))
  } else {
    outcome
  }
}

// A reading takes a while, and can miss a file that's moved meanwhile. One move can't disturb two.
// They compare whole texts, since a change can keep a file's size and time.
fn is_up_to_date(files: Workspace, root: Root?) -> Bool {
  claim if result and files.folder is some(within) {
    any Root.read(_, request) returned some(reading) {
      files.is_completed_by(request)
        and reading.listing(within.uri) is some(found)
        and files.agrees_with(found)
    }
  }

  request = files.rest_of_folder() else return true
  dir = root else panic("there's a folder, but no root")
  reads_as(files, dir, request) and reads_as(files, dir, request)
}

fn reads_as(files: Workspace, dir: Root, request: Request) -> Bool {
  dir.read(request)?.listing(request.folder.uri) is some(found) and files.agrees_with(found)
}
