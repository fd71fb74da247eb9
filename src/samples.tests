// Workspaces and sessions for tests.
import ./analysis { Analysis }
import ./session { Session }
import ./workspace { Uri, Workspace }

// Analyzes some files, whose URIs are "0", "1" and so on.
pub fn analyze(texts: [Text]) -> Analysis {
  var workspace = Workspace()
  for n, text in texts { workspace.apply(:open(Uri("{n}"), 1, text)) }
  Analysis.of(workspace)
}

// The same for unopened files, of which any that's none is unreadable.
pub fn analyze_unopened(texts: [Text?]) -> Analysis {
  var workspace = Workspace()
  for n, text in texts {
    workspace.apply(
      :revert(Uri("{n}"), if text is some(known) { :text(known) } else { :unreadable })
    )
  }

  Analysis.of(workspace)
}

// Writes a file on one line, with `;` for each line break.
pub fn file(lines: Str) -> Text { lines.replace("; ", "\n") }

// Gives a session one message, runs its jobs to the end, and returns what it sends.
pub fn exchange(edit session: Session, message: Str) -> List<Text> {
  session.receive(message)
  catch_up(edit session)
}

pub fn catch_up(edit session: Session) -> List<Text> {
  while session.is_busy() {
    for job in session.start_jobs() { session.finish_job(job.run()) }
  }

  session.take_output()
}
