// The work that may take a while. A job holds all that it reads, so it can run on another thread
// while edits keep arriving.
import ./analysis { Analysis }
import ./diagnostics
import ./lsp
import ./workspace { Workspace }

pub type JobId = analysis(revision: Int)

pub type Job = analyze(Workspace)

pub type Outcome =
  | analyzed(Frozen<Analysis>, notices: List<Frozen<Text>>)  // with each file's diagnostics
  | stopped(JobId)                                           // by a panic or a limit

pub fn Job.id(self) -> JobId {
  match self {
    :analyze(files) => :analysis(files.revision)
  }
}

pub fn Job.run(self) -> Outcome {
  match self {
    :analyze(files) => {
      analyzed = Analysis.of(files)
      var notices = List<Frozen<Text>>()
      for at, found in diagnostics.find(analyzed) {
        file = analyzed.files[at]
        notices.push(Frozen.of(lsp.publish_diagnostics(file.uri, file.version, found)))
      }

      :analyzed(Frozen.of(analyzed), notices)
    }
  }
}
