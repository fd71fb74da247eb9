// The work that may take a while. A job holds all that it reads, so it can run on another thread
// while edits keep arriving.
import ./analysis { Analysis }
import ./diagnostics
import ./ledger { Ticket, Verdict }
import ./lsp
import ./question { Question }
import ./workspace { Workspace }

pub type JobId = analysis(revision: Int) | question(Ticket)

pub type Job = analyze(Workspace) | answer(Ticket, Question, Frozen<Analysis>)

pub type Outcome =
  | analyzed(Frozen<Analysis>, notices: List<Frozen<Text>>)  // with each file's diagnostics
  | answered(Ticket, Verdict)
  | stopped(JobId)  // by a panic or a limit

pub fn Job.id(self) -> JobId {
  match self {
    :analyze(files) => :analysis(files.revision)
    :answer(ticket, _, _) => :question(ticket)
  }
}

pub spec fn Outcome.job_id(self) -> JobId {
  match self {
    :analyzed(analyzed, _) => :analysis(analyzed.revision)
    :answered(ticket, _) => :question(ticket)
    :stopped(id) => id
  }
}

pub fn Job.run(self) -> Outcome {
  claim result.job_id() == @id()

  match self {
    :analyze(files) => {
      analyzed = Analysis.of(files)
      var notices = List<Frozen<Text>>()
      for at, found in diagnostics.find(analyzed) {
        file = analyzed.files[at]
        notices.push(Frozen.of(lsp.publish_diagnostics(file.uri, file.version, found)))
      }

      :analyzed(Frozen.of(analyzed), notices)
    }
    :answer(ticket, asked, analyzed) => :answered(ticket, verdict_on(asked, analyzed.value))
  }
}

pub fn verdict_on(asked: Question, analyzed: Analysis) -> Verdict {
  :answered(analyzed.revision, Frozen.of(asked.answer(analyzed)))
}
