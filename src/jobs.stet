// The work that may take a while. A job holds all that it reads, so it can run on another thread
// while edits keep arriving.
import ./analysis { Analysis }
import ./diagnostics { Diagnostic }
import ./ledger { Ticket, Verdict }
import ./lsp
import ./question { Question }
import ./workspace { Workspace }

pub type JobId = analysis(revision: Int) | question(Ticket)

pub type Job = analyze(Workspace) | answer(Ticket, Question, Frozen<Analysis>)

// The message that gives a file's diagnostics.
pub data Notice { text: Text, has_mistakes: Bool }

pub type Outcome =
  | analyzed(Frozen<Analysis>, notices: List<Frozen<Notice>>)  // with each file's diagnostics
  | answered(Ticket, Verdict)
  | stale(Ticket)   // a rename whose files have changed on disk
  | stopped(JobId)  // by a panic or a limit

pub fn Job.id(self) -> JobId {
  match self {
    :analyze(files) => :analysis(files.revision)
    :answer(ticket, _, _) => :question(ticket)
  }
}

pub spec fn Outcome.job_id(self) -> JobId {
  match self {
    :analyzed(analyzed, _) => :analysis(analyzed.revision)
    :answered(ticket, _) | :stale(ticket) => :question(ticket)
    :stopped(id) => id
  }
}

// Whether a message gives all of a file's mistakes and no others, with the file's URI and version.
pub spec fn is_notice_for(notice: Notice, analyzed: Analysis, at: Int) -> Bool {
  opaque

  file = analyzed.files.get(at) else return false
  any found: List<Diagnostic> {
    diagnostics.reports_all(found, analyzed, at)
      and notice.has_mistakes == not found.is_empty()
      and lsp.is_notice(notice.text, file.uri, file.version(), found)
  }
}

// Whether a job can end in this way.
pub spec fn Job.may_end_with(self, outcome: Outcome) -> Bool {
  outcome.job_id() == @id() and match outcome {
    :analyzed(analyzed, notices) => {
      self is :analyze(files)
        and analyzed.is_of(files)
        and notices.size == analyzed.files.size
        and every at, notice in notices { is_notice_for(notice.value, analyzed.value, at) }
    }
    :answered(_, verdict) => {
      self is :answer(_, asked, analyzed) and is_verdict_on(verdict, asked, analyzed.value)
    }
    :stale(_) | :stopped(_) => true
  }
}

pub spec fn is_verdict_on(verdict: Verdict, asked: Question, analyzed: Analysis) -> Bool {
  verdict is :answered(revision, answer)
    and revision == analyzed.revision
    and asked.is_answered_by(answer.value, analyzed)
}

pub fn Job.run(self) -> Outcome {
  claim @may_end_with(result) and result is not :stale(_) | :stopped(_)

  match self {
    :analyze(files) => {
      analyzed = Analysis.of(files)
      var notices = List<Frozen<Notice>>()
      for at, found in take diagnostics.find(analyzed) {
        invariant notices.size == at

        file = analyzed.files[at]
        has_mistakes = not found.is_empty()
        text = lsp.publish_diagnostics(file.uri, file.version(), found)
        notices.push(Frozen.of(Notice { text, has_mistakes }))
      }

      :analyzed(Frozen.of(analyzed), notices)
    }
    :answer(ticket, asked, analyzed) => :answered(ticket, verdict_on(asked, analyzed.value))
  }
}

pub fn verdict_on(asked: Question, analyzed: Analysis) -> Verdict {
  claim is_verdict_on(result, asked, analyzed)

  :answered(analyzed.revision, Frozen.of(asked.answer(analyzed)))
}
