// The terms of the session's claims.
part of session

pub spec fn Session.has_sent_its_answers(self) -> Bool {
  every reply in @questions.replies { reply.verdict is not :answered(_, _) }
}

spec fn is_overtaken(before: Ledger, after: Ledger) -> Bool {
  after.open.is_empty() and every ticket, asked in before.open {
    ledger.is_told(after.replies, ticket, asked.id, :out_of_date)
  }
}

// Whether a job that was handed out is either known to be stale, or is about the current files.
spec fn is_stale_or_current(job: Job, files: Workspace, questions: Ledger) -> Bool {
  match job {
    :analyze(given) => given.revision < files.revision or identical(given, files)
    :answer(ticket, question, analyzed) => {
      ticket < questions.next_ticket
        and if questions.open.get(ticket) is some(asked) {
          asked.question == question and analyzed.is_of(files)
        }
    }
  }
}

// Whether each file's last diagnostics are those of this analysis.
spec fn shows(published: Map<Text, Frozen<Notice>>, analyzed: Analysis) -> Bool {
  every at, file in analyzed.files {
    published.get(file.uri) is some(notice) and jobs.is_notice_for(notice.value, analyzed, at)
  }
}

// Whether what's added to the outbox is only these notices, and has each that the editor lacks. It
// has the last one for each file, and needn't be told that an unopened file still has no mistakes.
spec fn sends_changes(
  published: Map<Text, Frozen<Notice>>,
  flagged: Set<Text>,
  before: [Text],
  after: [Text],
  analyzed: Analysis,
  notices: [Frozen<Notice>],
) -> Bool {
  before.is_prefix_of(after)
    and (every sent in after[before.size..] { notices.any(notice => notice.text == sent) })
    and every at, notice in notices {
      analyzed.files.get(at) is some(file)
        and (published.get(file.uri) == notice
          or not (file.is_open() or notice.has_mistakes or flagged.has(file.uri))
          or after[before.size..].has(notice.text))
    }
}

// Whether each new answer is the right one for the question that was open, from these files.
spec fn answers_rightly(before: Ledger, after: Ledger, files: Workspace) -> Bool {
  every reply in after.replies {
    before.replies.has(reply)
      or reply.verdict is not :answered(_, _)
      or is_right(reply.verdict, before.open.get(reply.ticket)?.question, files)
  }
}

spec fn is_right(verdict: Verdict, question: Question?, files: Workspace) -> Bool {
  opaque

  asked = question else return false
  any analyzed: Analysis {
    analyzed.is_of(files) and jobs.is_verdict_on(verdict, asked, analyzed)
  }
}

spec fn is_scheduled(questions: Ledger, schedule: Schedule) -> Bool {
  every lane: Lane {
    (every ticket, asked in questions.open {
      schedule.holds(lane, ticket) == (lane == lane_of(asked.question.topic))
    })
      and every ticket: Ticket {
        if schedule.holds(lane, ticket) { ticket < questions.next_ticket }
      }
  }
}
