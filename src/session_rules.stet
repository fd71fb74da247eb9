// The terms of the session's claims.
part of session

pub spec fn Session.has_sent_its_answers(self) -> Bool {
  every reply in @questions.replies { reply.verdict is not :answered(_, _) }
}

spec fn is_overtaken(before: Ledger, after: Ledger) -> Bool {
  after.open.is_empty() and every ticket, asked in before.open {
    ledger.is_told(after.replies, ticket, asked.id, :out_of_date)
  }
}

// Whether a job that was handed out is either known to be stale, or is about the current files.
spec fn is_stale_or_current(job: Job, files: Workspace, questions: Ledger) -> Bool {
  match job {
    :analyze(given) => given.revision < files.revision or identical(given, files)
    :answer(ticket, question, analyzed) => {
      ticket < questions.next_ticket
        and if questions.open.get(ticket) is some(asked) {
          asked.question == question and analyzed.is_of(files)
        }
    }
  }
}

// Whether each new answer is the right one for the question that was open, from these files.
spec fn answers_rightly(before: Ledger, after: Ledger, files: Workspace) -> Bool {
  every reply in after.replies {
    before.replies.has(reply)
      or reply.verdict is not :answered(_, _)
      or is_right(reply.verdict, before.open.get(reply.ticket)?.question, files)
  }
}

spec fn is_right(verdict: Verdict, question: Question?, files: Workspace) -> Bool {
  opaque

  asked = question else return false
  any analyzed: Analysis {
    analyzed.is_of(files) and jobs.is_verdict_on(verdict, asked, analyzed)
  }
}

spec fn is_scheduled(questions: Ledger, schedule: Schedule) -> Bool {
  every lane: Lane {
    (every ticket, asked in questions.open {
      schedule.holds(lane, ticket) == (lane == lane_of(asked.question.topic))
    })
      and every ticket: Ticket {
        if schedule.holds(lane, ticket) { ticket < questions.next_ticket }
      }
  }
}
