// The questions that haven't had a reply yet, and the one place where their replies are made.
import ./question { Answer, Question }
import ./rpc { Id }

pub const max_open = 10_000

// An editor may use an id again once it has had its reply, perhaps while the first question's job
// is still running. So jobs go by tickets, which are never used again.
pub type Ticket = Int

// `asked_at` is the revision of the files when the question arrived.
pub data Asked { id: Id, question: Question, asked_at: Int }

pub type Verdict =
  | answered(from_revision: Int, answer: Frozen<Answer>)
  | out_of_date
  | canceled
  | failed

pub data Reply { ticket: Ticket, id: Id, asked_at: Int, verdict: Verdict }

pub type Ledger {
  pub readonly revision: Int,
  pub readonly open: Map<Ticket, Asked> = Map(),
  pub readonly replies: List<Reply> = [],
  pub readonly next_ticket: Size = 0,
  taken: ProofOnly<List<Reply>> = proof_only([]),
}
  // No question stays open past an edit.
  claim every ticket, asked in @open { 0 <= ticket < @next_ticket and asked.asked_at == @revision }

  // An answer comes from the revision that its question was asked at.
  claim every reply in @replies {
    if reply.verdict is :answered(from_revision, _) { from_revision == reply.asked_at }
  }

  // A question that's no longer open has had exactly one reply, and no other has had any.
  claim every ticket: Ticket {
    reply_count(@taken, ticket) + reply_count(@replies, ticket)
      == if 0 <= ticket < @next_ticket and not @open.has(ticket) { 1 } else { 0 }
  }

  claim every method { @next_ticket >= old @next_ticket }

spec fn reply_count(replies: [Reply], ticket: Ticket) -> Int {
  replies.count(reply => reply.ticket == ticket)
}

pub fn Ledger.new(revision: Int) -> Ledger { Ledger { revision } }

// Returns none if too many questions are open.
pub fn Ledger.ask(edit self, id: Id, take question: Question) -> Ticket? {
  claim (result is none) == (old @open.size >= max_open)
  claim if result is some(ticket) {
    ticket == old @next_ticket
      and not (old @open).has(ticket)
      and @open.get(ticket) == Asked { id, question: old question, asked_at: @revision }
  }

  claim every other: Ticket {
    other == result or @open.get(other) == (old @open).get(other)
  }

  claim @replies == old @replies and @revision == old @revision

  if @open.size >= max_open { return none }
  ticket = @next_ticket
  @next_ticket += 1
  @open[ticket] = Asked { id, question, asked_at: @revision }
  ticket
}

// Replies to a question, unless it has already had its reply.
pub fn Ledger.settle(edit self, ticket: Ticket, take verdict: Verdict) {
  claim @revision == old @revision
  claim every other: Ticket {
    @open.get(other) == if other == ticket { none } else { (old @open).get(other) }
  }

  claim if (old @open).get(ticket) is some(asked) {
    @replies
      == old @replies + [
        Reply {
          ticket,
          id: asked.id,
          asked_at: asked.asked_at,
          verdict: as_of(old verdict, @revision),
        },
      ]
  } else {
    @replies == old @replies
  }

  asked = @open.swap_remove(ticket) else return
  @replies.push(Reply {
    ticket,
    id: asked.id,
    asked_at: asked.asked_at,
    verdict: as_of(verdict, @revision),
  })
}

fn as_of(take verdict: Verdict, revision: Int) -> Verdict {
  if verdict is :answered(from_revision, _) and from_revision != revision {
    :out_of_date
  } else {
    verdict
  }
}

pub fn Ledger.cancel(edit self, id: Id) {
  // The questions with this id are told that they're canceled, and the others are left alone.
  claim @revision == old @revision
  claim every ticket: Ticket {
    @open.get(ticket)
      == if (old @open).get(ticket)?.id == id { none } else { (old @open).get(ticket) }
  }

  claim every ticket, asked in old @open {
    if asked.id == id { is_told(@replies, ticket, id, :canceled) }
  }

  claim only_adds(old @replies, @replies, :canceled)

  tickets = @open.filter_map((ticket, asked) => if asked.id == id { ticket } else { none })
  prove every ticket: Ticket { tickets.has(ticket) == (@open.get(ticket)?.id == id) }
  for at, ticket in tickets {
    invariant every other: Ticket {
      @open.get(other) == if tickets[..at].has(other) { none } else { (old @open).get(other) }
    }

    invariant every other in tickets[..at] { is_told(@replies, other, id, :canceled) }

    @settle(ticket, :canceled)
  }
}

// The files have changed, so every open question is out of date.
pub fn Ledger.overtake(edit self, revision: Int) {
  claim @revision == revision and @open.is_empty()
  claim every ticket, asked in old @open { is_told(@replies, ticket, asked.id, :out_of_date) }
  claim only_adds(old @replies, @replies, :out_of_date)

  while not @open.is_empty() {
    invariant every ticket, asked in old @open {
      @open.get(ticket) == asked or is_told(@replies, ticket, asked.id, :out_of_date)
    }

    @settle(@open.key_at(@open.size - 1), :out_of_date)
  }

  @revision = revision
}

pub spec fn is_told(replies: [Reply], ticket: Ticket, id: Id, verdict: Verdict) -> Bool {
  replies.any(reply => reply.ticket == ticket and reply.id == id and reply.verdict == verdict)
}

// Whether the earlier replies are all still there, and the new ones all have this verdict.
spec fn only_adds(before: [Reply], after: [Reply], verdict: Verdict) -> Bool {
  before.is_prefix_of(after)
    and every at in before.size..after.size { after[at].verdict == verdict }
}

pub fn Ledger.take_replies(edit self) -> List<Reply> {
  claim result == old @replies and @replies.is_empty()

  @taken = proof_only(@taken + @replies)
  @replies.take()
}
