// The questions that haven't had a reply yet, and the one place where their replies are made.
import ./question { Answer, Question }
import ./rpc { Id }

pub const max_open = 10_000

// An editor may use an id again once it has had its reply, perhaps while the first question's job
// is still running. So jobs go by tickets, which are never used again.
pub type Ticket = Int

// `asked_at` is the revision of the files when the question arrived.
pub data Asked { id: Id, question: Question, asked_at: Int }

pub type Verdict =
  | answered(from_revision: Int, answer: Frozen<Answer>)
  | out_of_date
  | canceled
  | failed

pub data Reply { ticket: Ticket, id: Id, asked_at: Int, verdict: Verdict }

pub type Ledger {
  pub readonly revision: Int,
  pub readonly open: Map<Ticket, Asked> = Map(),
  pub readonly replies: List<Reply> = [],
  next_ticket: Size = 0,
  taken: ProofOnly<List<Reply>> = proof_only([]),
}
  // No question stays open past an edit.
  claim every ticket, asked in @open { 0 <= ticket < @next_ticket and asked.asked_at == @revision }

  // An answer comes from the revision that its question was asked at.
  claim every reply in @replies {
    if reply.verdict is :answered(from_revision, _) { from_revision == reply.asked_at }
  }

  // A question that's no longer open has had exactly one reply, and no other has had any.
  claim every ticket: Ticket {
    reply_count(@taken, ticket) + reply_count(@replies, ticket)
      == if 0 <= ticket < @next_ticket and not @open.has(ticket) { 1 } else { 0 }
  }

spec fn reply_count(replies: [Reply], ticket: Ticket) -> Int {
  replies.count(reply => reply.ticket == ticket)
}

pub fn Ledger.new(revision: Int) -> Ledger { Ledger { revision } }

// Returns none if too many questions are open.
pub fn Ledger.ask(edit self, id: Id, take question: Question) -> Ticket? {
  claim (result is none) == (old @open.size >= max_open)
  claim if result is some(ticket) { not (old @open).has(ticket) and @open.get(ticket)?.id == id }

  if @open.size >= max_open { return none }
  ticket = @next_ticket
  @next_ticket += 1
  @open[ticket] = Asked { id, question, asked_at: @revision }
  ticket
}

// Replies to a question, unless it has already had its reply.
pub fn Ledger.settle(edit self, ticket: Ticket, take verdict: Verdict) {
  claim @revision == old @revision
  claim every other: Ticket {
    @open.get(other) == if other == ticket { none } else { (old @open).get(other) }
  }

  claim if (old @open).get(ticket) is some(asked) {
    @replies
      == old @replies + [
        Reply {
          ticket,
          id: asked.id,
          asked_at: asked.asked_at,
          verdict: as_of(old verdict, @revision),
        },
      ]
  } else {
    @replies == old @replies
  }

  asked = @open.swap_remove(ticket) else return
  @replies.push(Reply {
    ticket,
    id: asked.id,
    asked_at: asked.asked_at,
    verdict: as_of(verdict, @revision),
  })
}

fn as_of(take verdict: Verdict, revision: Int) -> Verdict {
  if verdict is :answered(from_revision, _) and from_revision != revision {
    :out_of_date
  } else {
    verdict
  }
}

pub fn Ledger.cancel(edit self, id: Id) {
  for ticket in @open.filter_map((ticket, asked) => if asked.id == id { ticket } else { none }) {
    @settle(ticket, :canceled)
  }
}

// The files have changed, so every open question is out of date.
pub fn Ledger.overtake(edit self, revision: Int) {
  claim @revision == revision and @open.is_empty()
  claim every ticket, asked in old @open { is_told_out_of_date(@replies, ticket, asked.id) }

  while not @open.is_empty() {
    invariant every ticket, asked in old @open {
      @open.get(ticket) == asked or is_told_out_of_date(@replies, ticket, asked.id)
    }

    @settle(@open.key_at(@open.size - 1), :out_of_date)
  }

  @revision = revision
}

spec fn is_told_out_of_date(replies: [Reply], ticket: Ticket, id: Id) -> Bool {
  replies.any(reply => reply.ticket == ticket and reply.id == id and reply.verdict is :out_of_date)
}

pub fn Ledger.take_replies(edit self) -> List<Reply> {
  claim result == old @replies and @replies.is_empty()

  @taken = proof_only(@taken + @replies)
  @replies.take()
}
