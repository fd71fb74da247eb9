import ./document { Position }

fn Ledger.ask_about(edit self, id: Id) -> Ticket? {
  @ask(id, Question { uri: "f", position: Position { line: 0, character: 0 }, topic: :definition })
}

fn answered(revision: Int) -> Verdict { :answered(revision, Frozen.of(Answer.result("null"))) }

test "a late answer isn't taken for that of a new question with the same id" {
  var ledger = Ledger(0)
  first = ledger.ask_about("1") else panic("it's full")
  ledger.overtake(1)
  second = ledger.ask_about("1") else panic("it's full")
  ledger.settle(first, answered(0))
  expect ledger.take_replies().map(reply => reply.verdict) == [:out_of_date]
  ledger.settle(second, answered(1))
  ledger.cancel("1")
  expect ledger.take_replies().map(reply => reply.verdict) == [answered(1)]
}

test "a full ledger has room again once a question is canceled" {
  var ledger = Ledger(0)
  for n in 0..max_open { expect ledger.ask_about("{n}") is not none }
  expect ledger.ask_about("more") is none
  ledger.cancel("7")
  expect ledger.take_replies().map(reply => (reply.id, reply.verdict)) == [("7", :canceled)]
  expect ledger.ask_about("more") is not none
}
