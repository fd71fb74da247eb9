// Plays an editor that types and asks at random, while jobs finish late and in any order. All that
// the session sends is compared with what a new session says when it's given the whole texts.
import ./editor
import ./samples { exchange }

const uris: List<Text> = ["a", "b"]
const openings: List<Text> = ["[p]\nx=1\ny=" + `${x}` + "\n", "[q:p]\nx=2\nz=" + `${p.y}` + "\n"]
const pieces: List<Text> = ["", "\n", "x", "\n[p:q]\n", "\n[r]\n", "\nx=", `${x}`, `${q.x}`, "#"]

type FileIndex = Int where 0 <= it < uris.size
type Piece = Int where 0 <= it < pieces.size
type Small = Int where 0 <= it <= 4
type Kind = definition | references | rename

type Step =
  | type_in(FileIndex, at: u8, removed: Small, Piece)
  | close_or_open(FileIndex)
  | ask(Kind, FileIndex, line: Small, character: Small)
  | cancel_last
  | turn(finished_job: u8?)

type Player {
  session: Session = Session(),
  jobs: List<Job> = [],
  texts: List<Text?> = [none, none],
  version: Int = 1,
  last_id: Int = 0,
  expected: Map<Int, Text> = Map(),  // the reply that each open question should get
  shown: Map<Text, Text> = Map(),    // each file's diagnostics, as the editor shows them
}

fn Player.new() -> Player {
  var player = Player {}
  _ = exchange(edit player.session, editor.initialize())
  for file in 0..uris.size { player.play(:close_or_open(FileIndex(file))) }
  player
}

// A session that opens the current texts, last first, and the diagnostics that it sends.
fn Player.fresh(self) -> (Session, Map<Text, Text>) {
  var session = Session(), shown = Map<Text, Text>()
  _ = exchange(edit session, editor.initialize())
  for file, text in reverse @texts {
    for message in exchange(edit session, editor.open(uris[file], text else continue)) {
      show(edit shown, json.parse(message).at("params"))
    }
  }

  (session, shown)
}

fn show(edit shown: Map<Text, Text>, params: json.Node) {
  uri = params.at("uri").text()
  found = params.at("diagnostics").json()
  if found == "[]" { shown.swap_remove(uri) } else { shown[uri] = found }
}

fn position_of(text: Str, at: Size) -> (Int, Int) {
  before = text[..at].split('\n').list()
  (before.size - 1, before[before.size - 1].size)
}

fn Player.send_edit(edit self, message: Str) {
  @session.receive(message)
  for id in @expected.keys() { @expected[id] = "{id}: error -32801" }
  @collect()
}

fn Player.play(edit self, step: Step) {
  match step {
    :type_in(file, at, removed, piece) => if @texts[file] is some(text) {
      from = Int(at) % (text.size + 1)
      to = min(from + removed, text.size)
      @version += 1
      message = editor.change(
        uris[file],
        @version,
        position_of(text, from),
        position_of(text, to),
        pieces[piece],
      )
      @texts[file] = text[..from] + pieces[piece] + text[to..]
      @send_edit(message)
    }
    :close_or_open(file) => {
      is_open = @texts[file] is not none
      @texts[file] = if is_open { none } else { openings[file] }
      @send_edit(
        if is_open { editor.close(uris[file]) } else { editor.open(uris[file], openings[file]) }
      )
    }
    :ask(kind, file, line, character) => {
      @last_id += 1
      at: (Int, Int) = (line % 3, character)
      message = match kind {
        :definition => editor.definition(@last_id, uris[file], at)
        :references => editor.references(@last_id, uris[file], at)
        :rename => editor.rename(@last_id, uris[file], at, "z")
      }

      var fresh = @fresh().0
      @expected[@last_id] = editor.summary(exchange(edit fresh, message)[0])
      @session.receive(message)
    }
    :cancel_last => {
      @session.receive(editor.cancel(@last_id))
      if @expected.has(@last_id) { @expected[@last_id] = "{@last_id}: error -32800" }
      @collect()
    }

    // A job that's no longer wanted still finishes here, as it can if the cancel is too late.
    :turn(finished_job) => {
      if finished_job is some(n) and not @jobs.is_empty() {
        @session.finish_job(@jobs.remove(Int(n) % @jobs.size).run())
      }

      @jobs.append(@session.start_jobs())
      @collect()
    }
  }
}

fn Player.collect(edit self) {
  for text in @session.take_output() {
    message = json.parse(text)
    if message.at("id").opt_int() is some(id) {
      expect @expected.swap_remove(id) == editor.summary(text)
    } else {
      show(edit @shown, message.at("params"))
      uri = message.at("params").at("uri").text()
      expect @shown.get(uri) == @fresh().1.get(uri)
    }
  }
}

type Steps = List<Step> where it.size <= 30

test "each question gets one reply, from the texts as they were, or is out of date" (steps: Steps) {
  set_time_limit(120s)
  var player = Player()
  for step in steps { player.play(step) }
  while player.session.is_busy() { player.play(:turn(0)) }
  expect player.expected.is_empty()
  expect player.shown == player.fresh().1
}

fn busy_session() -> Session {
  var session = Session()
  _ = exchange(edit session, editor.initialize())
  _ = exchange(edit session, editor.open("a", "[p]"))
  session.receive(editor.references(1, "a", (0, 1)))
  expect session.start_jobs().size == 1
  session
}

fn Session.summaries(edit self) -> List<Text> { @take_output().map(text => editor.summary(text)) }

test "a question whose job is stopped gets an error, and the session carries on" {
  var session = busy_session()
  session.finish_job(:stopped(session.wanted_jobs()[0]))
  expect session.summaries() == ["1: error -32603"]
  expect not session.has_ended() and not session.is_busy()
}

test "an edit cancels the jobs, and the session ends if the new analysis is stopped" {
  var session = busy_session()
  session.receive(editor.open("b", ""))
  expect session.wanted_jobs() == []
  session.receive(editor.definition(2, "a", (0, 1)))
  _ = session.start_jobs()
  session.finish_job(:stopped(session.wanted_jobs()[0]))
  expect session.summaries() == [
    "shown: The settings server couldn't analyze these files.",
    "1: error -32801",
    "2: error -32801",
  ]
  expect session.has_ended() and not session.is_busy()
}

test "a question is refused while too many are waiting" {
  var session = busy_session()
  for id in 2..=ledger.max_open + 1 { session.receive(editor.references(id, "a", (0, 1))) }
  expect session.summaries() == ["{ledger.max_open + 1}: error -32803"]
}
