// Plays an editor that types and asks at random, while jobs finish late and in any order. All that
// the session sends is compared with what a new session says when it's given the whole texts.
import /test/editor
import ./document { quota }
import ./samples { exchange }

const uris: List<Text> = ["a", "b"]
const openings: List<Text> = ["[p]\nx=1\ny=" + `${x}` + "\n", "[q:p]\nx=2\nz=" + `${p.y}` + "\n"]

const pieces: List<Text> = [
  "",
  "\n",
  "x",
  "\n[p:q]\n",
  "\n[r]\n",
  "\nx=",
  `${x}`,
  `${q.x}`,
  "#",
  "\r",
  "\r\n",
  `é${w}`,
  `😀${w}`,
  "\u{feff}",
]

type FileIndex = Int where 0 <= it < uris.size
type Piece = Int where 0 <= it < pieces.size
type Small = Int where 0 <= it <= 4
type Kind = definition | references | rename
type Typing = splice(at: u8, removed: Small, Piece) | start_again
type Typings = List<Typing> where it.size <= 3

type Step =
  | type_in(FileIndex, Typings)
  | close_or_open(FileIndex)
  | reopen(FileIndex)
  | ask(Kind, FileIndex, line: Small, character: Small)
  | cancel(id: Small)
  | turn(finished_job: u8?)
  | drop_unwanted_jobs
  | catch_up

type Player {
  session: Session = Session(),
  jobs: List<Job> = [],
  texts: List<Text?> = [none, none],
  versions: List<Int> = [1, 1],
  expected: Map<Int, Text> = Map(),  // the reply that each open question should get
  shown: Map<Text, Text> = Map(),    // each open file's diagnostics, as the editor shows them
}

fn Player.new() -> Player {
  var player = Player {}
  _ = exchange(edit player.session, editor.initialize(takes_versions: true))
  for file in 0..uris.size { player.play(:close_or_open(FileIndex(file))) }
  player
}

// A session that opens the current texts, last first, and the diagnostics that it sends.
fn Player.fresh(self) -> (Session, Map<Text, Text>) {
  var session = Session(), shown = Map<Text, Text>()
  _ = exchange(edit session, editor.initialize(takes_versions: true))
  for file, text in reverse @texts {
    for message in exchange(
      edit session,
      editor.open(uris[file], text else continue, @versions[file]),
    ) {
      show(edit shown, json.parse(message).at("params"))
    }
  }

  (session, shown)
}

// Only the notice that clears a closed file has no version.
fn show(edit shown: Map<Text, Text>, params: json.Node) {
  uri = params.at("uri").text()
  if params.at("version").has_value() {
    shown[uri] = params.json()
  } else {
    expect params.at("diagnostics").json() == "[]"
    shown.swap_remove(uri)
  }
}

// Moves an offset on, until it's neither inside a character nor inside a CR LF.
fn boundary(text: Str, wanted: Int) -> Size {
  var at = min(wanted, text.size)
  while text.get(at) is some(0x80..=0xbf) or (text.get(at - 1) == '\r' and text.get(at) == '\n') {
    at += 1
  }

  at
}

fn position_of(text: Str, at: Size) -> (Int, Int) {
  plain = text[..at].replace("\r\n", "\n").replace("\r", "\n")
  before = plain.split('\n').list()
  (before.size - 1, before[before.size - 1].to_utf16().size)
}

// Changes the editor's text, and returns the change to send.
fn type_in(edit text: Text, typing: Typing, opening: Str) -> Text {
  :splice(at, removed, piece) = typing else {
    text = opening
    return editor.whole_text(opening)
  }

  from = boundary(text, Int(at) % (text.size + 1))
  to = boundary(text, from + removed)
  change = editor.splice(position_of(text, from), position_of(text, to), pieces[piece])
  text = text[..from] + pieces[piece] + text[to..]
  change
}

fn Player.send_edit(edit self, message: Str) {
  @session.receive(message)
  for id in @expected.keys() { @expected[id] = "{id}: error -32801" }
  @collect()
  expect @expected.is_empty()
}

fn Player.open(edit self, file: FileIndex) {
  @texts[file] = openings[file]
  @versions[file] = 1
  @send_edit(editor.open(uris[file], openings[file]))
}

fn Player.play(edit self, step: Step) {
  match step {
    :type_in(file, typings) => if edit @texts[file] is some(text) {
      changes = typings.map(typing => type_in(edit text, typing, openings[file]))
      @versions[file] += 2
      @send_edit(editor.changes(uris[file], @versions[file], changes))
    }
    :close_or_open(file) if @texts[file] is not none => {
      @texts[file] = none
      @send_edit(editor.close(uris[file]))
    }
    :close_or_open(file) | :reopen(file) => @open(file)

    // An id is used again as soon as it has had its reply.
    :ask(kind, file, line, character) => {
      var id = 0
      while @expected.has(id) { id += 1 }
      at: (Int, Int) = (line % 3, character)
      message = match kind {
        :definition => editor.definition(id, uris[file], at)
        :references => editor.references(id, uris[file], at)
        :rename => editor.rename(id, uris[file], at, "z")
      }

      var fresh = @fresh().0
      @expected[id] = editor.summary(exchange(edit fresh, message)[0])
      @session.receive(message)
    }
    :cancel(id) => {
      @session.receive(editor.cancel(id))
      if @expected.has(id) { @expected[id] = "{id}: error -32800" }
      @collect()
      expect not @expected.has(id)
    }

    // A job that's no longer wanted still finishes here, as it can if the cancel is too late.
    :turn(finished_job) => {
      if finished_job is some(n) and not @jobs.is_empty() {
        @session.finish_job(@jobs.remove(Int(n) % @jobs.size).run())
      }

      @jobs.append(@session.start_jobs())
      @collect()
      wanted = @session.wanted_jobs()
      expect wanted.all(id => @jobs.any(job => job.id() == id))
      expect @session.is_busy() == not wanted.is_empty()
    }
    :drop_unwanted_jobs => {
      wanted = @session.wanted_jobs()
      @jobs.retain(job => wanted.has(job.id()))
    }
    :catch_up => {
      while @session.is_busy() { @play(:turn(0)) }
      expect @expected.is_empty()
      expect @shown == @fresh().1
    }
  }
}

fn Player.collect(edit self) {
  for text in @session.take_output() {
    message = json.parse(text)
    if message.at("id").opt_int() is some(id) {
      expect @expected.swap_remove(id) == editor.summary(text)
    } else {
      show(edit @shown, message.at("params"))
      uri = message.at("params").at("uri").text()
      expect @shown.get(uri) == @fresh().1.get(uri)
    }
  }
}

type Steps = List<Step> where it.size <= 30

test "each question gets one reply, from the texts as they were, or is out of date" (steps: Steps) {
  set_time_limit(120s)
  var player = Player()
  for step in steps { player.play(step) }
  player.play(:catch_up)
}

fn busy_session() -> Session {
  var session = Session()
  _ = exchange(edit session, editor.initialize())
  _ = exchange(edit session, editor.open("a", "[p]"))
  session.receive(editor.references(1, "a", (0, 1)))
  expect session.start_jobs().size == 1
  session
}

fn Session.summaries(edit self) -> List<Text> { @take_output().map(text => editor.summary(text)) }

test "a question whose job is stopped gets an error, and the session carries on" {
  var session = busy_session()
  session.finish_job(:stopped(session.wanted_jobs()[0]))
  expect session.summaries() == ["1: error -32603"]
  expect not session.has_ended() and not session.is_busy()
}

test "an edit cancels the jobs, and the session ends if the new analysis is stopped" {
  var session = busy_session()
  session.receive(editor.open("b", ""))
  expect session.wanted_jobs() == []
  session.receive(editor.definition(2, "a", (0, 1)))
  _ = session.start_jobs()
  session.finish_job(:stopped(session.wanted_jobs()[0]))
  expect session.summaries() == [
    "shown: The settings server couldn't analyze these files.",
    "1: error -32801",
    "2: error -32801",
  ]
  expect session.has_ended() and not session.is_busy()
}

test "a question is refused while too many are waiting" {
  var session = busy_session()
  for id in 2..=ledger.max_open + 1 { session.receive(editor.references(id, "a", (0, 1))) }
  expect session.summaries() == ["{ledger.max_open + 1}: error -32803"]
}

test "an analysis of an earlier text is ignored, even if the file's version is the same" {
  var player = Player()
  player.play(:type_in(0, [:splice(0, 1, 0)]))
  player.play(:turn(none))
  player.play(:reopen(0))
  player.play(:type_in(0, []))
  player.play(:turn(0))
  expect player.shown.is_empty()
  player.play(:catch_up)
}

test "a job that ends after the session has been abandoned sends nothing" {
  var session = Session()
  _ = exchange(edit session, editor.initialize())
  session.receive(editor.open("a", "[p:q]"))
  started = session.start_jobs()
  session.receive(editor.open("b", "#".repeat(quota.bytes)))
  session.finish_job(started[0].run())
  expect session.summaries() == [
    "shown: An edit was refused, because the files would have over 8388608 bytes, 250000 lines or 500000 names.",
  ]
}
