// Compares all that a session says about some files with model.tests, from the editor's messages to
// the server's.
import json
import system { FakeDisk }
import ./disk { Root }
import /test/editor
import ./model { Draft, Model, Span, Word }
import ./samples { catch_up, exchange }
import ./session { Session }

type Versions = Map<Text, Int?>  // An unopened file has none.

fn span_of(uri: Str, range: json.Node) -> Text { "{uri} {editor.short_range(range)}" }

fn ask(edit session: Session, message: Str) -> Text {
  [reply] = exchange(edit session, message) else panic("not one reply")
  reply
}

// Opens the files that have a version, last first, and checks what the editor then shows for each.
fn check_mistakes(edit session: Session, model: Model, versions: Versions) {
  var sent = catch_up(edit session), shown = Map<Text, List<Text>>()
  for uri in reverse model.texts.keys() {
    if versions[uri] is some(version) {
      sent.append(exchange(edit session, editor.open(uri, model.texts[uri], version)))
    } else {
      shown[uri] = []
    }
  }

  for text in sent {
    message = json.parse(text)
    params = message.at("params")
    about = params.at("uri").text()
    shown[about] = params.at("diagnostics").items().map(item => {
      "{span_of(about, item.at("range"))} {item.at("code").text()}: {item.at("message").text()}"
    })
  }

  for uri, _ in model.texts { expect shown.get(uri) == model.mistakes(uri) }
}

// How `editor.rename_summary` should give the edit at a span.
fn edit_at(span: Span, versions: Versions?) -> Text {
  known = versions else return span.text()
  version = if known[span.uri] is some(number) { "{number}" } else { "null" }
  "{span.uri} {version} {span.line}:{span.start}-{span.end}"
}

fn is_after_unseen_mark(span: Span, model: Model, versions: Versions?) -> Bool {
  is_unopened = versions is some(known) and known[span.uri] is none
  is_unopened and span.line == 0 and model.texts[span.uri].starts_with("\u{feff}")
}

// `versions` is none unless the editor takes them with a rename.
fn check_token(edit session: Session, model: Model, at: Int, new_name: Str, versions: Versions?) {
  span = model.tokens[at].span
  uri = span.uri
  first = (span.line, span.start)
  last = (span.line, span.end)
  definition = editor.summary(ask(edit session, editor.definition(1, uri, first)))
  uses = editor.summary(ask(edit session, editor.references(2, uri, last)))
  range = ask(edit session, editor.prepare_rename(3, uri, first))
  renamed = ask(edit session, editor.rename(4, uri, last, new_name))
  nearest = model.definitions(at).first() else {
    expect [definition, uses, editor.summary(range), editor.summary(renamed)]
      == ["1: null", "2: null", "3: null", "4: error -32803"]
    return
  }

  same = model.same_as(at).map(other => model.tokens[other])
  expect definition == "1: {model.tokens[nearest].span.text()}"
  expect uses
    == "2: [{same.filter(token => token.use is not :header | :key).map(token => token.span.text()).join(", ")}]"
  expect editor.summary(ask(edit session, editor.references(5, uri, first, with_definitions: true)))
    == "5: [{same.map(token => token.span.text()).join(", ")}]"
  expect span_of(uri, json.parse(range).at("result")) == span.text()
  outcome = editor.rename_summary(renamed, new_name)
  if model.blocker() is some(first_mistake) {
    expect editor.summary(renamed) == "4: error -32803"
    expect outcome
      == ["-32803 Fix the mistake at {first_mistake.uri}:{first_mistake.line + 1} before renaming."]
  } else if model.changes_meaning(at, new_name) {
    expect editor.summary(renamed) == "4: error -32803"
    expect renamed.contains("That name is already in use")
  } else if same.first_where(token => is_after_unseen_mark(token.span, model, versions))
      is some(marked) {
    expect editor.summary(renamed) == "4: error -32803"
    expect outcome == ["-32803 Open {marked.span.uri} before renaming."]
  } else {
    expect outcome == same.map(token => edit_at(token.span, versions))
  }
}

type NewName = a | bb | ccc | env | unused

test "mistakes, definitions, uses and renames are those of the model" (
  first: Draft,
  second: Draft,
  new_name: NewName,
  with_versions: Bool,
) {
  set_time_limit(120s)

  // Most files that are drawn stop every rename, so they're also tried once they've been mended.
  files: List<(Text, Draft)> = [("one", first), ("two", second)]
  versions: Versions = Map.of(files, ((uri, _)) => (uri, some(1)))
  for expected in [Model.of(files), Model.of_mended(files)] {
    var session = Session()
    _ = ask(edit session, editor.initialize(with_versions))
    check_mistakes(edit session, expected, versions)
    for at in 0..expected.tokens.size {
      check_token(
        edit session,
        expected,
        at,
        new_name.name,
        if with_versions { versions } else { none },
      )
    }
  }
}

test "they're still those of the model when either file, or both, is only on disk" (
  first: (Draft, Int?),
  second: (Draft, Int?),
  new_name: NewName,
) with Fs, Disk, FileInfo, FileControl = FakeDisk.new() {
  set_time_limit(120s)
  (one, two) = ("file:///d/one.conf", "file:///d/sub/two.conf")
  files: List<(Text, Draft)> = [(one, first.0), (two, second.0)]
  versions: Versions = Map.of_pairs([(one, first.1), (two, second.1)])
  for expected in [Model.of(files), Model.of_mended(files)] {
    for uri, text in expected.texts { Fs.files[uri.trim_prefix("file://")] = copy text.bytes }
    var session = Session(can_read: true)
    session.receive(editor.initialize_in(`"file:///d"`))
    request = session.wanted_reading() else panic("it doesn't read the folder")
    session.finish_reading(Root { path: "/d", given: "/d" }.read(request) else panic("canceled"))
    expect session.take_output().size == 1
    check_mistakes(edit session, expected, versions)
    for at in 0..expected.tokens.size {
      check_token(edit session, expected, at, new_name.name, versions)
    }
  }
}

const keys: List<Text> = ["[", "]", ":", "a", "=", `${`, "}", ".", " ", "\r", "\n", "é", "😀", "𐐀"]

type KeyIndex = Int where 0 <= it < keys.size
type Keystrokes = List<KeyIndex> where it.size <= 12

// The proofs begin once a message has been decoded, which turns half a character into U+FFFD.
test "a text that's sent a code unit at a time gets the same mistakes as when it's opened" (
  typed: Keystrokes,
) {
  text = typed.map(key => keys[key]).join("")
  end = (text.size, 0)
  changes =
    text.to_utf16().map(unit => editor.splice(end, end, "?").replace("?", `\u` + Int(unit).hex(4)))

  var session = Session()
  _ = ask(edit session, editor.initialize())
  _ = ask(edit session, editor.open("f", ""))
  expect ask(edit session, editor.changes("f", 2, changes))
    == ask(edit session, editor.open("f", text, 2))
}
