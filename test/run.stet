// Checks the built server, for what a simulation can't show: real sockets, real threads, a real
// disk, and the largest files that the quota allows.
//
// This runs in an empty folder, with the program's path in PROGRAM and a free port in PORT.
import exec
import io
import json
import net
import settings
import tasks
import unix
import ./editor as protocol { change, changes, close, files_changed, open, request, whole_text }

const max_bytes = 8 << 20
const max_lines = 250_000
const max_names = 500_000
const max_files = 10_000
const max_questions = 10_000
const max_uri_size = 4096
const max_name_size = 1024

const base_text = "[base]\nport = 80\n"
const prod_text = "[prod : base]\nport = 443\n"

type Editor { socket: net.Conn, input: List<u8> = [] }

fn Editor.connect(port: net.Port, root_uri: Text? = none, reply: Str = "capabilities") -> Editor {
  var editor = Editor { socket: net.connect("127.0.0.1", port) }
  editor.send([request(0, "initialize", json.object().opt_text("rootUri", root_uri))])
  editor.await(reply)
  editor
}

fn Editor.send(self, messages: [Text]) { @socket.add(protocol.frames(messages).bytes) }

fn Editor.next(edit self) -> Text {
  loop {
    if @input.first_items(64).find_bytes("\r\n\r\n") is some(at) {
      size = @input["Content-Length: ".size..at].to_int() else panic("a bad header")
      if @input.slice(at + 4, at + 4 + size) is some(bytes) {
        body = copy bytes.utf8() else panic("a body isn't UTF-8")
        @input.remove_range(0, at + 4 + size)
        return body
      }
    }

    @input.append(tasks.limit_waits(60s, () => @socket.next()) else panic("the server hung up"))
  }
}

// Reads the next message, which has to have `part` in it `count` times.
fn Editor.await(edit self, part: Str, count: Int = 1) { expect_count(@next(), part, count) }

// The same, for the next message that isn't a file's diagnostics.
fn Editor.await_reply(edit self, part: Str, count: Int = 1) {
  var body = @next()
  while body.contains("publishDiagnostics") { body = @next() }
  expect_count(body, part, count)
}

fn expect_count(body: Str, part: Str, count: Int) {
  if body.count(part) != count {
    panic("expected {count} of {part} in {body.first_bytes(300)}")
  }
}

// The changes that a rename makes to the file "f".
fn changes_for(reply: Str) -> List<Text> {
  json.parse(reply).at("result").at("changes").at("f").items().map(item => {
    json.object()
      .raw("range", item.at("range").json())
      .put("rangeLength", 1)
      .text("text", item.at("newText").text())
      .finish()
  })
}

// By default, it asks about the first setting of the file "f".
fn question(
  id: Int,
  method: Str,
  at: (Int, Int) = (1, 0),
  uri: Str = "f",
  new_name: Str = "y",
) -> Text {
  request(id, "textDocument/{method}", protocol.question_params(uri, at).text("newName", new_name))
}

// Each section inherits from the one before, and uses a setting of the first.
fn check_deepest_inheritance(port: net.Port) {
  sections = max_lines / 2
  var editor = Editor.connect(port), text = "[s0]\nx = 1"
  for n in 1..sections { text.add("\n[s{n} : s{n - 1}]\nk = $\{x}") }
  editor.send([open("f", text)])
  editor.await(`"diagnostics":[]`)
  editor.send([question(1, "references")])
  editor.await(`"uri"`, sections)

  // The editor applies the rename, and sends it back as one change.
  editor.send([question(2, "rename")])
  edits = changes_for(editor.next())
  if edits.size != sections { panic("the rename has {edits.size} edits") }
  editor.send([changes("f", 2, edits)])
  editor.await(`"version":2,"diagnostics":[]`)

  // A definition passes renames that are running, and an edit overtakes them.
  editor.send(List.filled_by(200, id => question(id, "rename")) + [question(999, "definition")])
  var answered = 0
  while not editor.next().starts_with(`{"jsonrpc":"2.0","id":999,`) { answered += 1 }
  editor.send([change("f", 3, (0, 3), (0, 3), ":s{sections - 1}")])
  while editor.next().contains(`"result"`) { answered += 1 }
  if answered > 100 { panic("{answered} renames weren't overtaken") }
  for _ in answered + 1..200 { editor.await("-32801") }
  editor.await("circular_inheritance", sections)
  editor.send([change("f", 4, (0, 0), (0, 0), "\n")])
  editor.await("An edit was refused")
}

// Some editors send each of a rename's edits in a message of its own.
fn check_many_small_edits(port: net.Port) {
  edits = 30_000
  var editor = Editor.connect(port)
  editor.send([open("f", "\n".repeat(max_lines - 1))])
  editor.await(`"diagnostics":[]`)
  messages = List.filled_by(edits, n => change("f", n + 2, (n * 8, 0), (n * 8, 0), "#"))
  tasks.limit_waits(30s, () => {
    editor.send(messages)
    while not editor.next().contains("\"version\":{edits + 1},") {}
  }) catch e {
    panic("{edits} small edits weren't taken in 30 s: {e}")
  }
}

// A file that sets x, and then has these values.
fn file_with(values: [Text]) -> Text {
  "[s]\nx = 1" + List.filled_by(values.size, n => "\nk{n} = {values[n]}").join("")
}

fn uses(count: Int) -> Text { `${x}`.repeat(count) }

// Renames x, and sends the edits back as one change, last first. Returns how many there were, which
// is 0 if the rename is refused.
fn rename_and_apply(port: net.Port, text: Str, new_name: Str = "y") -> Int {
  var editor = Editor.connect(port)
  editor.send([open("f", text)])
  editor.await(`"diagnostics":[]`)
  editor.send([question(1, "rename", new_name: new_name)])
  reply = editor.next()
  if reply.contains(`"code":-32803`) { return 0 }
  edits = changes_for(reply).reversed()
  expect_within(30s, "applying {edits.size} edits", () => {
    editor.send([changes("f", 2, edits), question(2, "references")])
    editor.await(`"version":2,"diagnostics":[]`)
    editor.await(`"uri"`, edits.size)
  })

  edits.size
}

fn check_renames_come_back(port: net.Port) {
  full_lines = List.filled(149, uses(1000))
  applied = [
    file_with([uses(1000)]),
    file_with([uses(40_000)]),
    file_with(full_lines + [uses(999)]),
    file_with(full_lines + [uses(1000)]),
    file_with(List.filled(396, uses(1000))),
  ].map(text => rename_and_apply(port, text))
  if applied != [1001, 0, 150_000, 0, 0] { panic("{applied} edits were applied") }
}

// One file has too many edits on a line, and the other too many in all.
fn check_first_file_gives_the_refusal(port: net.Port) {
  (a, b) = ("file:///a.conf", "file:///b.conf")
  long_line = "[s]\nx = 1\ny = {uses(1001)}"
  many_lines = "[t : s]" + List.filled_by(151, n => "\nk{n} = {uses(1000)}").join("")
  for (with_long_line, with_many_lines, excess) in [
    (a, b, "1000 edits on one line"),
    (b, a, "150000 edits in one file"),
  ] {
    var editor = Editor.connect(port)
    editor.send([
      open(with_long_line, long_line),
      open(with_many_lines, many_lines),
      question(1, "rename", uri: with_long_line, new_name: "z"),
    ])
    editor.await_reply(`"code":-32803,"message":"The rename would make over ` + excess + ".")
  }
}

// Whatever its shape, a rename is refused or can be applied, and a modest one isn't refused. The
// rest of the quota goes on the longest new name, or else on the lines that are slowest to edit.
fn check_costliest_renames(port: net.Port) {
  for (lines, per_line) in [(1, 1000), (100, 1000), (149_999, 1), (240_000, 1), (1, 150_000)] {
    edits = 1 + lines * per_line
    plain = file_with(List.filled(lines, uses(per_line)))
    spare_bytes = max_bytes - plain.size
    names = `${k0}`.repeat((max_names - 1 - lines - edits) / lines)
    padding = names + "é".repeat((spare_bytes / lines - names.size) / 2)
    for applied in [
      rename_and_apply(port, plain, "y".repeat(min(1 + spare_bytes / edits, max_name_size))),
      rename_and_apply(port, file_with(List.filled(lines, padding + uses(per_line)))),
    ] {
      may_be_refused = per_line > 1000 or lines * per_line > 100_000
      if applied != edits and not (applied == 0 and may_be_refused) {
        panic("{applied} of {edits} edits were applied")
      }
    }
  }
}

fn check_most_mistakes(port: net.Port) {
  var editor = Editor.connect(port)
  editor.send([open("f", `${a}`.repeat(max_names))])
  editor.await("missing_setting", max_names)
  editor.send([open("g", "a")])
  editor.await("An edit was refused")
}

// Each variable has two names, and the rest of the file has four.
fn check_most_variables(port: net.Port) {
  var editor = Editor.connect(port)
  editor.send([open("f", "[env]\nx = " + `${env.x}`.repeat((max_names - 4) / 2) + "\nz = $\{x}")])
  editor.await(`"diagnostics":[]`)
  editor.send([question(1, "references")])
  editor.await(`"uri"`, 2)
  editor.send([question(2, "rename")])
  editor.await("newText", 2)
}

fn check_most_files(port: net.Port) {
  var editor = Editor.connect(port)
  padding = "#".repeat(800)  // This brings the files close to 8 MiB.
  editor.send([open("f", "[base]\nx = 1")])
  editor.send(List.filled_by(max_files - 1, n => open("f{n}", "[s{n} : base]\nx = {padding}")))
  for _ in 0..max_files { editor.await(`"diagnostics":[]`) }
  editor.send([question(1, "rename")])
  editor.await("newText", max_files)
  editor.send([open("more", "")])
  editor.await("An edit was refused")
}

// The one mistake is on the last line of the last file, and each file has a byte-order mark.
fn check_last_mistake_stops_rename(port: net.Port) {
  lines = max_lines / max_files
  keys = List.filled_by(lines - 2, n => "\nk{n} = $\{x}").join("")
  children = max_files - 2
  var editor = Editor.connect(port)
  editor.send([open("f", "\u{feff}[base]\nx = 1")])
  editor.send(List.filled_by(children, n => open("f{n}", "\u{feff}[s{n} : base]{keys}\n")))
  for _ in 0..=children { editor.await(`"diagnostics":[]`) }
  for mistake in ["[z", "[base]", "[z : gone]"] {
    editor.send([open("z", "\u{feff}" + "\n".repeat(lines - 1) + mistake)])
    editor.await(`"code"`)
    editor.send([question(1, "rename")])
    editor.await("Fix the mistake at z:{lines} before renaming.")
  }

  editor.send([open("z", "\u{feff}")])
  editor.await(`"diagnostics":[]`)
  editor.send([question(2, "rename")])
  editor.await("newText", 1 + children * (lines - 2))
}

// Each answer has a URI that's six times as long in JSON. All of the definitions wait for the
// analysis, so they're sent along with the longest list of mistakes.
fn check_largest_replies(port: net.Port) {
  files = [
    open("g", "a-long-setting $\{a-missing-name\n".repeat(max_lines - 10_000)),
    open("\u{1}".repeat(max_uri_size), "[base]\nx = " + `${base.x}`.repeat(9000)),
    open("f", "[s :base]"),
  ]
  var editor = Editor.connect(port)
  editor.send(files + List.filled_by(max_questions, id => question(id, "definition", (0, 4))))
  var answered = 0
  while answered < max_questions { answered += editor.next().count(`"result":{"uri"`) }
  editor.send([question(1, "references", (0, 4))])
  editor.await("The answer is too large")
}

// Each closes its sending side at once, and still gets its own answer.
fn check_many_editors(port: net.Port) {
  tasks.each_index(100, n => {
    var editor = Editor.connect(port)
    editor.send([open("f", "[s]\nx = " + `${x}`.repeat(n)), question(1, "references")])
    Net.shutdown(editor.socket)
    editor.await(`"diagnostics":[]`)
    editor.await(`"uri"`, n + 1)
  })
}

fn write(path: Path, text: Str) { io.save(path, text, durable: false) }

fn uri_of(folder: Path) -> Text {
  "file://{io.real_path(folder).split('/').map(name => name.percent_encode()).join("/")}"
}

fn check_most_files_on_disk(port: net.Port) {
  io.make_folders("root/w/env", durable: false)
  write("root/w/base.conf", "[base]\nport = 80\n")
  write("root/w/env/prod eu.conf", "[prod : base]\nport = 443\nurl = $\{port}\n")
  for n in 2..max_files { write("root/w/s{n}.conf", "[s{n} : base]\nu = $\{port}\n") }
  w = uri_of("root/w")
  rename = question(1, "rename", uri: "{w}/base.conf")
  var editor = Editor.connect(port, w)
  editor.send([open("{w}/s2.conf", "[s2 : base]\nu = $\{port}\n")])
  editor.await(`"diagnostics":[]`)
  editor.send(List.filled(1000, files_changed()) + [rename])
  editor.await("newText", 10_001)

  // A mistake comes and goes, and nobody says so.
  write("root/w/s9999.conf", "[s9999")
  editor.send([rename])
  editor.await("-32801")
  editor.await(`"syntax"`)
  editor.send([rename])
  editor.await("Fix the mistake at {w}/s9999.conf:1 before renaming.")
  write("root/w/s9999.conf", "[s9999]")
  editor.send([rename])
  editor.await("-32801")
  editor.await(`"diagnostics":[]`)
  editor.send([rename])
  editor.await("newText", 10_000)

  write("root/w/more.conf", "[more : base]\nu = $\{port}\n")
  _ = Editor.connect(port, w, "-32803")
  editor.send([files_changed()])
  editor.await("The folder and the open files have over")
}

// The files have the most lines, and close to 8 MiB. One changes, and nobody says so.
fn check_largest_folder(port: net.Port) {
  (files, lines) = (100, max_lines / 100)
  keys = List.filled_by(lines - 2, n => "\nk{n} = $\{x}".pad_end(33, '.')).join("")
  io.make_folders("root/large", durable: false)
  write("root/large/s0.conf", "[s0]\nx = 1{keys}")
  for n in 1..files { write("root/large/s{n}.conf", "[s{n} : s0]\nx = 1{keys}") }
  large = uri_of("root/large")
  rename = question(1, "rename", uri: "{large}/s0.conf")
  var editor = Editor.connect(port, large)
  editor.send([rename])
  editor.await("newText", files * (lines - 1))

  write("root/large/s1.conf", "[s1 : s0]\nz = 1{keys}")
  editor.send([rename])
  editor.await("-32801")
  editor.send([rename])
  editor.await("newText", files * (lines - 1) - 1)

  // A refusal is checked too.
  write("root/large/s1.conf", "[s1 : s0]\ny = 1{keys}")
  editor.send([rename])
  editor.await("-32801")
  editor.send([rename])
  editor.await("already in use")
  write("root/large/s1.conf", "[s1 : s0]\nz = 1{keys}")
  editor.send([rename])
  editor.await("-32801")

  write("root/large/more.conf", "")
  _ = Editor.connect(port, large, "-32803")
}

fn write_clone(folder: Path) {
  io.make_folders(folder, durable: false)
  write("{folder}/base.conf", base_text)
  write("{folder}/prod.conf", prod_text)
}

// An editor applies a rename a file at a time, and reports each. The last report has news.
fn check_burst_of_reports(port: net.Port) {
  files = 9990
  for n in 0..100 { io.make_folders("root/burst/d{n}", durable: false) }
  write("root/burst/base.conf", base_text)
  w = uri_of("root/burst")
  var messages = List<Text>()
  for n in 0..files {
    (uri, text) = ("{w}/d{n % 100}/s{n}.conf", "[s{n} : base]\nu = $\{port}\n")
    write("root/burst/d{n % 100}/s{n}.conf", text)
    messages.extend([open(uri, text), changes(uri, 2, [whole_text(text)])])
    messages.extend([files_changed(), close(uri)])
  }

  last = messages.split_off(messages.size - 2)
  var editor = Editor.connect(port, w)
  expect_within(30s, "a burst of reports", () => {
    editor.send(messages)
    write("root/burst/new.conf", "[n]\nu = $\{base.port}\n")
    editor.send(last + [question(1, "references", uri: "{w}/base.conf")])
    Net.shutdown(editor.socket)
    editor.await_reply(`"uri"`, files + 2)
  })
}

fn expect_within<E>(limit: Duration, what: Str, work: fn() fails E) {
  start = Clock.monotonic()
  work()
  taken = Clock.monotonic() - start
  if taken > limit { panic("{what} took {taken}") }
}

// The server's working folder is moved aside for a fresh clone, and the second time it's removed.
fn check_fresh_clones(port: net.Port) {
  w = uri_of("clone")
  for (name, text) in [("base.conf", base_text), ("prod.conf", prod_text)] {
    var editor = Editor.connect(port, w)
    editor.send([open("{w}/{name}", text)])
    editor.await(`"diagnostics":[]`)
    if io.exists("aside") { io.remove_tree("aside") }
    io.rename("clone", "aside", durable: false)
    write_clone("clone")
    editor.send([question(1, "rename", uri: "{w}/{name}")])
    editor.await("newText", 2)
  }
}

// The server works in a subfolder of its root, and both are replaced by a copy.
fn check_replaced_parent(port: net.Port) {
  w = uri_of("parent")
  var editor = Editor.connect(port, w)
  editor.send([open("{w}/base.conf", base_text)])
  editor.await(`"diagnostics":[]`)
  write_clone("copy")
  io.make_folders("copy/empty", durable: false)
  io.remove_tree("parent")
  io.rename("copy", "parent", durable: false)
  editor.send([question(1, "rename", uri: "{w}/base.conf", new_name: "p")])
  edits =
    `[{"range":{"start":{"line":1,"character":0},"end":{"line":1,"character":4}},"newText":"p"}]`
  editor.await("\"changes\":\{\"{w}/base.conf\":{edits},\"{w}/prod.conf\":{edits}}")
}

fn with_server<E>(folder: Path, root: Str, checks: fn(net.Port) fails E) {
  program = Env.get("PROGRAM") else panic("PROGRAM isn't set")
  port = settings.port("PORT") else panic("PORT isn't set")
  command = exec.any_program(program, ["--listen", "127.0.0.1:{port}", "--root", root])
  :started(server) = exec.start(command, exec.Start { output: :pipe, error: :inherit, folder })
    else panic("the server didn't start")
  if Exec.stream(server, :output)?.next() is none { panic("the server didn't start") }

  checks(port)

  // On Windows, :term is a kill.
  stopped = exec.stop(server, :term, 10s)
  if stopped is not :exited(0) and Process.system() is not :windows {
    panic("the server didn't stop cleanly")
  }
}

fn main() {
  write_clone("clone")
  with_server("clone", ".", check_fresh_clones)

  write_clone("parent")
  io.make_folders("parent/empty")
  with_server("parent/empty", "..", check_replaced_parent)

  io.make_folders("root")
  with_server(".", "root", port => {
    check_deepest_inheritance(port)
    check_many_small_edits(port)
    check_renames_come_back(port)
    check_first_file_gives_the_refusal(port)
    check_costliest_renames(port)
    check_most_mistakes(port)
    check_most_variables(port)
    check_most_files(port)
    check_last_mistake_stops_rename(port)
    check_largest_replies(port)
    check_many_editors(port)
    check_most_files_on_disk(port)
    check_largest_folder(port)
    check_burst_of_reports(port)
  })
}
