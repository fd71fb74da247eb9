// These tests run the real main on a simulated network and clock, so a wait takes no time and a
// race can be repeated.
import file_details
import io
import json
import sim
import tasks
import unix { FileControl, FileInfo }
import server/scenarios { checkpoint, send_sigterm, wait, write_bytes }
import ./editor { definition, files_changed, notification, open, references, rename, request }
import ./scenes/client { ask, exchange, send, start, told_to_fix }
import ./scenes/sample_folder {
  base_text, base_uri, link, move, prod_text, prod_uri, rename_port, set_mode, start_in,
  start_with_x, three_edits, w, with_folder, write,
}

pub fn with_server(scenario: fn()) {
  scenarios.run(main, settings: ["--listen", "127.0.0.1:8090"], scenario)
}

// The same with the root /d, on a disk that has these files.
pub fn with_root(files: [(Str, [u8])], scenario: fn()) {
  scenarios.run(
    main,
    settings: ["--listen", "127.0.0.1:8090", "--root", "/d"],
    files: files,
    scenario,
  )
}

// For a scene that starts the server by itself.
pub fn with_stopped_server(scenario: fn()) { scenarios.run(main, autostart: false, scenario) }

test "a session is initialized, shut down and ended, in that order" with scenarios {
  with_server(() => {
    expect ask("a", [request(1, "shutdown")]) == ["1: error -32002"]
    expect send("a", [editor.initialize()])[0].contains(`"id":0,"result":{"capabilities":`)
    expect ask("a", [editor.initialize()]) == ["0: error -32600"]
    expect ask("a", [notification("initialized"), request(2, "dance")]) == ["2: error -32601"]
    expect ask("a", [request(3, "shutdown"), request(4, "dance")]) == ["3: null", "4: error -32600"]
    expect ask("a", [notification("exit")]) == ["closed"]
  })
}

test "a message may arrive in pieces, and its id may be a string" with scenarios {
  with_server(() => {
    start("a")
    bytes = editor.frames([`{"jsonrpc":"2.0","id":"é","method":"shutdown"}`]).into_bytes()
    for piece in bytes[..bytes.size - 1].chunks(9) {
      expect write_bytes("a", piece, 1s).bytes().is_empty()
    }

    reply = editor.unframe(write_bytes("a", "}", 1s).bytes())
    expect reply == [`{"jsonrpc":"2.0","id":"é","result":null}`]
  })
}

test "a message that can't be read ends the session, with a reason" with scenarios {
  with_server(() => {
    expect ask("a", ["\{"]) == [
      "null: error -32700",
      "shown: A message isn't JSON: must be JSON, but ends too soon",
      "closed",
    ]
    expect ask("b", ["[]"])
      == ["null: error -32600", "shown: A message isn't JSON-RPC 2.0.", "closed"]
    expect exchange("c", "hello\r\n\r\n")
      == ["shown: A message doesn't begin with a Content-Length header.", "closed"]
    expect exchange("d", "Content-Length: 99999999\r\n\r\n")
      == ["shown: A message is over 32 MiB.", "closed"]
  })
}

test "a shutdown doesn't wait for an idle editor" with scenarios {
  with_server(() => {
    start("a")
    since = checkpoint()
    send_sigterm()
    expect since.exit_codes() == [0]
    expect checkpoint().at - since.at < 1000
    expect ask("a", []) == ["shown: The settings server is stopping.", "closed"]
  })
}

test "an editor may be silent for hours, but a stranger may not" with scenarios {
  with_server(() => {
    start("a")
    expect ask("b", [notification("hello")]) == []
    wait(3h, jumps: 5)
    expect ask("a", [open("f", "")]) == ["f v1: []"]
    expect ask("b", []) == ["closed"]
  })
}

test "unopened files take part in every answer" with scenarios {
  with_folder(() => {
    expect start_in("a") == []
    expect ask("a", [definition(1, prod_uri, (0, 8))]) == ["1: {base_uri} 0:1-5"]
    expect ask("a", [open(prod_uri, prod_text)]) == ["{prod_uri} v1: []"]
    expect rename_port("a")
      == ["{base_uri} null 1:0-4", "{prod_uri} 1 1:0-4", "{prod_uri} 1 2:8-12"]
  })
}

test "messages that are sent along with initialize wait for the folder" with scenarios {
  with_folder(() => {
    replies = ask("a", [
      editor.initialize_in(json.quote(w)),
      definition(1, prod_uri, (0, 8)),
      notification("exit"),
    ])
    expect replies[1..] == ["1: {base_uri} 0:1-5", "closed"]
  })
}

test "hidden files, other kinds of file and links aren't read" with scenarios {
  with_folder(() => {
    for name in [".git/old.conf", "base.txt"] { write(name, base_text) }
    scenarios.write_file("/out/base.conf", base_text)
    link("/out/base.conf", "/d/w/link.conf")
    expect start_in("a") == []
    expect rename_port("a") == three_edits()
  })
}

test "a rootUri that isn't allowed gets one message, whatever the cause" with scenarios {
  with_folder(() => {
    scenarios.write_file("/d2/base.conf", base_text)
    link("/d2", "/d/out")
    uris: List<Text> = [
      "{w}/../..",
      "{w}/%2E%2E/%2E%2E",
      "{w}/none",
      "file:///d/out",
      "file:///d2",
      base_uri,
      "",
    ]
    for root_uri in uris.map(uri => json.quote(uri)) + ["7", "[]"] {
      expect send("a", [editor.initialize_in(root_uri)]) == [
        `{"jsonrpc":"2.0","id":0,"error":{"code":-32602,`
          + `"message":"rootUri isn't a folder that this server may read."}}`,
      ]
    }

    expect ask("a", [definition(1, prod_uri, (0, 8))]) == ["1: error -32002"]
    expect start_in("a", "{w}/") == []
    expect rename_port("a") == three_edits()
  })
}

test "there's no folder without both --root and rootUri" with scenarios {
  if each(false, true) {
    with_server(() => {
      expect start_in("a", "file:///..") == []
      expect ask("a", [definition(1, base_uri, (0, 1))]) == ["1: error -32602"]
    })
  } else {
    with_folder(() => {
      start("a")
      expect ask("b", [editor.initialize_in("null")]).size == 1
      for connection in ["a", "b"] {
        expect ask(connection, [definition(1, base_uri, (0, 1))]) == ["1: error -32602"]
      }
    })
  }
}

test "--root has to be a folder" with scenarios {
  scenarios.run(main, autostart: false, files: [("/file", "")], () => {
    for root in ["/file", "/none"] {
      expect scenarios.run_command("--listen 127.0.0.1:8090 --root {root}").exit_code == 2
    }
  })
}

test "a folder that's over a limit is refused, and may be tried again" with scenarios {
  set_time_limit(120s)
  with_folder(() => {
    write("long.conf", each("\n".repeat(250_000), "#".repeat(8 << 20)))
    expect ask("a", [editor.initialize_in(json.quote(w))]) == ["0: error -32803"]
    write("long.conf", "")
    expect start_in("a") == []
  })
}

test "an open file replaces the one on disk for its connection alone, until it's closed"
    with scenarios {
  with_folder(() => {
    expect start_in("a") == []
    expect ask("a", [open(base_uri, "[root]\nport = 80\n")])
      == ["{base_uri} v1: []", "{prod_uri} v0: [0:8-12 missing_section]"]
    expect start_in("b") == []
    expect ask("a", [editor.close(base_uri)]) == ["{prod_uri} v0: []"]
  })
}

test "a closed file goes back to what's on disk by then, if anything" with scenarios {
  with_folder(() => {
    expect start_in("a") == []
    _ = ask("a", [open(base_uri, base_text), open(prod_uri, prod_text)])
    write("base.conf", "\n{base_text}?")
    expect ask("a", [editor.close(base_uri), definition(1, prod_uri, (0, 8))])
      == ["{base_uri} v0: [3:0-1 syntax]", "1: {base_uri} 1:1-5"]
    scenarios.remove_file("/d/w/env/prod eu.conf")
    expect ask("a", [editor.close(prod_uri), definition(1, prod_uri, (0, 8))])
      == ["{prod_uri} v0: []", "1: error -32602"]

    // No analysis comes between these two.
    write("base.conf", base_text)
    expect ask("a", [open(base_uri, ""), editor.close(base_uri)]) == ["{base_uri} v0: []"]
    expect ask("a", [editor.close(base_uri), definition(1, base_uri, (0, 1))])
      == ["1: {base_uri} 0:1-5"]
  })
}

test "any other file counts only while it's open, and closing it reads nothing" with scenarios {
  with_folder(() => {
    for path in ["/out/a.conf", "/d/a.conf", "/d/w/.a.conf", "/d/w/a.txt"] {
      scenarios.write_file(path, "?")
    }

    link("/out", "/d/w/out")
    expect start_in("a") == []
    for path in [
      "../a.conf", "%2e%2e%2f..%2fout/a.conf", "out/a.conf", ".a.conf", "a.txt", "/base.conf",
    ] {
      uri = "{w}/{path}"
      expect ask("a", [open(uri, "[x : base]\nport = 1")]) == ["{uri} v1: []"]
      expect rename_port("a").has("{uri} 1 1:0-4")
      expect ask("a", [editor.close(uri)]) == ["{uri} v0: []"]
      expect rename_port("a") == three_edits()
    }
  })
}

test "a file is spelled as it was opened, until it's closed" with scenarios {
  with_folder(() => {
    expect start_in("a") == []
    expect ask("a", [open("{w}/base%2econf", base_text)]) == ["{w}/base%2econf v1: []"]
    expect ask("a", [definition(1, prod_uri, (0, 8))]) == ["1: {w}/base%2econf 0:1-5"]
    expect ask("a", [editor.close(base_uri)]) == []
    expect ask("a", [definition(1, "{w}/env/prod eu.conf", (0, 8))]) == ["1: {base_uri} 0:1-5"]
  })
}

test "a file's spelling doesn't change its place in the order, and its mistakes follow it"
    with scenarios {
  with_folder(() => {
    write("z.conf", "[base]")
    mistake = "[0:1-5 duplicate_section]"
    expect start_in("a") == ["{w}/z.conf v0: {mistake}"]
    expect ask("a", [open("{w}/%7A.conf", "[base]")])
      == ["{w}/z.conf v0: []", "{w}/%7A.conf v1: {mistake}"]
    expect rename_port("a") == told_to_fix("{w}/%7A.conf:1")
    expect ask("a", [editor.close("{w}/z.conf")])
      == ["{w}/%7A.conf v0: []", "{w}/z.conf v0: {mistake}"]
  })
}

test "files come and go when the editor says that something has changed" with scenarios {
  with_folder(() => {
    expect start_in("a") == []
    for _ in 0..2 {
      write("web.conf", "[web]\nu = $\{base.port}$\{x}\n")
      expect ask("a", [files_changed()]) == ["{w}/web.conf v0: [1:18-19 missing_setting]"]
      expect rename_port("a") == three_edits() + ["{w}/web.conf null 1:11-15"]
      scenarios.remove_file("/d/w/web.conf")
      expect ask("a", [files_changed()]) == ["{w}/web.conf v0: []"]
    }
  })
}

test "a reading overtakes questions only if an unopened file has changed" with scenarios {
  with_folder(() => {
    expect start_in("a") == []
    _ = ask("a", [open(base_uri, base_text)])
    messages = [
      references(1, base_uri, (1, 0)),
      files_changed(),
      references(2, base_uri, (1, 0)),
      files_changed(),
    ]
    write("base.conf", "")
    write("env/prod eu.conf", prod_text)
    expect ask("a", messages).sorted() == ["1: [{prod_uri} 2:8-12]", "2: [{prod_uri} 2:8-12]"]
    write("env/prod eu.conf", "\n{prod_text}")
    expect ask("a", messages) == ["1: error -32801", "2: [{prod_uri} 3:8-12]"]

    // A close isn't skipped along with the second reading.
    expect ask("a", [files_changed(), editor.close(base_uri), files_changed()])
      == ["{prod_uri} v0: [1:8-12 missing_section]"]
  })
}

test "going over a limit after initialize ends the connection" with scenarios {
  set_time_limit(120s)
  text = each("\n".repeat(250_000), "#".repeat((8 << 20) + 1))
  message = each(files_changed(), editor.close(prod_uri))
  with_folder(() => {
    expect start_in("a") == []
    write("env/prod eu.conf", text)
    replies = ask("a", [message, rename(1, base_uri, (1, 0), "p")])
    expect replies[0].starts_with("shown: ") and replies[0].contains("8388608 bytes, 250000 lines")
    expect replies[1..] == ["closed"]
  })
}

test "a folder that can't be reached isn't taken to be empty" with scenarios {
  with_folder(() => {
    write("env/x.conf", "[base]")
    expect start_in("a", "{w}/env") == []
    set_mode("/d/w", 0)
    expect ask("a", [files_changed()]) == ["{w}/env v0: [0:0-0 unreadable]"]
    set_mode("/d/w", 0o700)
    expect ask("a", [files_changed()]) == ["{w}/env v0: []"]
  })
}

test "an editor that can watch is asked to once, and its reply changes nothing" with scenarios {
  outcome = each(`"result":null`, `"error":{"code":-32601,"message":"no"}`)
  with_folder(() => {
    expect start_in("a", can_watch: true) == []
    expect send("a", [notification("initialized"), notification("initialized")]) == [
      `{"jsonrpc":"2.0","id":"watch","method":"client/registerCapability","params":{"registrations":`
        + `[{"id":"settings-files","method":"workspace/didChangeWatchedFiles",`
        + `"registerOptions":{"watchers":[{"globPattern":"**/*.conf"}]}}]}}`,
    ]
    reply = `{"jsonrpc":"2.0","id":"watch",` + outcome + "}"
    expect ask("a", [references(1, base_uri, (1, 0)), reply]) == ["1: [{prod_uri} 2:8-12]"]
    write("web.conf", "?")
    expect ask("a", [files_changed()]) == ["{w}/web.conf v0: [0:0-1 syntax]"]
    expect ask("a", [reply.replace("watch", "other")]).last() == "closed"
  })
}

test "an editor isn't asked to watch unless it offers to, and has a folder" with scenarios {
  with_folder(() => {
    expect start_in("a") == []
    _ = ask("b", [editor.initialize_in("null", can_watch: true)])
    for connection in ["a", "b"] {
      expect send(connection, [notification("initialized"), files_changed()]) == []
    }
  })
}

const swapped_prod = "[prod : base]\nurl = $\{port}\nport = 443\n"

// Writes prod, and keeps its time of modification.
fn write_prod_unseen(text: Str) {
  path: Path = "/d/w/env/prod eu.conf"
  scenarios.main_host().edit_disk(fake => {
    with Fs, Disk, FileInfo, FileControl = edit fake {
      {
        before = io.stat(path) else panic("prod is missing")
        Fs.files["/d/w/env/prod eu.conf"] = copy text.bytes
        file_details.set_times(path, before.modified, before.modified)
        expect io.stat(path) == before
      } catch e {
        panic("{e}")
      }
    }
  })
}

test "a rename is out of date if a file has changed on disk, though nobody said so" with scenarios {
  with_folder(() => {
    expect start_in("a") == []
    write_prod_unseen(swapped_prod)
    expect ask("a", [rename(1, base_uri, (1, 0), each("p", "url"))]) == ["1: error -32801"]
    expect ask("a", [rename(1, base_uri, (1, 0), "url")]) == ["1: error -32803"]
    expect rename_port("a")
      == ["{base_uri} null 1:0-4", "{prod_uri} null 1:8-12", "{prod_uri} null 2:0-4"]
  })
}

test "a rename takes in a file that has come or gone, and ignores the disk's copy of an open one"
    with scenarios {
  with_folder(() => {
    expect start_in("a") == []
    renames = List.filled_by(3, id => rename(id, base_uri, (1, 0), "p"))
    overtaken = List.filled_by(3, id => "{id}: error -32801")
    write("bad.conf", [0xff])
    expect ask("a", renames).sorted() == overtaken + ["{w}/bad.conf v0: [0:0-0 unreadable]"]
    _ = ask("a", [open("{w}/bad.conf", "")])
    write("bad.conf", "[other]")
    expect rename_port("a") == three_edits()
    scenarios.remove_file("/d/w/env/prod eu.conf")
    expect ask("a", renames).sorted() == overtaken
    expect rename_port("a") == ["{base_uri} null 1:0-4"]
  })
}

test "a rename isn't refused for a mistake that has been mended on disk" with scenarios {
  with_folder(() => {
    expect start_with_x("a", "[x\n") == ["{w}/x.conf v0: [0:2-2 syntax]"]
    expect rename_port("a") == told_to_fix("{w}/x.conf:1")
    write("x.conf", "[x]\nu = $\{base.port}$\{env.port}\n")
    expect ask("a", [rename(1, base_uri, (1, 0), "no good")]) == ["1: error -32602"]
    expect ask("a", [rename(1, base_uri, (1, 0), "p")]).sorted()
      == ["1: error -32801", "{w}/x.conf v0: []"]
    expect rename_port("a") == ["{base_uri} null 1:0-4", "{w}/x.conf null 1:11-15"]
  })
}

test "a rename isn't refused for a name in a file that has gone" with scenarios {
  with_folder(() => {
    expect start_with_x("a", "[x : base]\np = 1\n") == []
    expect rename_port("a")
      == ["-32803 That name is already in use here, so the files would mean something else."]
    scenarios.remove_file("/d/w/x.conf")
    expect ask("a", [rename(1, base_uri, (1, 0), "p")]) == ["1: error -32801"]
    expect rename_port("a") == ["{base_uri} null 1:0-4"]
  })
}

test "renames carry on after the editor has written a section's new name to disk" with scenarios {
  with_folder(() => {
    expect start_in("a") == []
    write("env/prod eu.conf", prod_text.replace("base", "root"))
    expect ask("a", [open(base_uri, base_text.replace("base", "root"))])
      == ["{base_uri} v1: []", "{prod_uri} v0: [0:8-12 missing_section]"]
    expect ask("a", [rename(1, base_uri, (1, 0), "p")]) == ["1: error -32801", "{prod_uri} v0: []"]
    expect rename_port("a")
      == ["{base_uri} 1 1:0-4", "{prod_uri} null 1:0-4", "{prod_uri} null 2:8-12"]
  })
}

test "a rename looks for an unknown file or name on disk, and no other question does"
    with scenarios {
  (name, refused) = each(("new.conf", "error -32602"), ("x.conf", "error -32803"))
  uri = "{w}/{name}"
  with_folder(() => {
    expect start_with_x("a", "") == []
    expect ask("a", [rename(1, uri, (0, 1), "p")]) == ["1: {refused}"]
    write(name, "[x]")
    unseen = if name == "x.conf" { "null" } else { refused }
    questions = [
      definition(1, uri, (0, 1)),
      references(2, uri, (0, 1)),
      editor.prepare_rename(3, uri, (0, 1)),
      rename(4, uri, (0, 1), "no good"),
    ]
    expect ask("a", questions).sorted()
      == ["1: {unseen}", "2: {unseen}", "3: {unseen}", "4: {refused}"]
    expect ask("a", [rename(1, uri, (0, 1), "p")]) == ["1: error -32801"]
    expect ask("a", [rename(1, uri, (0, 1), "p")])[0].count("newText") == 1
  })
}

test "a rename that finds the folder over a limit ends the connection" with scenarios {
  with_folder(() => {
    expect start_in("a") == []
    write("long.conf", "\n".repeat(250_000))
    expect ask("a", [rename(1, base_uri, (1, 0), each("p", "url"))]) == [
      "shown: The folder and the open files have over 10000 files, 8388608 bytes, 250000 lines or 500000 names.",
      "1: error -32801",
      "closed",
    ]
  })
}

test "opening an unreadable subfolder as a file doesn't let a rename miss what's in it"
    with scenarios {
  with_folder(() => {
    set_mode("/d/w/env", 0)
    _ = start_in("a")
    _ = ask("a", [open("{w}/env", "")])
    expect ask("a", [rename(1, base_uri, (1, 0), "p")]) == ["1: error -32801"]
  })
}

test "a rename that waits for the disk holds up nothing, and can be canceled or overtaken"
    with scenarios {
  with_folder(() => {
    expect start_in("a") == []
    scenarios.set_disk_fault(:stalled("/d/w/env"))
    expect ask("a", [
      rename(1, base_uri, (1, 0), "p"),
      rename(2, base_uri, (1, 0), each("p", "url")),
    ]) == []
    expect ask("a", [definition(3, prod_uri, (0, 8)), references(4, base_uri, (1, 0))])
      == ["3: {base_uri} 0:1-5", "4: [{prod_uri} 2:8-12]"]
    expect ask("a", [editor.cancel(1)]) == ["1: error -32800"]
    expect ask("a", [open("other", "")]) == ["2: error -32801", "other v1: []"]
    scenarios.set_disk_fault(:ok)
    expect rename_port("a") == three_edits()
  })
}

// Two editors rename while prod's text is moved down a line at a time, so that an answer shows
// which text it's for. `answer_for` is given the number of lines above that text.
fn rename_while_prod_moves(text: Str, mistakes: [Text], answer_for: fn(Int) -> List<Text>) {
  rounds = 4
  write("env/prod eu.conf", text)
  for n in 1..3 { expect start_in("editor-{n}") == mistakes }
  simulate(only: [], () => tasks.each_index(3, n => {
    for round in 1..=rounds {
      if n == 0 {
        _ = tasks.sleep(100ms * Sim.below(3))
        write("env/prod eu.conf", "\n".repeat(round) + text)
        continue
      }

      earliest = lines_above_prod()
      answer = rename_among_mistakes("editor-{n}", not mistakes.is_empty())
      if answer == ["-32801 Out of date: the files have changed."] { continue }
      possible = List.filled_by(lines_above_prod() + 1, lines => answer_for(lines))
      expect possible[earliest..].has(answer)
    }
  }))

  for n in 1..3 {
    _ = rename_among_mistakes("editor-{n}", not mistakes.is_empty())
    expect rename_port("editor-{n}") == answer_for(rounds)
  }
}

// A mistake that has moved is reported again, after the reply.
fn rename_among_mistakes(connection: Str, has_mistakes: Bool) -> List<Text> {
  replies = send(connection, [rename(1, base_uri, (1, 0), "p")])
  expect replies.size == 1 or has_mistakes
  editor.rename_summary(replies[0], "p")
}

test "editors that rename while the disk changes get edits for a text that's no older than the request"
    with scenarios {
  set_time_limit(120s)
  with_folder(() => rename_while_prod_moves(prod_text, [], lines => [
    "{base_uri} null 1:0-4",
    "{prod_uri} null {lines + 1}:0-4",
    "{prod_uri} null {lines + 2}:8-12",
  ]))
}

test "editors that rename while the disk changes are told of a mistake that's no older than the request"
    with scenarios {
  set_time_limit(120s)
  mistakes: List<Text> = ["{prod_uri} v0: [0:5-5 syntax]"]
  with_folder(() => {
    rename_while_prod_moves("[prod", mistakes, lines => told_to_fix("{prod_uri}:{lines + 1}"))
  })
}

fn lines_above_prod() -> Int {
  scenarios.read_file("/d/w/env/prod eu.conf")?.find('[') else panic("prod is missing")
}

test "a folder that --root no longer leads to is unreadable, until it does again" with scenarios {
  with_stopped_server(() => {
    write("base.conf", base_text)
    write("env/prod eu.conf", prod_text)
    scenarios.write_file("/other/notes.txt", "")
    link("/d/w", "/current")
    scenarios.start(["--listen", "127.0.0.1:8090", "--root", "/current"])
    expect start_in("a") == []
    expect ask("a", [open(base_uri, base_text)]) == ["{base_uri} v1: []"]

    move("/current", "/previous")
    link("/other", "/current")
    expect ask("a", [rename(1, base_uri, (1, 0), "p")])
      == ["1: error -32801", "{w} v0: [0:0-0 unreadable]"]
    expect rename_port("a") == told_to_fix("{w}:1")
    expect ask("b", [editor.initialize_in(json.quote(w))]) == ["0: error -32602"]

    move("/previous", "/current")
    expect ask("a", [files_changed()]) == ["{w} v0: []"]
    expect rename_port("a") == ["{base_uri} 1 1:0-4"] + three_edits()[1..]
  })
}

test "a rename doesn't miss a new file that's moved while the disk is checked" with scenarios {
  with_folder(() => {
    for name in ["a/notes.txt", "m/s.conf"] { write(name, "") }
    _ = start_with_x("a", each("", "[x : prod]\n"))
    write("z/prod.conf", prod_text)
    scenarios.set_disk_fault(:stalled("/d/w/m/s.conf"))
    expect ask("a", [rename(1, base_uri, (1, 0), "p")]) == []
    move("/d/w/z/prod.conf", "/d/w/a/prod.conf")
    scenarios.set_disk_fault(:ok)
    expect ask("a", [])[0] == "1: error -32801"
    expect rename_port("a")
      == ["{w}/a/prod.conf null 1:0-4", "{w}/a/prod.conf null 2:8-12", "{base_uri} null 1:0-4"]
  })
}

// Prod's file moves between places that a walk comes to before, between and after the stops.
test "no one move of a file or a subfolder misleads a rename, whenever it's made" with scenarios {
  set_time_limit(120s)
  stops = ["/d/w/c.conf", "/d/w/x.conf"]
  (from, to) = (each("a", "m", "y"), each("b", "n", "z"))
  (moved, rest) = each(("prod.conf", ""), ("sub", "/prod.conf"))
  is_known = each(false, true)
  last_stop = each(0..4)
  with_folder(() => {
    write("c.conf", "")
    for name in ["a", "b", "m", "n", "y", "z"] { write("{name}/notes.txt", "") }
    (before, after) = ("{from}/{moved}{rest}", "{to}/{moved}{rest}")
    if is_known { write(before, prod_text) }
    _ = start_with_x("a", "")
    write(before, prod_text)

    var replies = List<Text>()
    for stop in 0..=last_stop {
      scenarios.set_disk_fault(:stalled(stops[stop % 2]), optional: true)
      replies.append(send("a", if stop == 0 { [rename(1, base_uri, (1, 0), "p")] } else { [] }))
    }

    move("/d/w/{from}/{moved}", "/d/w/{to}/{moved}")
    scenarios.set_disk_fault(:ok)
    replies.append(send("a", []))
    [reply] = replies.filter(text => text.contains(`"id":1`)) else panic("not one reply")
    if editor.summary(reply) != "1: error -32801" {
      expect reply.count("newText") == 3
      expect reply.count("{w}/{before}") + reply.count("{w}/{after}") == 1
    }

    // Once the disk is still, it takes at most one more try.
    _ = ask("a", [rename(1, base_uri, (1, 0), "p")])
    expect rename_port("a").sorted()
      == ["{base_uri} null 1:0-4", "{w}/{after} null 1:0-4", "{w}/{after} null 2:8-12"].sorted()
  })
}

type Chore = report | open | close | ask
type Chores = List<Chore> where it.size <= 4

// Sends messages, and lets the server go round the folder until it has replied to the id 0. Returns
// how many rounds that took, and what it sent.
fn count_readings(messages: [Text]) -> (Int, List<Text>) {
  var readings = 0, replies = List<Text>()
  scenarios.set_disk_fault(:stalled("/d/w/first.conf"))
  replies.append(ask("a", messages))
  while not replies.any(reply => reply.starts_with("0: ")) {
    for name in ["last.conf", "first.conf"] {
      scenarios.set_disk_fault(:stalled("/d/w/{name}"), optional: true)
      replies.append(ask("a", []))
    }

    readings += 1
  }

  scenarios.set_disk_fault(:ok)
  (readings, replies)
}

test "one reading does for all the reports that have arrived, whatever comes between them" (
  chores: Chores,
) with scenarios {
  set_time_limit(120s)
  between = chores.map(chore => match chore {
    :report => files_changed()
    :open => open(base_uri, base_text)
    :close => editor.close(base_uri)
    :ask => definition(1, prod_uri, (0, 8))
  })

  burst = ([files_changed()] + between).repeat(300 / (between.size + 1))
  with_folder(() => {
    for name in ["first.conf", "last.conf"] { write(name, "") }
    expect start_in("a") == []

    // The second burst needs a reading of its own.
    for line in 1..=2 {
      write("env/prod eu.conf", "\n".repeat(line) + prod_text)
      (readings, replies) = count_readings(burst + [references(0, base_uri, (1, 0))])
      expect readings == 1
      expect replies.has("0: [{prod_uri} {line + 2}:8-12]")
    }
  })
}

test "messages that are behind a report are answered, wherever a turn ends, however slow the disk"
    with scenarios {
  earlier = List.filled(each(0, 254, 255, 256), notification("hello"))
  with_folder(() => {
    expect start_in("a") == []
    scenarios.set_disk_fault(:stalled("/d/w/env"))
    expect ask("a", earlier + [files_changed(), definition(1, prod_uri, (0, 8))]) == []
    wait(5m, jumps: 5)
    scenarios.set_disk_fault(:ok)
    expect ask("a", []) == ["1: {base_uri} 0:1-5"]
    wait(5m, jumps: 5)
    expect rename_port("a") == three_edits()
  })
}
