// A rename is checked against the disk, whether it would go ahead or be refused.
import file_details
import io
import sim
import tasks
import unix { FileControl, FileInfo }
import server/scenarios
import /test/editor { definition, open, references, rename }
import ./client { ask, send, told_to_fix }
import ./sample_folder {
  base_text, base_uri, move, prod_text, prod_uri, rename_port, set_mode, start_in, start_with_x,
  three_edits, w, with_folder, write,
}

const swapped_prod = "[prod : base]\nurl = $\{port}\nport = 443\n"

// Writes prod, and keeps its time of modification.
fn write_prod_unseen(text: Str) {
  path: Path = "/d/w/env/prod eu.conf"
  scenarios.main_host().edit_disk(fake => {
    with Fs, Disk, FileInfo, FileControl = edit fake {
      {
        before = io.stat(path) else panic("prod is missing")
        Fs.files["/d/w/env/prod eu.conf"] = copy text.bytes
        file_details.set_times(path, before.modified, before.modified)
        expect io.stat(path) == before
      } catch e {
        panic("{e}")
      }
    }
  })
}

test "a rename is out of date if a file has changed on disk, though nobody said so" with scenarios {
  with_folder(() => {
    expect start_in("a") == []
    write_prod_unseen(swapped_prod)
    expect ask("a", [rename(1, base_uri, (1, 0), each("p", "url"))]) == ["1: error -32801"]
    expect ask("a", [rename(1, base_uri, (1, 0), "url")]) == ["1: error -32803"]
    expect rename_port("a")
      == ["{base_uri} null 1:0-4", "{prod_uri} null 1:8-12", "{prod_uri} null 2:0-4"]
  })
}

test "a rename takes in a file that has come or gone, and ignores the disk's copy of an open one"
    with scenarios {
  with_folder(() => {
    expect start_in("a") == []
    renames = List.filled_by(3, id => rename(id, base_uri, (1, 0), "p"))
    overtaken = List.filled_by(3, id => "{id}: error -32801")
    write("bad.conf", [0xff])
    expect ask("a", renames).sorted() == overtaken + ["{w}/bad.conf v0: [0:0-0 unreadable]"]
    _ = ask("a", [open("{w}/bad.conf", "")])
    write("bad.conf", "[other]")
    expect rename_port("a") == three_edits()
    scenarios.remove_file("/d/w/env/prod eu.conf")
    expect ask("a", renames).sorted() == overtaken
    expect rename_port("a") == ["{base_uri} null 1:0-4"]
  })
}

test "a rename isn't refused for a mistake that has been mended on disk" with scenarios {
  with_folder(() => {
    expect start_with_x("a", "[x\n") == ["{w}/x.conf v0: [0:2-2 syntax]"]
    expect rename_port("a") == told_to_fix("{w}/x.conf:1")
    write("x.conf", "[x]\nu = $\{base.port}$\{env.port}\n")
    expect ask("a", [rename(1, base_uri, (1, 0), "no good")]) == ["1: error -32602"]
    expect ask("a", [rename(1, base_uri, (1, 0), "p")]).sorted()
      == ["1: error -32801", "{w}/x.conf v0: []"]
    expect rename_port("a") == ["{base_uri} null 1:0-4", "{w}/x.conf null 1:11-15"]
  })
}

test "a rename isn't refused for a name in a file that has gone" with scenarios {
  with_folder(() => {
    expect start_with_x("a", "[x : base]\np = 1\n") == []
    expect rename_port("a")
      == ["-32803 That name is already in use here, so the files would mean something else."]
    scenarios.remove_file("/d/w/x.conf")
    expect ask("a", [rename(1, base_uri, (1, 0), "p")]) == ["1: error -32801"]
    expect rename_port("a") == ["{base_uri} null 1:0-4"]
  })
}

test "renames carry on after the editor has written a section's new name to disk" with scenarios {
  with_folder(() => {
    expect start_in("a") == []
    write("env/prod eu.conf", prod_text.replace("base", "root"))
    expect ask("a", [open(base_uri, base_text.replace("base", "root"))])
      == ["{base_uri} v1: []", "{prod_uri} v0: [0:8-12 missing_section]"]
    expect ask("a", [rename(1, base_uri, (1, 0), "p")]) == ["1: error -32801", "{prod_uri} v0: []"]
    expect rename_port("a")
      == ["{base_uri} 1 1:0-4", "{prod_uri} null 1:0-4", "{prod_uri} null 2:8-12"]
  })
}

test "a rename looks for an unknown file or name on disk, and no other question does"
    with scenarios {
  (name, refused) = each(("new.conf", "error -32602"), ("x.conf", "error -32803"))
  uri = "{w}/{name}"
  with_folder(() => {
    expect start_with_x("a", "") == []
    expect ask("a", [rename(1, uri, (0, 1), "p")]) == ["1: {refused}"]
    write(name, "[x]")
    unseen = if name == "x.conf" { "null" } else { refused }
    questions = [
      definition(1, uri, (0, 1)),
      references(2, uri, (0, 1)),
      editor.prepare_rename(3, uri, (0, 1)),
      rename(4, uri, (0, 1), "no good"),
    ]
    expect ask("a", questions).sorted()
      == ["1: {unseen}", "2: {unseen}", "3: {unseen}", "4: {refused}"]
    expect ask("a", [rename(1, uri, (0, 1), "p")]) == ["1: error -32801"]
    expect ask("a", [rename(1, uri, (0, 1), "p")])[0].count("newText") == 1
  })
}

test "a rename that finds the folder over a limit ends the connection" with scenarios {
  with_folder(() => {
    expect start_in("a") == []
    write("long.conf", "\n".repeat(250_000))
    expect ask("a", [rename(1, base_uri, (1, 0), each("p", "url"))]) == [
      "shown: The folder and the open files have over 10000 files, 8388608 bytes, 250000 lines or 500000 names.",
      "1: error -32801",
      "closed",
    ]
  })
}

test "opening an unreadable subfolder as a file doesn't let a rename miss what's in it"
    with scenarios {
  with_folder(() => {
    set_mode("/d/w/env", 0)
    _ = start_in("a")
    _ = ask("a", [open("{w}/env", "")])
    expect ask("a", [rename(1, base_uri, (1, 0), "p")]) == ["1: error -32801"]
  })
}

test "a rename that waits for the disk holds up nothing, and can be canceled or overtaken"
    with scenarios {
  with_folder(() => {
    expect start_in("a") == []
    scenarios.set_disk_fault(:stalled("/d/w/env"))
    expect ask("a", [
      rename(1, base_uri, (1, 0), "p"),
      rename(2, base_uri, (1, 0), each("p", "url")),
    ]) == []
    expect ask("a", [definition(3, prod_uri, (0, 8)), references(4, base_uri, (1, 0))])
      == ["3: {base_uri} 0:1-5", "4: [{prod_uri} 2:8-12]"]
    expect ask("a", [editor.cancel(1)]) == ["1: error -32800"]
    expect ask("a", [open("other", "")]) == ["2: error -32801", "other v1: []"]
    scenarios.set_disk_fault(:ok)
    expect rename_port("a") == three_edits()
  })
}

// Two editors rename while prod's text is moved down a line at a time, so that an answer shows
// which text it's for. `answer_for` is given the number of lines above that text.
fn rename_while_prod_moves(text: Str, mistakes: [Text], answer_for: fn(Int) -> List<Text>) {
  rounds = 4
  write("env/prod eu.conf", text)
  for n in 1..3 { expect start_in("editor-{n}") == mistakes }
  simulate(only: [], () => tasks.each_index(3, n => {
    for round in 1..=rounds {
      if n == 0 {
        _ = tasks.sleep(100ms * Sim.below(3))
        write("env/prod eu.conf", "\n".repeat(round) + text)
        continue
      }

      earliest = lines_above_prod()
      answer = rename_among_mistakes("editor-{n}", not mistakes.is_empty())
      if answer == ["-32801 Out of date: the files have changed."] { continue }
      possible = List.filled_by(lines_above_prod() + 1, lines => answer_for(lines))
      expect possible[earliest..].has(answer)
    }
  }))

  for n in 1..3 {
    _ = rename_among_mistakes("editor-{n}", not mistakes.is_empty())
    expect rename_port("editor-{n}") == answer_for(rounds)
  }
}

// A mistake that has moved is reported again, after the reply.
fn rename_among_mistakes(connection: Str, has_mistakes: Bool) -> List<Text> {
  replies = send(connection, [rename(1, base_uri, (1, 0), "p")])
  expect replies.size == 1 or has_mistakes
  editor.rename_summary(replies[0], "p")
}

fn lines_above_prod() -> Int {
  scenarios.read_file("/d/w/env/prod eu.conf")?.find('[') else panic("prod is missing")
}

test "editors that rename while the disk changes get edits for a text that's no older than the request"
    with scenarios {
  set_time_limit(120s)
  with_folder(() => rename_while_prod_moves(prod_text, [], lines => [
    "{base_uri} null 1:0-4",
    "{prod_uri} null {lines + 1}:0-4",
    "{prod_uri} null {lines + 2}:8-12",
  ]))
}

test "editors that rename while the disk changes are told of a mistake that's no older than the request"
    with scenarios {
  set_time_limit(120s)
  mistakes: List<Text> = ["{prod_uri} v0: [0:5-5 syntax]"]
  with_folder(() => {
    rename_while_prod_moves("[prod", mistakes, lines => told_to_fix("{prod_uri}:{lines + 1}"))
  })
}

test "a rename doesn't miss a new file that's moved while the disk is checked" with scenarios {
  with_folder(() => {
    for name in ["a/notes.txt", "m/s.conf"] { write(name, "") }
    _ = start_with_x("a", each("", "[x : prod]\n"))
    write("z/prod.conf", prod_text)
    scenarios.set_disk_fault(:stalled("/d/w/m/s.conf"))
    expect ask("a", [rename(1, base_uri, (1, 0), "p")]) == []
    move("/d/w/z/prod.conf", "/d/w/a/prod.conf")
    scenarios.set_disk_fault(:ok)
    expect ask("a", [])[0] == "1: error -32801"
    expect rename_port("a")
      == ["{w}/a/prod.conf null 1:0-4", "{w}/a/prod.conf null 2:8-12", "{base_uri} null 1:0-4"]
  })
}

// Prod's file moves between places that a walk comes to before, between and after the stops.
test "no one move of a file or a subfolder misleads a rename, whenever it's made" with scenarios {
  set_time_limit(120s)
  stops = ["/d/w/c.conf", "/d/w/x.conf"]
  (from, to) = (each("a", "m", "y"), each("b", "n", "z"))
  (moved, rest) = each(("prod.conf", ""), ("sub", "/prod.conf"))
  is_known = each(false, true)
  last_stop = each(0..4)
  with_folder(() => {
    write("c.conf", "")
    for name in ["a", "b", "m", "n", "y", "z"] { write("{name}/notes.txt", "") }
    (before, after) = ("{from}/{moved}{rest}", "{to}/{moved}{rest}")
    if is_known { write(before, prod_text) }
    _ = start_with_x("a", "")
    write(before, prod_text)

    var replies = List<Text>()
    for stop in 0..=last_stop {
      scenarios.set_disk_fault(:stalled(stops[stop % 2]), optional: true)
      replies.append(send("a", if stop == 0 { [rename(1, base_uri, (1, 0), "p")] } else { [] }))
    }

    move("/d/w/{from}/{moved}", "/d/w/{to}/{moved}")
    scenarios.set_disk_fault(:ok)
    replies.append(send("a", []))
    [reply] = replies.filter(text => text.contains(`"id":1`)) else panic("not one reply")
    if editor.summary(reply) != "1: error -32801" {
      expect reply.count("newText") == 3
      expect reply.count("{w}/{before}") + reply.count("{w}/{after}") == 1
    }

    // Once the disk is still, it takes at most one more try.
    _ = ask("a", [rename(1, base_uri, (1, 0), "p")])
    expect rename_port("a").sorted()
      == ["{base_uri} null 1:0-4", "{w}/{after} null 1:0-4", "{w}/{after} null 2:8-12"].sorted()
  })
}
