// Which folder an editor gets, which files are in it, and how open files take their place.
import json
import server/scenarios
import /test/editor { definition, files_changed, notification, open, rename }
import ../main { with_root, with_server, with_stopped_server }
import ./client { a_conf, ask, rename_at, send, start, told_to_fix }
import ./sample_folder {
  base_text, base_uri, link, move, prod_text, prod_uri, rename_port, set_mode, start_in,
  three_edits, w, with_flat_folder, with_folder, write,
}

test "there's no folder without both --root and rootUri" with scenarios {
  if each(false, true) {
    with_server(() => {
      expect start_in("a", "file:///..") == []
      expect ask("a", [definition(1, base_uri, (0, 1))]) == ["1: error -32602"]
    })
  } else {
    with_folder(() => {
      start("a")
      expect ask("b", [editor.initialize_in("null")]).size == 1
      for connection in ["a", "b"] {
        expect ask(connection, [definition(1, base_uri, (0, 1))]) == ["1: error -32602"]
      }
    })
  }
}

test "a rootUri that isn't allowed gets one message, whatever the cause" with scenarios {
  with_folder(() => {
    scenarios.write_file("/d2/base.conf", base_text)
    link("/d2", "/d/out")
    uris: List<Text> = [
      "{w}/../..",
      "{w}/%2E%2E/%2E%2E",
      "{w}/none",
      "file:///d/out",
      "file:///d2",
      base_uri,
      "",
    ]
    for root_uri in uris.map(uri => json.quote(uri)) + ["7", "[]"] {
      expect send("a", [editor.initialize_in(root_uri)]) == [
        `{"jsonrpc":"2.0","id":0,"error":{"code":-32602,`
          + `"message":"rootUri isn't a folder that this server may read."}}`,
      ]
    }

    expect ask("a", [definition(1, prod_uri, (0, 8))]) == ["1: error -32002"]
    expect start_in("a", "{w}/") == []
    expect rename_port("a") == three_edits()
  })
}

test "messages that are sent along with initialize wait for the folder" with scenarios {
  with_folder(() => {
    replies = ask("a", [
      editor.initialize_in(json.quote(w)),
      definition(1, prod_uri, (0, 8)),
      notification("exit"),
    ])
    expect replies[1..] == ["1: {base_uri} 0:1-5", "closed"]
  })
}

test "unopened files take part in every answer" with scenarios {
  with_folder(() => {
    expect start_in("a") == []
    expect ask("a", [definition(1, prod_uri, (0, 8))]) == ["1: {base_uri} 0:1-5"]
    expect ask("a", [open(prod_uri, prod_text)]) == ["{prod_uri} v1: []"]
    expect rename_port("a")
      == ["{base_uri} null 1:0-4", "{prod_uri} 1 1:0-4", "{prod_uri} 1 2:8-12"]
  })
}

test "hidden files, other kinds of file and links aren't read" with scenarios {
  with_folder(() => {
    for name in [".git/old.conf", "base.txt"] { write(name, base_text) }
    scenarios.write_file("/out/base.conf", base_text)
    link("/out/base.conf", "/d/w/link.conf")
    expect start_in("a") == []
    expect rename_port("a") == three_edits()
  })
}

test "an open file replaces the one on disk for its connection alone, until it's closed"
    with scenarios {
  with_folder(() => {
    expect start_in("a") == []
    expect ask("a", [open(base_uri, "[root]\nport = 80\n")])
      == ["{base_uri} v1: []", "{prod_uri} v0: [0:8-12 missing_section]"]
    expect start_in("b") == []
    expect ask("a", [editor.close(base_uri)]) == ["{prod_uri} v0: []"]
  })
}

test "a closed file goes back to what's on disk by then, if anything" with scenarios {
  with_folder(() => {
    expect start_in("a") == []
    _ = ask("a", [open(base_uri, base_text), open(prod_uri, prod_text)])
    write("base.conf", "\n{base_text}?")
    expect ask("a", [editor.close(base_uri), definition(1, prod_uri, (0, 8))])
      == ["{base_uri} v0: [3:0-1 syntax]", "1: {base_uri} 1:1-5"]
    scenarios.remove_file("/d/w/env/prod eu.conf")
    expect ask("a", [editor.close(prod_uri), definition(1, prod_uri, (0, 8))])
      == ["{prod_uri} v0: []", "1: error -32602"]

    // No analysis comes between these two.
    write("base.conf", base_text)
    expect ask("a", [open(base_uri, ""), editor.close(base_uri)]) == ["{base_uri} v0: []"]
    expect ask("a", [editor.close(base_uri), definition(1, base_uri, (0, 1))])
      == ["1: {base_uri} 0:1-5"]
  })
}

test "any other file counts only while it's open, and closing it reads nothing" with scenarios {
  with_folder(() => {
    for path in ["/out/a.conf", "/d/a.conf", "/d/w/.a.conf", "/d/w/a.txt"] {
      scenarios.write_file(path, "?")
    }

    link("/out", "/d/w/out")
    expect start_in("a") == []
    for path in [
      "../a.conf", "%2e%2e%2f..%2fout/a.conf", "out/a.conf", ".a.conf", "a.txt", "/base.conf",
    ] {
      uri = "{w}/{path}"
      expect ask("a", [open(uri, "[x : base]\nport = 1")]) == ["{uri} v1: []"]
      expect rename_port("a").has("{uri} 1 1:0-4")
      expect ask("a", [editor.close(uri)]) == ["{uri} v0: []"]
      expect rename_port("a") == three_edits()
    }
  })
}

test "a file is spelled as it was opened, until it's closed" with scenarios {
  with_folder(() => {
    expect start_in("a") == []
    expect ask("a", [open("{w}/base%2econf", base_text)]) == ["{w}/base%2econf v1: []"]
    expect ask("a", [definition(1, prod_uri, (0, 8))]) == ["1: {w}/base%2econf 0:1-5"]
    expect ask("a", [editor.close(base_uri)]) == []
    expect ask("a", [definition(1, "{w}/env/prod eu.conf", (0, 8))]) == ["1: {base_uri} 0:1-5"]
  })
}

test "a file's spelling doesn't change its place in the order, and its mistakes follow it"
    with scenarios {
  with_folder(() => {
    write("z.conf", "[base]")
    mistake = "[0:1-5 duplicate_section]"
    expect start_in("a") == ["{w}/z.conf v0: {mistake}"]
    expect ask("a", [open("{w}/%7A.conf", "[base]")])
      == ["{w}/z.conf v0: []", "{w}/%7A.conf v1: {mistake}"]
    expect rename_port("a") == told_to_fix("{w}/%7A.conf:1")
    expect ask("a", [editor.close("{w}/z.conf")])
      == ["{w}/%7A.conf v0: []", "{w}/z.conf v0: {mistake}"]
  })
}

test "a folder that's over a limit is refused, and may be tried again" with scenarios {
  set_time_limit(120s)
  with_folder(() => {
    write("long.conf", each("\n".repeat(250_000), "#".repeat(8 << 20)))
    expect ask("a", [editor.initialize_in(json.quote(w))]) == ["0: error -32803"]
    write("long.conf", "")
    expect start_in("a") == []
  })
}

test "going over a limit after initialize ends the connection" with scenarios {
  set_time_limit(120s)
  text = each("\n".repeat(250_000), "#".repeat((8 << 20) + 1))
  message = each(files_changed(), editor.close(prod_uri))
  with_folder(() => {
    expect start_in("a") == []
    write("env/prod eu.conf", text)
    replies = ask("a", [message, rename(1, base_uri, (1, 0), "p")])
    expect replies[0].starts_with("shown: ") and replies[0].contains("8388608 bytes, 250000 lines")
    expect replies[1..] == ["closed"]
  })
}

test "a folder that's moved away has its mistakes cleared, and gets them again when it's back"
    with scenarios {
  mistake: List<Text> = ["{w}/x.conf v0: [0:2-2 syntax]"]
  with_flat_folder(() => {
    write("x.conf", "[x\n")
    expect start_in("a") == mistake
    move("/d/w", "/d/away")
    expect ask("a", [files_changed()]) == ["{w}/x.conf v0: []"]
    move("/d/away", "/d/w")
    expect ask("a", [files_changed()]) == mistake
  })
}

test "a folder that can't be entered is unreadable, and one below it is refused" with scenarios {
  with_root([("/d/w/sub/base.conf", base_text)], () => {
    set_mode("/d/w", 0)
    expect start_in("a") == ["{w} v0: [0:0-0 unreadable]"]
    expect ask("a", [open(a_conf, base_text)]) == ["{a_conf} v1: []"]
    expect rename_at("a", a_conf, (1, 0)) == told_to_fix("{w}:1")
    expect ask("b", [editor.initialize_in(json.quote("{w}/sub"))]) == ["0: error -32602"]
  })
}

test "a folder that can't be reached isn't taken to be empty" with scenarios {
  with_folder(() => {
    write("env/x.conf", "[base]")
    expect start_in("a", "{w}/env") == []
    set_mode("/d/w", 0)
    expect ask("a", [files_changed()]) == ["{w}/env v0: [0:0-0 unreadable]"]
    set_mode("/d/w", 0o700)
    expect ask("a", [files_changed()]) == ["{w}/env v0: []"]
  })
}

test "a folder that --root no longer leads to is unreadable, until it does again" with scenarios {
  with_stopped_server(() => {
    write("base.conf", base_text)
    write("env/prod eu.conf", prod_text)
    scenarios.write_file("/other/notes.txt", "")
    link("/d/w", "/current")
    scenarios.start(["--listen", "127.0.0.1:8090", "--root", "/current"])
    expect start_in("a") == []
    expect ask("a", [open(base_uri, base_text)]) == ["{base_uri} v1: []"]

    move("/current", "/previous")
    link("/other", "/current")
    expect ask("a", [rename(1, base_uri, (1, 0), "p")])
      == ["1: error -32801", "{w} v0: [0:0-0 unreadable]"]
    expect rename_port("a") == told_to_fix("{w}:1")
    expect ask("b", [editor.initialize_in(json.quote(w))]) == ["0: error -32602"]

    move("/previous", "/current")
    expect ask("a", [files_changed()]) == ["{w} v0: []"]
    expect rename_port("a") == ["{base_uri} 1 1:0-4"] + three_edits()[1..]
  })
}
