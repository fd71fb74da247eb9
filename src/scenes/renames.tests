// What a rename edits, and when it's refused. Its check of the disk is in renames_and_disk.tests.
import server/scenarios
import /test/editor { change, definition, open, references, rename }
import ../main { with_server }
import ./client {
  a_conf, ask, b_conf, c_conf, rename_at, start_with_base, start_with_files, told_to_fix,
}
import ./sample_folder {
  prod_text, prod_uri, rename_port, set_mode, start_in, three_edits, w, with_folder, write,
}

test "a rename edits every file, and gives their versions if the editor takes them" with scenarios {
  key =
    `[{"range":{"start":{"line":1,"character":0},"end":{"line":1,"character":4}},"newText":"p"}]`
  use =
    `[{"range":{"start":{"line":1,"character":8},"end":{"line":1,"character":12}},"newText":"p"}]`
  with_server(() => {
    start_with_files("a")
    expect ask("a", [rename(1, "prod", (1, 8), "p")])
      == [`1: {"changes":{"base":` + key + `,"prod":` + use + "}}"]

    start_with_files("b", takes_versions: true)
    expect ask("b", [change("prod", 7, (0, 0), (0, 0), " ")]) == ["prod v7: []"]
    expect ask("b", [rename(1, "prod", (1, 8), "p")]) == [
      `1: {"documentChanges":[{"textDocument":{"uri":"base","version":1},"edits":`
        + key
        + `},{"textDocument":{"uri":"prod","version":7},"edits":`
        + use
        + "}]}",
    ]
  })
}

test "an editor can ask what a rename would cover, and is told when one can't be done"
    with scenarios {
  with_server(() => {
    start_with_files("a")
    replies = ask("a", [
      editor.prepare_rename(1, "base", (1, 2)),
      editor.prepare_rename(2, "base", (1, 8)),
      rename(3, "base", (1, 8), "p"),
      rename(4, "base", (1, 2), "url"),
      rename(5, "base", (1, 2), "a.b"),
      rename(6, "base", (1, 2), "a".repeat(1025)),
    ])
    expect replies.sorted() == [
      `1: {"start":{"line":1,"character":0},"end":{"line":1,"character":4}}`,
      "2: null",
      "3: error -32803",
      "4: error -32803",
      "5: error -32602",
      "6: error -32602",
    ]
  })
}

test "a rename is refused while a file can't be made out, but other questions aren't"
    with scenarios {
  (text, line) = each(
    ("[prod eu : base]\nport = 443\n", 1),
    ("[web]\nurl = $\{ base.port }\n", 2),
    ("[base]\nport = 81\n", 1),
    ("[prod : bsae]\nport = 443\n", 1),
  )
  with_server(() => {
    start_with_base("a")
    _ = ask("a", [open(b_conf, text)])
    expect rename_at("a", a_conf, (1, 0)) == told_to_fix("file:///b.conf:{line}")
    expect ask("a", [definition(1, a_conf, (1, 0))]) == ["1: {a_conf} 1:0-4"]
    expect ask("a", [references(1, a_conf, (1, 0), true)]) == ["1: [{a_conf} 1:0-4]"]
    expect ask("a", [editor.prepare_rename(1, a_conf, (1, 0))])
      == [`1: {"start":{"line":1,"character":0},"end":{"line":1,"character":4}}`]
  })
}

test "a rename goes ahead once the mistake is fixed" with scenarios {
  with_server(() => {
    start_with_base("a")
    _ = ask("a", [open(b_conf, "[prod eu : base]\nport = 443\n")])
    expect rename_at("a", a_conf, (1, 0)) == told_to_fix("file:///b.conf:1")
    _ = ask("a", [change(b_conf, 2, (0, 5), (0, 8), "")])
    expect rename_at("a", a_conf, (1, 0)) == ["{a_conf} 1:0-4", "{b_conf} 1:0-4"]
  })
}

test "a rename's refusal names the first mistake, in order of URI" with scenarios {
  with_server(() => {
    start_with_base("a")
    _ = ask("a", [open(c_conf, "[base]\nport = 81\n")])
    _ = ask("a", [open(b_conf, "[web]\nurl = $\{ base.port }\n")])
    expect rename_at("a", a_conf, (1, 0)) == told_to_fix("file:///b.conf:2")
    _ = ask("a", [editor.close(b_conf)])
    expect rename_at("a", a_conf, (1, 0)) == told_to_fix("file:///c.conf:1")
    _ = ask("a", [editor.close(c_conf)])
    expect rename_at("a", a_conf, (1, 0)) == ["{a_conf} 1:0-4"]
  })
}

test "only a bad name, or nothing to rename, is refused ahead of a mistake" with scenarios {
  with_server(() => {
    start_with_base("a")
    _ = ask("a", [open(b_conf, "[prod : bsae]\nport = 443\n")])
    expect rename_at("a", a_conf, (1, 0), "no good")
      == ["-32602 A name can only have ASCII letters, digits, '_' and '-'."]
    expect rename_at("a", a_conf, (1, 8))
      == ["-32803 There's no setting or section here to rename."]
    expect rename_at("a", a_conf, (0, 1), "prod") == told_to_fix("file:///b.conf:1")
    expect rename_at("a", a_conf, (1, 0), "port") == told_to_fix("file:///b.conf:1")
  })
}

test "no other kind of mistake stops a rename" with scenarios {
  with_server(() => {
    start_with_base("a")
    text = "top = 1\n[c : c]\nx = $\{gone}\nx = $\{no.y}$\{base.port}\n"
    expect ask("a", [open(b_conf, text)]) == [
      "{b_conf} v1: [0:0-3 outside_section, 1:5-6 circular_inheritance, 2:6-10 missing_setting, "
        + "3:0-1 duplicate_setting, 3:6-8 missing_section]",
    ]
    expect rename_at("a", a_conf, (1, 0)) == ["{a_conf} 1:0-4", "{b_conf} 3:18-22"]
  })
}

test "an unreadable file stops a rename until it's opened" with scenarios {
  with_folder(() => {
    write("bad.conf", [0xff, 0xfe])
    expect start_in("a") == ["{w}/bad.conf v0: [0:0-0 unreadable]"]
    expect rename_port("a") == told_to_fix("{w}/bad.conf:1")
    expect ask("a", [open("{w}/bad.conf", "[bad]\n")]) == ["{w}/bad.conf v1: []"]
    expect rename_port("a") == three_edits()
  })
}

test "a subfolder that can't be listed has one diagnostic, and stops a rename" with scenarios {
  with_folder(() => {
    set_mode("/d/w/env", 0)
    expect start_in("a") == ["{w}/env v0: [0:0-0 unreadable]"]
    expect ask("a", [open(prod_uri, prod_text)]) == ["{prod_uri} v1: []"]
    expect ask("a", [editor.close(prod_uri), editor.close("{w}/env")]) == ["{prod_uri} v0: []"]
    expect rename_port("a") == told_to_fix("{w}/env:1")
  })
}

test "a rename never edits a file whose URI is too long for an editor to open it" with scenarios {
  folders = "{"d".repeat(199)}/".repeat(10) + "{"é".repeat(100)}/".repeat(3)
  size = each(4096, 4097)
  stem = "{w}/{folders.replace("é", "%C3%A9")}"
  name = "x".repeat(size - stem.size - 105) + "/" + "x".repeat(99) + ".conf"
  with_folder(() => {
    write(folders + name, "[x : base]\nport = 1\n")
    expect start_in("a") == []
    if size == 4096 {
      expect rename_port("a").has("{stem}{name} null 1:0-4")
      expect ask("a", [open(stem + name, "")]) == ["{stem}{name} v1: []"]
    } else {
      expect rename_port("a")
        == ["-32803 The rename would edit a file whose URI is over 4096 bytes."]
      expect rename_at("a", prod_uri, (2, 0), "u") == ["{prod_uri} null 2:0-3"]
      expect ask("a", [open(stem + name, "")]).last() == "closed"
    }
  })
}
