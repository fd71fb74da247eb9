// A byte-order mark means nothing at the front of a file, but can keep a rename from an unopened
// one.
import server/scenarios
import /test/editor { change, definition, open, rename }
import ../main { with_server }
import ./client { a_conf, ask, b_conf, rename_at, start_with_base }
import ./sample_folder {
  base_text, base_uri, prod_text, prod_uri, start_in, three_edits, w, with_flat_folder, with_folder,
  write,
}

const mark = "\u{feff}"

fn told_to_open(uri: Str) -> List<Text> { ["-32803 Open {uri} before renaming."] }

test "a byte-order mark is an ordinary character unless it's a file's very first" with scenarios {
  with_server(() => {
    start_with_base("a")
    expect ask("a", [open(b_conf, mark + prod_text), change(b_conf, 2, (0, 0), (0, 0), "\n")])
      == ["{b_conf} v2: [1:0-1 syntax, 2:0-4 outside_section, 3:0-3 outside_section]"]
    expect ask("a", [change(b_conf, 3, (0, 0), (1, 0), "")]) == ["{b_conf} v3: []"]
    expect ask("a", [open("twice", "\u{feff}\u{feff}[x]\n")]) == ["twice v1: [0:1-2 syntax]"]
    expect ask("a", [open("indented", " \u{feff}[x]\n")]) == ["indented v1: [0:1-2 syntax]"]
  })
}

test "a rename reaches a file that begins with a byte-order mark" with scenarios {
  with_server(() => {
    start_with_base("a")
    expect ask("a", [open(b_conf, mark + prod_text)]) == ["{b_conf} v1: []"]
    expect rename_at("a", a_conf, (1, 0)) == ["{a_conf} 1:0-4", "{b_conf} 1:0-4", "{b_conf} 2:8-12"]
    expect rename_at("a", a_conf, (0, 1), "root") == ["{a_conf} 0:1-5", "{b_conf} 0:9-13"]
  })
}

test "a rename leaves the first line of an unopened file with a byte-order mark alone"
    with scenarios {
  with_folder(() => {
    write("base.conf", mark + base_text)
    expect start_in("a") == []
    expect rename_at("a", prod_uri, (0, 8), "root") == told_to_open(base_uri)
    expect rename_at("a", prod_uri, (0, 8), "prod")
      == ["-32803 That name is already in use here, so the files would mean something else."]
    expect rename_at("a", prod_uri, (1, 0), "p") == three_edits()
    expect ask("a", [definition(1, prod_uri, (0, 8))]) == ["1: {base_uri} 0:2-6"]

    // The refusal is checked against the disk.
    write("base.conf", base_text)
    expect ask("a", [rename(1, prod_uri, (0, 8), "root")]) == ["1: error -32801"]
    expect rename_at("a", prod_uri, (0, 8), "root")
      == ["{base_uri} null 0:1-5", "{prod_uri} null 0:8-12"]
  })
}

test "a rename names each unopened file with a byte-order mark in turn, until it's opened"
    with scenarios {
  with_folder(() => {
    write("base.conf", mark + base_text)
    write("env/prod eu.conf", mark + prod_text)
    expect start_in("a") == []
    expect rename_at("a", base_uri, (0, 3), "root") == told_to_open(base_uri)
    _ = ask("a", [open(base_uri, mark + base_text)])
    expect rename_at("a", base_uri, (0, 3), "root") == told_to_open(prod_uri)

    // This editor drops the mark as it loads the file.
    _ = ask("a", [open(prod_uri, prod_text)])
    expect rename_at("a", base_uri, (0, 3), "root") == ["{base_uri} 1 0:2-6", "{prod_uri} 1 0:8-12"]
  })
}

test "an unopened file's mark stops even a rename to the same name, but none that leaves its line alone"
    with scenarios {
  prod = "{w}/prod.conf"
  with_flat_folder(() => {
    write("base.conf", mark + base_text)
    expect start_in("a") == []
    expect rename_at("a", prod, (0, 8), "base") == told_to_open(base_uri)
    expect rename_at("a", prod, (0, 1), "live") == ["{prod} null 0:1-5"]
  })
}
