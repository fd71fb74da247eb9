// One editor's connection doesn't disturb another's.
import json
import tasks
import server/scenarios
import /test/editor { change, definition, notification, open, references, rename, request }
import ../main { with_server }
import ./client { ask, exchange, start, start_with_files }
import ./sample_folder { base_uri, prod_uri, start_in, w, with_folder }

test "editors that work at once on files of the same name don't see each other's" with scenarios {
  with_server(() => {
    replies = simulate(only: [], () => tasks.map_index(3, i => {
      start("editor-{i}")
      ask("editor-{i}", [open("f", "\n".repeat(i) + "[s{i} : s{(i + 1) % 3}]")])
    }))

    for i, reply in replies { expect reply == ["f v1: [{i}:6-8 missing_section]"] }
  })
}

// The other editor uses the same URIs, ids, revisions and tickets.
test "nothing that another editor sends changes my answers" with scenarios {
  hostile = each(
    editor.frames([editor.cancel(1), editor.cancel(2), editor.cancel(3)]),
    editor.frames([editor.close("base"), open("prod", "[base]"), references(1, "prod", (0, 1))]),
    editor.frames([references(1, "base", (0, 1)), rename(2, "base", (0, 1), "x")]),
    editor.frames([change("base", 2, (0, 1), (0, 0), "")]),
    editor.frames([request(1, "shutdown"), notification("exit")]),
    editor.frames(["\{"]),
    "Content-Length: 99\r\n\r\n\{",
  )
  with_server(() => {
    start_with_files("mine")
    start_with_files("theirs")
    questions = [
      references(1, "base", (1, 0)),
      definition(2, "prod", (1, 9)),
      rename(3, "base", (1, 0), "p"),
    ]
    alone = ask("mine", questions).sorted()
    simulate(only: [], () => tasks.each_index(2, n => {
      if n == 0 {
        expect ask("mine", questions).sorted() == alone
      } else {
        _ = exchange("theirs", hostile)
      }
    }))

    expect ask("mine", questions).sorted() == alone
  })
}

test "a disk that hangs for one editor doesn't hold up another" with scenarios {
  with_folder(() => {
    expect start_in("a") == []
    scenarios.set_disk_fault(:stalled("/d/w/base.conf"))
    expect ask("b", [editor.initialize_in(json.quote(w))]) == []
    expect ask("a", [definition(1, prod_uri, (0, 8))]) == ["1: {base_uri} 0:1-5"]
    scenarios.set_disk_fault(:ok)
    expect ask("b", []).size == 1
  })
}
