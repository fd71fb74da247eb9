// Each question gets one reply, from one version of the files, and a slow one holds up no quick
// one.
import sim
import tasks
import server/scenarios { write_bytes }
import /test/editor { change, definition, notification, references, rename, request }
import ../main { with_server }
import ./client { a_conf, ask, b_conf, start_with_base, start_with_files }

test "each question finishes separately, so a quick one passes a search" with scenarios {
  with_server(() => {
    start_with_files("a")
    expect ask("a", [references(1, "base", (1, 0)), definition(2, "prod", (1, 9))])
      == ["2: base 1:0-4", "1: [prod 1:8-12]"]
  })
}

test "no queue of slow questions holds up a definition, or the range of a rename" with scenarios {
  with_server(() => {
    start_with_files("a")
    slow = List.filled_by(20, id => if id % 2 == 0 {
      rename(id, "base", (1, 0), "p")
    } else {
      references(id, "base", (1, 0))
    })

    replies =
      ask("a", slow + [definition(98, "prod", (1, 9)), editor.prepare_rename(99, "prod", (0, 6))])
    expect replies.size == 22
    expect replies[..2] == ["98: base 1:0-4", "99: null"]
  })
}

test "a queue of renames doesn't hold up a search" with scenarios {
  with_server(() => {
    start_with_files("a")
    renames = List.filled_by(40, id => rename(id, "base", (1, 0), "p"))
    replies = ask("a", renames + [references(99, "base", (1, 0))])
    expect replies.size == 41
    expect replies[..5].has("99: [prod 1:8-12]")
  })
}

test "a question is out of date if an edit to any file overtakes it" with scenarios {
  with_server(() => {
    start_with_files("a")
    replies = ask("a", [
      references(1, "base", (1, 0)),
      definition(2, "prod", (1, 9)),
      change("base", 2, (1, 0), (1, 0), "\n"),
      definition(3, "prod", (1, 9)),
    ])
    expect replies.sorted()
      == ["1: error -32801", "2: error -32801", "3: base 2:0-4", "base v2: []"]
  })
}

test "closing a file that was never opened is an edit too" with scenarios {
  with_server(() => {
    start_with_base("a")
    expect ask("a", [references(1, a_conf, (1, 0), true), editor.close(b_conf)])
      == ["{b_conf} v0: []", "1: error -32801"]
  })
}

// Each edit moves the use down a line, so an answer shows which version it came from.
test "questions that race with edits are answered once, from their own version" with scenarios {
  with_server(() => {
    simulate(only: [], () => tasks.each_index(2, n => {
      connection = "editor-{n}"
      start_with_files(connection)
      var received = List<u8>()
      for id in 1..=4 {
        messages = [change("prod", id + 1, (0, 0), (0, 0), "\n"), references(id, "base", (1, 0))]
        reply = scenarios.write_bytes_until(
          connection,
          editor.frames(messages),
          1ms * Sim.below(3),
          _ => true,
        )
        received.extend(reply.bytes())
      }

      received.extend(write_bytes(connection, "", 1s).bytes())
      replies = editor.unframe(received).map(message => editor.summary(message))
      for id in 1..=4 {
        [reply] =
          replies.filter(line => line.starts_with("{id}:")) else panic("not one reply to {id}")
        expect reply == "{id}: [prod {id + 1}:8-12]" or (id < 4 and reply == "{id}: error -32801")
      }
    }))
  })
}

test "a canceled or malformed question gets one reply, and the others carry on" with scenarios {
  with_server(() => {
    start_with_files("a")
    replies = ask("a", [
      references(1, "base", (1, 0)),
      references(2, "base", (1, 0)),
      editor.cancel(1),
      definition(3, "prod", (-1, 0)),
      definition(4, "nowhere", (0, 0)),
    ])
    expect replies.sorted()
      == ["1: error -32800", "2: [prod 1:8-12]", "3: error -32602", "4: error -32602"]
    expect ask("a", [editor.cancel(2)]) == []
  })
}

test "a flood of questions and cancels gets one reply to each question" with scenarios {
  with_server(() => {
    start_with_files("a")
    var messages = List<Text>(), expected = List<Text>()

    // These are read in one turn, so the cancels come before any of their jobs has begun.
    for id in 400..406 { messages.push(references(id, "base", (1, 0))) }
    for id in 400..403 {
      messages.push(editor.cancel(id))
      expected.extend(["{id}: error -32800", "{id + 3}: [prod 1:8-12]"])
    }

    for id in 0..400 {
      if id % 40 == 0 {
        messages.push(references(id, "base", (1, 0)))
        expected.push("{id}: [prod 1:8-12]")
      } else {
        messages.push(definition(id, "prod", (1, 9)))
        expected.push("{id}: base 1:0-4")
      }
    }

    expect ask("a", messages).sorted() == expected.sorted()
  })
}

test "an editor that exits still gets its answers" with scenarios {
  with_server(() => {
    start_with_files("a")
    replies =
      ask("a", [references(1, "base", (1, 0)), request(2, "shutdown"), notification("exit")])
    expect replies == ["2: null", "1: [prod 1:8-12]", "closed"]
  })
}

test "a cancel or an edit that follows shutdown is ignored, so the question is answered"
    with scenarios {
  with_server(() => {
    start_with_base("a")
    messages = [
      references(1, a_conf, (1, 0), true),
      request(2, "shutdown"),
      editor.cancel(1),
      editor.close(a_conf),
    ]
    expect ask("a", messages) == ["2: null", "1: [{a_conf} 1:0-4]"]
  })
}
