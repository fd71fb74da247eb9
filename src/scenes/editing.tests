// Edits to open files, and the diagnostics that follow them.
import server/scenarios
import /test/editor { change, open, request }
import ../main { with_server }
import ./client { ask, send, start }

test "mistakes come and go across files as they're edited" with scenarios {
  with_server(() => {
    start("a")
    expect ask("a", [open("prod", "[prod : base]\nurl = $\{host}")])
      == ["prod v1: [0:8-12 missing_section, 1:8-12 missing_setting]"]
    expect ask("a", [open("base", "[base]\nhost = h")]) == ["base v1: []", "prod v1: []"]

    // A file whose mistakes haven't changed isn't reported again, unless it was edited.
    expect ask("a", [change("base", 2, (1, 8), (1, 8), "h")]) == ["base v2: []"]
    expect ask("a", [change("base", 3, (0, 5), (0, 5), ":prod")])
      == ["base v3: [0:6-10 circular_inheritance]", "prod v1: [0:8-12 circular_inheritance]"]
    expect ask("a", [editor.close("prod")]) == ["prod v0: []", "base v3: [0:6-10 missing_section]"]
  })
}

test "a diagnostic has all that the protocol asks for" with scenarios {
  with_server(() => {
    start("a")
    expect send("a", [open("f", "[a:b]")]) == [
      `{"jsonrpc":"2.0","method":"textDocument/publishDiagnostics","params":{"uri":"f","version":1,`
        + `"diagnostics":[{"range":{"start":{"line":0,"character":3},"end":{"line":0,"character":4}},`
        + `"severity":1,"code":"missing_section","message":"There's no section named 'b'."}]}}`,
    ]
  })
}

test "a character that's typed in two halves gets the same mistake as a whole one" with scenarios {
  with_server(() => {
    start("a")
    expect ask("a", [open("whole", "😀"), open("typed", "")])
      == ["typed v1: []", "whole v1: [0:0-2 syntax]"]
    halves = [
      change("typed", 2, (0, 0), (0, 0), "?").replace("?", `\ud83d`),
      change("typed", 3, (0, 1), (0, 1), "?").replace("?", `\ude00`),
    ]
    expect ask("a", halves) == ["typed v3: [0:0-2 syntax]"]
  })
}

test "an edit that can't be applied ends the session, so no answer comes from the wrong text"
    with scenarios {
  (bad, reason) = each(
    (change("g", 2, (0, 0), (0, 0), ""), "was refused, because its file isn't open."),
    (
      change("f", 1, (0, 0), (0, 0), ""),
      "was refused, because its version isn't later than the last.",
    ),
    (change("f", 2, (0, 1), (0, 0), ""), "was refused, because its range ends before it starts."),
    (change("f", 2, (0, 2), (0, 2), ""), "was refused, because its range splits a character."),
    (change("f", 2, (0, -1), (0, 0), ""), "is malformed: "),
  )
  with_server(() => {
    start("a")
    expect ask("a", [open("f", "#😀")]) == ["f v1: []"]
    [shown, "closed"] = ask("a", [bad, request(1, "shutdown")]) else panic("it carried on")
    expect shown.starts_with("shown: An edit {reason}")
  })
}
