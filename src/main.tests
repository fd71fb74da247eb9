// These tests run the real main on a simulated network and clock, so a wait takes no time and a
// race can be repeated. Those here are about starting, stopping and a connection's life. The rest
// are in scenes/, in a file for each subject.
import server/scenarios { checkpoint, send_sigterm, wait, write_bytes }
import /test/editor { notification, open, request }
import ./scenes/client { ask, exchange, send, start }

pub fn with_server(scenario: fn()) {
  scenarios.run(main, settings: ["--listen", "127.0.0.1:8090"], scenario)
}

// The same with the root /d, on a disk that has these files.
pub fn with_root(files: [(Str, [u8])], scenario: fn()) {
  scenarios.run(
    main,
    settings: ["--listen", "127.0.0.1:8090", "--root", "/d"],
    files: files,
    scenario,
  )
}

// For a scene that starts the server by itself.
pub fn with_stopped_server(scenario: fn()) { scenarios.run(main, autostart: false, scenario) }

test "a session is initialized, shut down and ended, in that order" with scenarios {
  with_server(() => {
    expect ask("a", [request(1, "shutdown")]) == ["1: error -32002"]
    expect send("a", [editor.initialize()])[0].contains(`"id":0,"result":{"capabilities":`)
    expect ask("a", [editor.initialize()]) == ["0: error -32600"]
    expect ask("a", [notification("initialized"), request(2, "dance")]) == ["2: error -32601"]
    expect ask("a", [request(3, "shutdown"), request(4, "dance")]) == ["3: null", "4: error -32600"]
    expect ask("a", [notification("exit")]) == ["closed"]
  })
}

test "a message may arrive in pieces, and its id may be a string" with scenarios {
  with_server(() => {
    start("a")
    bytes = editor.frames([`{"jsonrpc":"2.0","id":"é","method":"shutdown"}`]).into_bytes()
    for piece in bytes[..bytes.size - 1].chunks(9) {
      expect write_bytes("a", piece, 1s).bytes().is_empty()
    }

    reply = editor.unframe(write_bytes("a", "}", 1s).bytes())
    expect reply == [`{"jsonrpc":"2.0","id":"é","result":null}`]
  })
}

test "a message that can't be read ends the session, with a reason" with scenarios {
  with_server(() => {
    expect ask("a", ["\{"]) == [
      "null: error -32700",
      "shown: A message isn't JSON: must be JSON, but ends too soon",
      "closed",
    ]
    expect ask("b", ["[]"])
      == ["null: error -32600", "shown: A message isn't JSON-RPC 2.0.", "closed"]
    expect exchange("c", "hello\r\n\r\n")
      == ["shown: A message doesn't begin with a Content-Length header.", "closed"]
    expect exchange("d", "Content-Length: 99999999\r\n\r\n")
      == ["shown: A message is over 32 MiB.", "closed"]
  })
}

test "a shutdown doesn't wait for an idle editor" with scenarios {
  with_server(() => {
    start("a")
    since = checkpoint()
    send_sigterm()
    expect since.exit_codes() == [0]
    expect checkpoint().at - since.at < 1000
    expect ask("a", []) == ["shown: The settings server is stopping.", "closed"]
  })
}

test "an editor may be silent for hours, but a stranger may not" with scenarios {
  with_server(() => {
    start("a")
    expect ask("b", [notification("hello")]) == []
    wait(3h, jumps: 5)
    expect ask("a", [open("f", "")]) == ["f v1: []"]
    expect ask("b", []) == ["closed"]
  })
}

test "--root has to be a folder" with scenarios {
  scenarios.run(main, autostart: false, files: [("/file", "")], () => {
    for root in ["/file", "/none"] {
      expect scenarios.run_command("--listen 127.0.0.1:8090 --root {root}").exit_code == 2
    }
  })
}
