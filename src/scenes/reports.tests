// An editor's reports that files have changed on disk, and the readings that follow them.
import server/scenarios { wait }
import /test/editor { definition, files_changed, notification, open, references }
import ./client { ask, exchange, send }
import ./sample_folder {
  base_text, base_uri, flat_prod_text, prod_text, prod_uri, rename_port, start_in, three_edits, w,
  with_flat_folder, with_folder, write,
}

test "an editor that can watch is asked to once, and its reply changes nothing" with scenarios {
  outcome = each(`"result":null`, `"error":{"code":-32601,"message":"no"}`)
  with_folder(() => {
    expect start_in("a", can_watch: true) == []
    expect send("a", [notification("initialized"), notification("initialized")]) == [
      `{"jsonrpc":"2.0","id":"watch","method":"client/registerCapability","params":{"registrations":`
        + `[{"id":"settings-files","method":"workspace/didChangeWatchedFiles",`
        + `"registerOptions":{"watchers":[{"globPattern":"**/*.conf"}]}}]}}`,
    ]
    reply = `{"jsonrpc":"2.0","id":"watch",` + outcome + "}"
    expect ask("a", [references(1, base_uri, (1, 0)), reply]) == ["1: [{prod_uri} 2:8-12]"]
    write("web.conf", "?")
    expect ask("a", [files_changed()]) == ["{w}/web.conf v0: [0:0-1 syntax]"]
    expect ask("a", [reply.replace("watch", "other")]).last() == "closed"
  })
}

test "an editor isn't asked to watch unless it offers to, and has a folder" with scenarios {
  with_folder(() => {
    expect start_in("a") == []
    _ = ask("b", [editor.initialize_in("null", can_watch: true)])
    for connection in ["a", "b"] {
      expect send(connection, [notification("initialized"), files_changed()]) == []
    }
  })
}

test "files come and go when the editor says that something has changed" with scenarios {
  with_folder(() => {
    expect start_in("a") == []
    for _ in 0..2 {
      write("web.conf", "[web]\nu = $\{base.port}$\{x}\n")
      expect ask("a", [files_changed()]) == ["{w}/web.conf v0: [1:18-19 missing_setting]"]
      expect rename_port("a") == three_edits() + ["{w}/web.conf null 1:11-15"]
      scenarios.remove_file("/d/w/web.conf")
      expect ask("a", [files_changed()]) == ["{w}/web.conf v0: []"]
    }
  })
}

test "a reading overtakes questions only if an unopened file has changed" with scenarios {
  with_folder(() => {
    expect start_in("a") == []
    _ = ask("a", [open(base_uri, base_text)])
    messages = [
      references(1, base_uri, (1, 0)),
      files_changed(),
      references(2, base_uri, (1, 0)),
      files_changed(),
    ]
    write("base.conf", "")
    write("env/prod eu.conf", prod_text)
    expect ask("a", messages).sorted() == ["1: [{prod_uri} 2:8-12]", "2: [{prod_uri} 2:8-12]"]
    write("env/prod eu.conf", "\n{prod_text}")
    expect ask("a", messages) == ["1: error -32801", "2: [{prod_uri} 3:8-12]"]

    // A close isn't skipped along with the second reading.
    expect ask("a", [files_changed(), editor.close(base_uri), files_changed()])
      == ["{prod_uri} v0: [1:8-12 missing_section]"]
  })
}

type Chore = report | open | close | ask
type Chores = List<Chore> where it.size <= 4

// Sends messages, and lets the server go round the folder until it has replied to the id 0. Returns
// how many rounds that took, and what it sent.
fn count_readings(messages: [Text]) -> (Int, List<Text>) {
  var readings = 0, replies = List<Text>()
  scenarios.set_disk_fault(:stalled("/d/w/first.conf"))
  replies.append(ask("a", messages))
  while not replies.any(reply => reply.starts_with("0: ")) {
    for name in ["last.conf", "first.conf"] {
      scenarios.set_disk_fault(:stalled("/d/w/{name}"), optional: true)
      replies.append(ask("a", []))
    }

    readings += 1
  }

  scenarios.set_disk_fault(:ok)
  (readings, replies)
}

test "one reading does for all the reports that have arrived, whatever comes between them" (
  chores: Chores,
) with scenarios {
  set_time_limit(120s)
  between = chores.map(chore => match chore {
    :report => files_changed()
    :open => open(base_uri, base_text)
    :close => editor.close(base_uri)
    :ask => definition(1, prod_uri, (0, 8))
  })

  burst = ([files_changed()] + between).repeat(300 / (between.size + 1))
  with_folder(() => {
    for name in ["first.conf", "last.conf"] { write(name, "") }
    expect start_in("a") == []

    // The second burst needs a reading of its own.
    for line in 1..=2 {
      write("env/prod eu.conf", "\n".repeat(line) + prod_text)
      (readings, replies) = count_readings(burst + [references(0, base_uri, (1, 0))])
      expect readings == 1
      expect replies.has("0: [{prod_uri} {line + 2}:8-12]")
    }
  })
}

test "a report that had only partly arrived when a reading began gets a reading of its own"
    with scenarios {
  report = editor.frames([files_changed()])
  arrived = each(40, report.size - 1)
  with_flat_folder(() => {
    expect start_in("a") == []
    expect exchange("a", report + report[..arrived]) == []
    write("prod.conf", "\n{flat_prod_text}")
    expect exchange("a", report[arrived..] + editor.frames([references(1, base_uri, (1, 0), true)]))
      == ["1: [{base_uri} 1:0-4, {w}/prod.conf 2:0-4]"]
  })
}

test "messages that are behind a report are answered, wherever a turn ends, however slow the disk"
    with scenarios {
  earlier = List.filled(each(0, 254, 255, 256), notification("hello"))
  with_folder(() => {
    expect start_in("a") == []
    scenarios.set_disk_fault(:stalled("/d/w/env"))
    expect ask("a", earlier + [files_changed(), definition(1, prod_uri, (0, 8))]) == []
    wait(5m, jumps: 5)
    scenarios.set_disk_fault(:ok)
    expect ask("a", []) == ["1: {base_uri} 0:1-5"]
    wait(5m, jumps: 5)
    expect rename_port("a") == three_edits()
  })
}
