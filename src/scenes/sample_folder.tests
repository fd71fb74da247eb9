// The folder /d/w, which the scenes with a root share, and the ways in which they change it.
import file_details
import io
import json
import unix { FileControl, FileInfo }
import server/scenarios
import /test/editor
import ../main { with_root }
import ./client { ask, rename_at }

pub const w = "file:///d/w"
pub const base_uri = "file:///d/w/base.conf"
pub const prod_uri = "file:///d/w/env/prod%20eu.conf"
pub const base_text = "[base]\nport = 80\n"
pub const prod_text = "[prod : base]\nport = 443\nurl = $\{port}\n"

pub fn with_folder(scenario: fn()) {
  with_root([("/d/w/base.conf", base_text), ("/d/w/env/prod eu.conf", prod_text)], scenario)
}

pub const flat_prod_text = "[prod : base]\nport = 443\n"

// Here prod.conf is beside base.conf, and has no reference.
pub fn with_flat_folder(scenario: fn()) {
  with_root([("/d/w/base.conf", base_text), ("/d/w/prod.conf", flat_prod_text)], scenario)
}

pub fn write(name: Str, contents: [u8]) { scenarios.write_file("/d/w/{name}", contents) }

pub fn link(target: Path, at: Path) {
  scenarios.main_host().edit_disk(fake => {
    with Fs, Disk, FileInfo, FileControl = edit fake {
      file_details.make_symlink(target, at) catch e { panic("{e}") }
    }
  })
}

pub fn set_mode(path: Path, mode: Int) {
  scenarios.main_host().edit_disk(fake => {
    with Fs, Disk, FileInfo, FileControl = edit fake {
      file_details.chmod(path, mode) catch e { panic("{e}") }
    }
  })
}

pub fn move(from: Path, to: Path) {
  scenarios.main_host().run_function(() => io.rename(from, to) catch e { panic("{e}") })
}

// Returns what's sent after the reply to `initialize`.
pub fn start_in(connection: Str, root_uri: Str = w, can_watch: Bool = false) -> List<Text> {
  replies = ask(connection, [editor.initialize_in(json.quote(root_uri), can_watch)])
  expect replies[0].starts_with(`0: {"capabilities":`)
  replies[1..]
}

// Starts with just base.conf and x.conf, and returns what's sent after the reply to `initialize`.
pub fn start_with_x(connection: Str, text: Str) -> List<Text> {
  scenarios.remove_file("/d/w/env/prod eu.conf")
  write("x.conf", text)
  start_in(connection)
}

pub fn rename_port(connection: Str) -> List<Text> { rename_at(connection, base_uri, (1, 0)) }

// What `rename_port` gives while the folder is as it began, and no file is open.
pub fn three_edits() -> List<Text> {
  ["{base_uri} null 1:0-4", "{prod_uri} null 1:0-4", "{prod_uri} null 2:8-12"]
}
