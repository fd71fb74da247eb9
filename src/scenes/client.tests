// What the scenes use to talk to the server, and the files that they open when there's no folder.
import server/scenarios { write_bytes }
import /test/editor { open, rename }

// Sends messages in one write, and returns those that come back within a second.
pub fn send(connection: Str, messages: [Text]) -> List<Text> {
  editor.unframe(write_bytes(connection, editor.frames(messages), 1s).bytes())
}

// The same, with each message that comes back cut down to a line.
pub fn ask(connection: Str, messages: [Text]) -> List<Text> {
  exchange(connection, editor.frames(messages))
}

// The last line is "closed" if the server closed the connection.
pub fn exchange(connection: Str, bytes: [u8]) -> List<Text> {
  reply = write_bytes(connection, bytes, 1s)
  var lines = editor.unframe(reply.bytes()).map(message => editor.summary(message))
  if reply.is_closed() { lines.push("closed") }
  lines
}

pub fn start(connection: Str, takes_versions: Bool = false) {
  expect send(connection, [editor.initialize(takes_versions)]).size == 1
}

pub fn start_with_files(connection: Str, takes_versions: Bool = false) {
  start(connection, takes_versions)
  files = [open("base", "[base]\nport = 80"), open("prod", "[prod : base]\nurl = $\{port}")]
  expect ask(connection, files) == ["base v1: []", "prod v1: []"]
}

pub const a_conf = "file:///a.conf"
pub const b_conf = "file:///b.conf"
pub const c_conf = "file:///c.conf"

pub fn start_with_base(connection: Str) {
  start(connection)
  expect ask(connection, [open(a_conf, "[base]\nport = 80\n")]) == ["{a_conf} v1: []"]
}

// Returns the place of each edit, or else the whole error.
pub fn rename_at(connection: Str, uri: Str, at: (Int, Int), new_name: Str = "p") -> List<Text> {
  [reply] = send(connection, [rename(1, uri, at, new_name)]) else panic("not one reply")
  editor.rename_summary(reply, new_name)
}

pub fn told_to_fix(place: Str) -> List<Text> {
  ["-32803 Fix the mistake at {place} before renaming."]
}
