// The editor's side of the protocol, for tests. It shares no code with the server.
import json

pub fn frames(messages: [Text]) -> Text {
  messages.map(body => "Content-Length: {body.size}\r\n\r\n{body}").join("")
}

pub fn unframe(bytes: [u8]) -> List<Text> {
  var rest = bytes, messages = List<Text>()
  while not rest.is_empty() {
    (header, after) = rest.cut_bytes("\r\n\r\n")
    size = header.strip_prefix("Content-Length: ")?.to_int() else panic("a bad header")
    body = after else panic("a header doesn't end")
    messages.push(body[..size].utf8() else panic("a body isn't UTF-8"))
    rest = body[size..]
  }

  messages
}

fn envelope(method: Str, take params: json.Writer) -> json.Writer {
  json.object().text("jsonrpc", "2.0").text("method", method).object("params", params)
}

pub fn notification(method: Str, take params: json.Writer = json.object()) -> Text {
  envelope(method, params).finish()
}

pub fn request(id: Int, method: Str, take params: json.Writer = json.object()) -> Text {
  envelope(method, params).put("id", id).finish()
}

pub fn initialize(takes_versions: Bool = false) -> Text {
  capabilities = `{"workspace":{"workspaceEdit":{"documentChanges":` + "{takes_versions}}}}"
  request(0, "initialize", json.object().raw("capabilities", capabilities))
}

// `root_uri` is JSON.
pub fn initialize_in(root_uri: Str, can_watch: Bool = false) -> Text {
  workspace = json
    .object()
    .object("workspaceEdit", json.object().bool("documentChanges", true))
    .object("didChangeWatchedFiles", json.object().bool("dynamicRegistration", can_watch))
  capabilities = json.object().object("workspace", workspace)
  request(
    0,
    "initialize",
    json.object().raw("rootUri", root_uri).object("capabilities", capabilities),
  )
}

fn file_params(uri: Str, version: Int, text: Text? = none) -> json.Writer {
  file = json.object().text("uri", uri).put("version", version).opt_text("text", text)
  json.object().object("textDocument", file)
}

fn position(at: (Int, Int)) -> json.Writer {
  json.object().put("line", at.0).put("character", at.1)
}

pub fn open(uri: Str, text: Str, version: Int = 1) -> Text {
  notification("textDocument/didOpen", file_params(uri, version, text))
}

pub fn close(uri: Str) -> Text { notification("textDocument/didClose", file_params(uri, 0)) }

pub fn files_changed() -> Text {
  notification("workspace/didChangeWatchedFiles", json.object().raw("changes", "[]"))
}

// One of the changes in an edit. A position is a line and a character.
pub fn splice(from: (Int, Int), to: (Int, Int), text: Str) -> Text {
  range = json.object().object("start", position(from)).object("end", position(to))
  json.object().object("range", range).text("text", text).finish()
}

pub fn whole_text(text: Str) -> Text { json.object().text("text", text).finish() }

pub fn changes(uri: Str, version: Int, all: [Text]) -> Text {
  notification("textDocument/didChange", file_params(uri, version).raw_list("contentChanges", all))
}

pub fn change(uri: Str, version: Int, from: (Int, Int), to: (Int, Int), text: Str) -> Text {
  changes(uri, version, [splice(from, to, text)])
}

fn question_params(uri: Str, at: (Int, Int)) -> json.Writer {
  json
    .object()
    .object("textDocument", json.object().text("uri", uri))
    .object("position", position(at))
}

pub fn definition(id: Int, uri: Str, at: (Int, Int)) -> Text {
  request(id, "textDocument/definition", question_params(uri, at))
}

pub fn references(id: Int, uri: Str, at: (Int, Int), with_definitions: Bool = false) -> Text {
  context = json.object().bool("includeDeclaration", with_definitions)
  request(id, "textDocument/references", question_params(uri, at).object("context", context))
}

pub fn prepare_rename(id: Int, uri: Str, at: (Int, Int)) -> Text {
  request(id, "textDocument/prepareRename", question_params(uri, at))
}

pub fn rename(id: Int, uri: Str, at: (Int, Int), new_name: Str) -> Text {
  request(id, "textDocument/rename", question_params(uri, at).text("newName", new_name))
}

pub fn cancel(id: Int) -> Text { notification("$/cancelRequest", json.object().put("id", id)) }

// Writes a range as "line:start-end". None of the server's covers more than one line.
pub fn short_range(range: json.Node) -> Text {
  (start, end) = (range.at("start"), range.at("end"))
  expect end.at("line").int() == start.at("line").int()
  "{start.at("line").int()}:{start.at("character").int()}-{end.at("character").int()}"
}

// Writes a location as "uri line:start-end".
pub fn result_summary(result: json.Node) -> Text {
  if result.as_list() is some(items) {
    return "[{items.map(item => result_summary(item)).join(", ")}]"
  }

  uri = result.at("uri").as_text() else return result.json()
  "{uri} {short_range(result.at("range"))}"
}

// Cuts a message from the server down to one line.
pub fn summary(text: Str) -> Text {
  message = json.parse(text)
  if message.at("method").as_text() == "window/showMessage" {
    return "shown: {message.at("params").at("message").text()}"
  }

  if message.at("method").as_text() == "textDocument/publishDiagnostics" {
    params = message.at("params")
    found = params.at("diagnostics")
      .items()
      .map(item => "{short_range(item.at("range"))} {item.at("code").text()}")
    return "{params.at("uri").text()} v{params.at("version").opt_int() else 0}: [{found.join(", ")}]"
  }

  id = message.at("id").json()
  if message.at("error").has_value() { return "{id}: error {message.at("error").at("code").int()}" }
  "{id}: {result_summary(message.at("result"))}"
}

// Cuts the reply to a rename down to its error's code and message, or else to a line for each edit,
// whose new text it checks. That's "uri version line:start-end", with no version in the plain form.
pub fn rename_summary(reply: Str, new_name: Str) -> List<Text> {
  message = json.parse(reply)
  error = message.at("error")
  if error.has_value() {
    return ["{error.at("code").int()} {error.at("message").text()}"]
  }

  result = message.at("result")
  var found = List<Text>()
  if result.get("changes") is some(plain) {
    for file in plain.entries() { found.append(places_in(file.name, file.value, new_name)) }
    return found
  }

  for file in result.at("documentChanges").items() {
    about = file.at("textDocument")
    version = about.get("version") else panic("a file's version is left out")
    found.append(places_in("{about.at("uri").text()} {version.json()}", file.at("edits"), new_name))
  }

  found
}

fn places_in(file: Str, edits: json.Node, new_name: Str) -> List<Text> {
  edits.items().map(item => {
    expect item.at("newText").text() == new_name
    "{file} {short_range(item.at("range"))}"
  })
}
