// Writes an editor's messages, for both the tests and run.stet. It shares no code with the server.
// It isn't a .tests file, since a script can't import one.
import json

pub fn frames(messages: [Text]) -> Text {
  messages.map(body => "Content-Length: {body.size}\r\n\r\n{body}").join("")
}

fn envelope(method: Str, take params: json.Writer) -> json.Writer {
  json.object().text("jsonrpc", "2.0").text("method", method).object("params", params)
}

pub fn notification(method: Str, take params: json.Writer = json.object()) -> Text {
  envelope(method, params).finish()
}

pub fn request(id: Int, method: Str, take params: json.Writer = json.object()) -> Text {
  envelope(method, params).put("id", id).finish()
}

pub fn initialize(takes_versions: Bool = false) -> Text {
  capabilities = `{"workspace":{"workspaceEdit":{"documentChanges":` + "{takes_versions}}}}"
  request(0, "initialize", json.object().raw("capabilities", capabilities))
}

// `root_uri` is JSON.
pub fn initialize_in(root_uri: Str, can_watch: Bool = false) -> Text {
  workspace = json
    .object()
    .object("workspaceEdit", json.object().bool("documentChanges", true))
    .object("didChangeWatchedFiles", json.object().bool("dynamicRegistration", can_watch))
  capabilities = json.object().object("workspace", workspace)
  request(
    0,
    "initialize",
    json.object().raw("rootUri", root_uri).object("capabilities", capabilities),
  )
}

fn file_params(uri: Str, version: Int, text: Text? = none) -> json.Writer {
  file = json.object().text("uri", uri).put("version", version).opt_text("text", text)
  json.object().object("textDocument", file)
}

fn position(at: (Int, Int)) -> json.Writer {
  json.object().put("line", at.0).put("character", at.1)
}

pub fn open(uri: Str, text: Str, version: Int = 1) -> Text {
  notification("textDocument/didOpen", file_params(uri, version, text))
}

pub fn close(uri: Str) -> Text { notification("textDocument/didClose", file_params(uri, 0)) }

pub fn files_changed() -> Text {
  notification("workspace/didChangeWatchedFiles", json.object().raw("changes", "[]"))
}

// One of the changes in an edit. A position is a line and a character.
pub fn splice(from: (Int, Int), to: (Int, Int), text: Str) -> Text {
  range = json.object().object("start", position(from)).object("end", position(to))
  json.object().object("range", range).text("text", text).finish()
}

pub fn whole_text(text: Str) -> Text { json.object().text("text", text).finish() }

pub fn changes(uri: Str, version: Int, all: [Text]) -> Text {
  notification("textDocument/didChange", file_params(uri, version).raw_list("contentChanges", all))
}

pub fn change(uri: Str, version: Int, from: (Int, Int), to: (Int, Int), text: Str) -> Text {
  changes(uri, version, [splice(from, to, text)])
}

pub fn question_params(uri: Str, at: (Int, Int)) -> json.Writer {
  json
    .object()
    .object("textDocument", json.object().text("uri", uri))
    .object("position", position(at))
}

pub fn definition(id: Int, uri: Str, at: (Int, Int)) -> Text {
  request(id, "textDocument/definition", question_params(uri, at))
}

pub fn references(id: Int, uri: Str, at: (Int, Int), with_definitions: Bool = false) -> Text {
  context = json.object().bool("includeDeclaration", with_definitions)
  request(id, "textDocument/references", question_params(uri, at).object("context", context))
}

pub fn prepare_rename(id: Int, uri: Str, at: (Int, Int)) -> Text {
  request(id, "textDocument/prepareRename", question_params(uri, at))
}

pub fn rename(id: Int, uri: Str, at: (Int, Int), new_name: Str) -> Text {
  request(id, "textDocument/rename", question_params(uri, at).text("newName", new_name))
}

pub fn cancel(id: Int) -> Text { notification("$/cancelRequest", json.object().put("id", id)) }
