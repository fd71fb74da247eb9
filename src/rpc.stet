// JSON-RPC: the envelopes of requests, responses and notifications.
import json

const max_id_size = 256

// A request's id, as JSON text.
pub type Id = Text

pub const no_id: Id = "null"

pub table Code     | number: Int {
  parse_error      | -32700
  invalid_request  | -32600
  method_not_found | -32601
  invalid_params   | -32602
  internal_error   | -32603
  not_initialized  | -32002
  request_canceled | -32800
  content_modified | -32801
  request_failed   | -32803
}

pub data Refusal { code: Code, message: Text }

// A message with no id is a notification, which gets no reply.
pub data Envelope { id: Id?, method: Text }

pub fn read_envelope(message: json.Node) -> Envelope? {
  if message.at("jsonrpc").as_text() != "2.0" { return none }
  method = try message.at("method").as_text()
  id = message.get("id") else return Envelope { id: none, method }
  Envelope { id: try read_id(id), method }
}

pub fn is_response_to(message: json.Node, id: Id) -> Bool {
  message.at("jsonrpc").as_text() == "2.0"
    and message.get("method") is none
    and read_id(message.at("id")) == id
}

pub fn read_id(id: json.Node) -> Id? {
  written = match id.value() {
    :number(digits) => copy digits
    :text(text) => json.quote(text)
    else => return none
  }

  if written.size <= max_id_size { written } else { none }
}

// `params` is JSON text.
pub fn request(id: Id, method: Str, params: Str) -> Text {
  json.object()
    .text("jsonrpc", "2.0")
    .raw("id", id)
    .text("method", method)
    .raw("params", params)
    .finish()
}

// `result` is JSON text.
pub fn response(id: Id, result: Str) -> Text {
  `{"jsonrpc":"2.0","id":` + id + `,"result":` + result + "}"
}

pub fn error_response(id: Id, refusal: Refusal) -> Text {
  error = json.object().put("code", refusal.code.number).text("message", refusal.message).finish()
  `{"jsonrpc":"2.0","id":` + id + `,"error":` + error + "}"
}

pub fn notification(method: Str, take params: json.Writer) -> Text {
  json.object().text("jsonrpc", "2.0").text("method", method).object("params", params).finish()
}

// A notification that an editor shows to its user as an error.
pub fn show_error(message: Str) -> Text {
  notification("window/showMessage", json.object().put("type", 1).text("message", message))
}

fn id_of(text: Str) -> Id? { read_id(json.parse(text).root()) }

expect id_of("7") == "7" and id_of(`"\u0037"`) == `"7"`
expect id_of("null") is none and id_of("7".repeat(max_id_size + 1)) is none
