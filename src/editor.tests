// The editor's side of the protocol, for tests. It shares no code with the server.
import json

pub fn frames(messages: [Text]) -> Text {
  messages.map(body => "Content-Length: {body.size}\r\n\r\n{body}").join("")
}

pub fn unframe(bytes: [u8]) -> List<Text> {
  var rest = bytes, messages = List<Text>()
  while not rest.is_empty() {
    (header, after) = rest.cut_bytes("\r\n\r\n")
    size = header.strip_prefix("Content-Length: ")?.to_int() else panic("a bad header")
    body = after else panic("a header doesn't end")
    messages.push(body[..size].utf8() else panic("a body isn't UTF-8"))
    rest = body[size..]
  }

  messages
}

fn envelope(method: Str, take params: json.Writer) -> json.Writer {
  json.object().text("jsonrpc", "2.0").text("method", method).object("params", params)
}

pub fn notification(method: Str, take params: json.Writer = json.object()) -> Text {
  envelope(method, params).finish()
}

pub fn request(id: Int, method: Str, take params: json.Writer = json.object()) -> Text {
  envelope(method, params).put("id", id).finish()
}

pub fn initialize() -> Text { request(0, "initialize") }

// Cuts a message from the server down to one line.
pub fn summary(text: Str) -> Text {
  message = json.parse(text)
  if message.at("method").as_text() == "window/showMessage" {
    return "shown: {message.at("params").at("message").text()}"
  }

  id = message.at("id").json()
  if message.at("error").has_value() { return "{id}: error {message.at("error").at("code").int()}" }
  "{id}: {message.at("result").json()}"
}
