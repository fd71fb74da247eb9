// Reads what the server sends, for the tests in src/.
import json

pub fn unframe(bytes: [u8]) -> List<Text> {
  var rest = bytes, messages = List<Text>()
  while not rest.is_empty() {
    (header, after) = rest.cut_bytes("\r\n\r\n")
    size = header.strip_prefix("Content-Length: ")?.to_int() else panic("a bad header")
    body = after else panic("a header doesn't end")
    messages.push(body[..size].utf8() else panic("a body isn't UTF-8"))
    rest = body[size..]
  }

  messages
}

// Writes a range as "line:start-end". None of the server's covers more than one line.
pub fn short_range(range: json.Node) -> Text {
  (start, end) = (range.at("start"), range.at("end"))
  expect end.at("line").int() == start.at("line").int()
  "{start.at("line").int()}:{start.at("character").int()}-{end.at("character").int()}"
}

// Writes a location as "uri line:start-end".
pub fn result_summary(result: json.Node) -> Text {
  if result.as_list() is some(items) {
    return "[{items.map(item => result_summary(item)).join(", ")}]"
  }

  uri = result.at("uri").as_text() else return result.json()
  "{uri} {short_range(result.at("range"))}"
}

// Cuts a message from the server down to one line.
pub fn summary(text: Str) -> Text {
  message = json.parse(text)
  if message.at("method").as_text() == "window/showMessage" {
    return "shown: {message.at("params").at("message").text()}"
  }

  if message.at("method").as_text() == "textDocument/publishDiagnostics" {
    params = message.at("params")
    found = params.at("diagnostics")
      .items()
      .map(item => "{short_range(item.at("range"))} {item.at("code").text()}")
    return "{params.at("uri").text()} v{params.at("version").opt_int() else 0}: [{found.join(", ")}]"
  }

  id = message.at("id").json()
  if message.at("error").has_value() { return "{id}: error {message.at("error").at("code").int()}" }
  "{id}: {result_summary(message.at("result"))}"
}

// Cuts the reply to a rename down to its error's code and message, or else to a line for each edit,
// whose new text it checks. That's "uri version line:start-end", with no version in the plain form.
pub fn rename_summary(reply: Str, new_name: Str) -> List<Text> {
  message = json.parse(reply)
  error = message.at("error")
  if error.has_value() {
    return ["{error.at("code").int()} {error.at("message").text()}"]
  }

  result = message.at("result")
  var found = List<Text>()
  if result.get("changes") is some(plain) {
    for file in plain.entries() { found.append(places_in(file.name, file.value, new_name)) }
    return found
  }

  for file in result.at("documentChanges").items() {
    about = file.at("textDocument")
    version = about.get("version") else panic("a file's version is left out")
    found.append(places_in("{about.at("uri").text()} {version.json()}", file.at("edits"), new_name))
  }

  found
}

fn places_in(file: Str, edits: json.Node, new_name: Str) -> List<Text> {
  edits.items().map(item => {
    expect item.at("newText").text() == new_name
    "{file} {short_range(item.at("range"))}"
  })
}
