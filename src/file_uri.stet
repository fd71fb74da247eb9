// The server's own spelling of `file:` URIs, in which each path has just one.
import system

const scheme = "file:"

const unescaped =
  ascii_set_where(c => c is 'a'..='z' | 'A'..='Z' | '0'..='9' | '-' | '.' | '_' | '~' | '/')

// Any other kind of URI stays as it is.
pub fn canonical(uri: Str) -> Text {
  rest = uri.strip_prefix(scheme) else return uri
  scheme + unescape(rest).percent_encode(unescaped)
}

// Spells a path, or a part of one, for a URI. Its names needn't be UTF-8.
pub fn encode_path(path: Str) -> Text { system.raw_name_bytes(path).percent_encode(unescaped) }

pub fn decode_path(encoded: Str) -> Text { system.decode_file_name(unescape(encoded)) }

// A `%` that doesn't begin an escape stands for itself.
fn unescape(text: [u8]) -> List<u8> {
  var bytes = List<u8>(), rest = text
  while rest.first() is some(byte) {
    if byte == '%' and rest.slice(0, 3)?.percent_decode() is some(decoded) {
      bytes.extend(decoded)
      rest = rest[3..]
    } else {
      bytes.push(byte)
      rest = rest[1..]
    }
  }

  bytes
}
