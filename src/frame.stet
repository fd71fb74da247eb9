// The protocol's framing: some header lines, an empty line, and then Content-Length bytes of JSON.

pub const max_header_size = 1024
pub const max_body_size = 32 << 20

// Where a frame's body is in the input. The next frame begins at `end`.
pub data Frame { start: Size, end: Size }

pub type BadFrame = bad_header | too_large

// Finds the frame that the input begins with, or returns none if it hasn't all arrived yet.
pub fn first(input: [u8]) -> Frame? {
  claim if succeeds and result is some(frame) { 0 < frame.start <= frame.end <= input.size }

  header_size = input.first_items(max_header_size).find_bytes("\r\n\r\n") else {
    if input.size >= max_header_size { fail BadFrame.bad_header }
    return none
  }

  body_size = content_length(input[..header_size]) else fail BadFrame.bad_header
  if body_size > max_body_size { fail BadFrame.too_large }
  start = header_size + 4
  if body_size > input.size - start { return none }
  Frame { start, end: start + body_size }
}

fn content_length(header: [u8]) -> Size? {
  var lengths = List<Size>()
  for line in (try header.utf8()).lines() {
    (name, rest) = line.cut(':')
    value = try rest
    if name.equals_no_case_ascii("Content-Length") {
      lengths.push(try Size.of(try value.trim().parse_digits(10)))
    }
  }

  [length] = lengths else return none
  length
}

pub fn header_for(body: Str) -> Text { "Content-Length: {body.size}\r\n\r\n" }

pub fn around(body: Str) -> Text { header_for(body) + body }

test "a frame is only found once all of it has arrived" (body: Text, rest: Text) {
  whole = around(body)
  for size in 0..whole.size { expect first(whole.bytes[..size]) is none }
  expect first(whole + rest) == Frame { start: whole.size - body.size, end: whole.size }
}

expect first("Content-Type: x\r\ncontent-length:2\r\n\r\nab") == Frame { start: 37, end: 39 }
expect first("Content-Type: x\r\n\r\n") fails :bad_header
expect first("Content-Length: -1\r\n\r\n") fails :bad_header
expect first("Content-Length: 1\r\nContent-Length: 2\r\n\r\nab") fails :bad_header
expect first("x".repeat(max_header_size)) fails :bad_header
expect first("Content-Length: {max_body_size}\r\n\r\n") is none
expect first("Content-Length: {max_body_size + 1}\r\n\r\n") fails :too_large
