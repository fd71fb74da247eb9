// The text of one file. It's kept as lines that have already been parsed, which a copy shares, so
// an edit is quick and work on the version before it can carry on.
import json { Json }
import ./syntax { Statement }

// Both count from 0, and `character` counts UTF-16 code units.
pub data Position is Json { line: Size, character: Size }

pub data Range is Json { start: Position, end: Position }

// With no range, it replaces the whole text.
pub data Change is Json { range: Range? = none, text: Text }

pub type BadChange = backwards | splits_character | too_large

// How much some text counts toward the quota.
pub data Usage { bytes: Int = 0, lines: Int = 0, names: Int = 0 }

// What one editor's files may add up to.
pub const quota: Usage = Usage { bytes: 8 << 20, lines: 250_000, names: 500_000 }

pub fn Usage.is_within_quota(self) -> Bool {
  @bytes <= quota.bytes and @lines <= quota.lines and @names <= quota.names
}

pub fn Usage.exchange(self, removed: Usage, added: Usage) -> Usage {
  Usage {
    bytes: @bytes - removed.bytes + added.bytes,
    lines: @lines - removed.lines + added.lines,
    names: @names - removed.names + added.names,
  }
}

// `text` includes the line's ending, which is LF, CR LF or CR.
pub type Line { pub readonly text: Text, pub readonly statement: Statement }
  // What's remembered about a line is never out of date.
  claim @statement == syntax.parse(@text)

fn Line.new(text: Str) -> Line { Line { text, statement: syntax.parse(text) } }

// Only the last line has no ending, so there's always at least one.
pub type Document { pub readonly lines: List<Frozen<Line>>, pub readonly usage: Usage }

pub fn Document.empty() -> Document {
  Document { lines: [Frozen.of(Line(""))], usage: Usage { lines: 1 } }
}

pub fn Document.of(text: Str) -> Document {
  var document = Document.empty()
  document.apply(Change { text })
  document
}

pub fn Document.apply(edit self, change: Change) {
  range = change.range else return @replace_lines(0, @lines.size, change.text)
  start = @locate(range.start)
  end = @locate(range.end)
  if (end.line, end.offset) < (start.line, start.offset) { fail BadChange.backwards }
  text = @lines[start.line].text[..start.offset] + change.text + @lines[end.line].text[end.offset..]

  // An LF that lands just after a CR becomes part of that line's ending.
  if start.line > 0 and @lines[start.line - 1].text.ends_with("\r") {
    @replace_lines(start.line - 1, end.line + 1, @lines[start.line - 1].text + text)
  } else {
    @replace_lines(start.line, end.line + 1, text)
  }
}

fn Document.replace_lines(edit self, from: Size, to: Size, text: Str) {
  if text.size > quota.bytes { fail BadChange.too_large }
  var pieces = split_lines(text)

  // Unless the text ends the file, it ends with a line ending, and the next line follows that.
  if to < @lines.size { pieces.pop() }
  if pieces.size > quota.lines { fail BadChange.too_large }
  added = pieces.map(piece => Frozen.of(Line(piece)))
  usage = @usage.exchange(usage_of(@lines[from..to]), usage_of(added))
  if not usage.is_within_quota() { fail BadChange.too_large }
  @lines.replace_range(from, to, added)
  @usage = usage
}

fn usage_of(lines: [Frozen<Line>]) -> Usage {
  Usage {
    bytes: lines.sum(line => line.text.size),
    lines: lines.size,
    names: lines.sum(line => line.statement.names.size),
  }
}

// Cuts the text after each line ending. The last piece has no ending, and may be empty.
fn split_lines(text: Str) -> List<Str> {
  var pieces = List<Str>(), start = 0
  for at, byte in text.bytes {
    if byte == '\n' or (byte == '\r' and text.get(at + 1) != '\n') {
      pieces.push(text[start..at + 1])
      start = at + 1
    }
  }

  pieces.push(text[start..])
  pieces
}

// A position, with its offset in bytes from the start of its line.
data Place { line: Size, offset: Size }

// As the protocol says, a position past the end of a line or of the file means that end.
fn Document.locate(self, position: Position) -> Place {
  last = @lines.size - 1
  if position.line > last { return Place { line: last, offset: @lines[last].text.size } }
  var offset = 0, column = 0
  for char in syntax.content(@lines[position.line].text).chars {
    if column >= position.character { break }
    offset += char.utf8_size()
    column += if Int(char) > 0xffff { 2 } else { 1 }
  }

  if column > position.character { fail BadChange.splits_character }
  Place { line: position.line, offset }
}
