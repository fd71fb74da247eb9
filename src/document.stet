// The text of one file. It's kept as lines that have already been parsed, which a copy shares, so
// an edit is quick and work on the version before it can carry on.
part document_rules

import json { Json }
import ./paged_list { PagedList }
import ./syntax { Statement }

// Both count from 0, and `character` counts UTF-16 code units.
pub data Position is Json { line: Size, character: Size }

pub data Range is Json { start: Position, end: Position }

// With no range, it replaces the whole text.
pub data Change is Json { range: Range? = none, text: Text }

pub type BadChange = backwards | splits_character | too_large

// How much some text counts toward the quota.
pub data Usage { bytes: Int = 0, lines: Int = 0, names: Int = 0 }

// What one editor's files may add up to.
pub const quota: Usage = Usage { bytes: 8 << 20, lines: 250_000, names: 500_000 }

pub const quota_in_words: Text = "{quota.bytes} bytes, {quota.lines} lines or {quota.names} names"

pub fn Usage.is_within_quota(self) -> Bool {
  @bytes <= quota.bytes and @lines <= quota.lines and @names <= quota.names
}

pub fn Usage.exchange(self, removed: Usage, added: Usage) -> Usage {
  Usage {
    bytes: @bytes - removed.bytes + added.bytes,
    lines: @lines - removed.lines + added.lines,
    names: @names - removed.names + added.names,
  }
}

// `text` includes the line's ending, which is LF, CR LF or CR.
pub type Line { pub readonly text: Text, is_first: Bool, pub readonly statement: Statement }
  // What's remembered about a line is never out of date.
  claim @statement == syntax.parse(@text, @is_first)

  // Its names are in order, and each is at its columns.
  claim syntax.are_in_order(@statement.names)
  claim every name in @statement.names {
    syntax.is_at_columns(name, utf16_of_utf8(syntax.content(@text)))
  }

fn Line.new(text: Str, is_first: Bool) -> Line {
  claim result.text == text and result.is_first == is_first

  Line { text, is_first, statement: syntax.parse(text, is_first) }
}

// Only the last line has no ending, so there's always at least one.
pub type Document { pub readonly lines: PagedList<Frozen<Line>>, pub readonly usage: Usage }
  // The lines depend only on the text, and not on the edits that led to it.
  claim is_cut_into_lines(@lines.items())
  claim every at, line in @lines.items() { line.is_first == (at == 0) }

pub fn Document.empty() -> Document {
  Document { lines: PagedList.of([Frozen.of(Line("", is_first: true))]), usage: Usage { lines: 1 } }
}

pub fn Document.of(text: Str) -> Document {
  claim if succeeds { text_of(result.lines.items()) == text.bytes }

  var document = Document.empty()
  document.apply(Change { text })
  document
}

// A rename can have many changes for one long line, so a run of them has it parsed only once.
pub fn Document.apply_all(edit self, changes: [Change]) {
  claim if succeeds {
    text_of(@lines.items()) == changed_in_order(text_of(old @lines.items()), changes)
  }

  var done: Size = 0
  while changes.get(done) is some(first) {
    invariant done <= changes.size
    invariant text_of(@lines.items())
      == changed_in_order(text_of(old @lines.items()), changes[..done])

    if first.range?.start.line is some(line) and line < @lines.size and first.is_inside(line) {
      var text = copy @lines.at(line).text, cursor = Cursor {}
      while changes.get(done) is some(change) and change.is_inside(line) {
        invariant done <= changes.size and fits(@lines.items(), line, text)
        invariant cursor.is_in(syntax.content(text))
        invariant with_line(@lines.items(), line, text)
          == changed_in_order(text_of(old @lines.items()), changes[..done])

        @change_line(line, edit text, edit cursor, change)
        done += 1
      }

      @replace_lines(line, line + 1, text)
    } else {
      @apply(first)
      done += 1
    }
  }
}

// Whether it's all on this line, and can't split it or join it to another. One at column 0 could:
// if it leaves just the line's LF, that joins a CR which ends the line before.
fn Change.is_inside(self, line: Size) -> Bool {
  @range is some(range)
    and range.start.line == line
    and range.end.line == line
    and range.start.character > 0
    and not (@text.has('\n') or @text.has('\r'))
}

// Changes a text that's going to replace a line, and leaves the cursor where the change begins.
fn Document.change_line(self, line: Size, edit text: Text, edit cursor: Cursor, change: Change) {
  proved require change.is_inside(line) and fits(@lines.items(), line, text)
  proved require cursor.is_in(syntax.content(text))
  claim if succeeds {
    fits(@lines.items(), line, text) and cursor.is_in(syntax.content(text))
  }

  claim if succeeds {
    with_line(@lines.items(), line, text)
      == changed(with_line(@lines.items(), line, old text), change)
  }

  range = change.range else panic("the change is to the whole file")
  proof offset_with_line(@lines.items(), line, text, range.start.character)
  proof offset_with_line(@lines.items(), line, text, range.end.character)
  cursor.move_to(syntax.content(text), range.end.character)
  end = cursor.offset
  cursor.move_to(syntax.content(text), range.start.character)
  if end < cursor.offset { fail BadChange.backwards }
  prove text.is_boundary(end)
  text.replace_range(cursor.offset, end, change.text)
  prove text.is_boundary(cursor.offset)
}

pub fn Document.apply(edit self, change: Change) {
  // The result is what the same change makes of the plain text.
  claim if succeeds {
    text_of(@lines.items()) == changed(text_of(old @lines.items()), change)
  }

  claim if succeeds { not is_backwards(text_of(old @lines.items()), change) }
  claim if fails :backwards { is_backwards(text_of(old @lines.items()), change) }

  // Neither end of the range splits a character, which `changed` would let pass.
  claim if succeeds and change.range is some(range) {
    (old self).locate(range.start) succeeds and (old self).locate(range.end) succeeds
  }

  range = change.range else return @replace_lines(0, @lines.size, change.text)
  start = @locate(range.start)
  end = @locate(range.end)
  proof cut_at(@lines.items(), start)
  proof cut_at(@lines.items(), end)

  // Places are in the same order as their offsets in the text.
  proof {
    earlier_line(@lines.items(), start, end)
    earlier_line(@lines.items(), end, start)
  }

  if (end.line, end.offset) < (start.line, start.offset) { fail BadChange.backwards }
  first = @lines.at(start.line)
  last = @lines.at(end.line)
  text = first.text[..start.offset] + change.text + last.text[end.offset..]

  // An LF that lands just after a CR becomes part of that line's ending.
  if start.line > 0 and @lines.at(start.line - 1).text.ends_with("\r") {
    @replace_lines(start.line - 1, end.line + 1, @lines.at(start.line - 1).text + text)
  } else {
    @replace_lines(start.line, end.line + 1, text)
  }
}

fn Document.replace_lines(edit self, from: Size, to: Size, text: Str) {
  proved require from < to <= @lines.size
  proved require from == 0 or not is_split_ending(@lines.items()[from - 1].text, text)
  proved require to == @lines.size
    or (text.size > 0
      and ends_line(text, text.size - 1)
      and not is_split_ending(text, @lines.items()[to].text))
  claim if succeeds {
    text_of(@lines.items())
      == text_of(old @lines.items()[..from]) + text.bytes + text_of(old @lines.items()[to..])
  }

  if text.size > quota.bytes { fail BadChange.too_large }
  var pieces = split_lines(text)

  // Unless the text ends the file, it ends with a line ending, and the next line follows that.
  if to < @lines.size { pieces.pop() }
  if pieces.size > quota.lines { fail BadChange.too_large }
  added = List.filled_by(pieces.size, n => Frozen.of(Line(pieces[n], is_first: from + n == 0)))
  prove text_of(added) == text.bytes by {
    flat_map_same(added, line => line.text.bytes, pieces, piece => piece.bytes)
  }

  removed = List.filled_by(to - from, n => @lines.at(from + n))
  usage = @usage.exchange(usage_of(removed), usage_of(added))
  if not usage.is_within_quota() { fail BadChange.too_large }
  proof splice(@lines.items(), from, to, added)
  @lines.replace_range(from, to, added)
  @usage = usage
}

fn usage_of(lines: [Frozen<Line>]) -> Usage {
  Usage {
    bytes: lines.sum(line => line.text.size),
    lines: lines.size,
    names: lines.sum(line => line.statement.names.size),
  }
}

// Cuts the text after each line ending. The last piece has no ending, and may be empty.
fn split_lines(text: Str) -> List<Str> {
  claim result.size > 0 and result.flat_map(piece => piece.bytes) == text.bytes
  claim every i, piece in result { is_line(piece, i == result.size - 1) }
  claim every i in 1..result.size { not is_split_ending(result[i - 1], result[i]) }

  var pieces = List<Str>(), start = 0
  for at, byte in text.bytes {
    invariant 0 <= start <= at and pieces.flat_map(piece => piece.bytes) == text.bytes[..start]
    invariant every k in start..at { not ends_line(text, k) }

    if byte == '\n' or (byte == '\r' and text.get(at + 1) != '\n') {
      pieces.push(text[start..at + 1])
      start = at + 1
    }
  }

  pieces.push(text[start..])
  pieces
}

// A position, with its offset in bytes from the start of its line.
data Place { line: Size, offset: Size }

// As the protocol says, a position past the end of a line or of the file means that end.
fn Document.locate(self, position: Position) -> Place {
  claim if succeeds {
    result.line < @lines.size
      and result.offset <= syntax.content(@lines.items()[result.line].text).size
  }

  claim if succeeds {
    text_before(@lines.items(), result).size
      == offset_of(text_of(@lines.items()), position.line, position.character)
  }

  proof offset_by_lines(@lines.items(), position.line, position.character)
  last = @lines.size - 1
  if position.line > last {
    return Place { line: last, offset: @lines.at(last).text.size }
  }

  var cursor = Cursor {}
  cursor.move_to(syntax.content(@lines.at(position.line).text), position.character)
  Place { line: position.line, offset: cursor.offset }
}

// A place on a line, in bytes and in UTF-16 code units.
data Cursor { offset: Size = 0, column: Size = 0 }

// It takes time only for the text that it passes.
fn Cursor.move_to(edit self, content: Str, character: Size) {
  proved require @is_in(content)
  claim if succeeds {
    @is_in(content) and @offset == size_of_units(content, character)
  }

  while @column > character {
    invariant @is_in(content)

    // It has to pass at least one whole character.
    stride = content[..@offset].last_bytes(@column - character + 3)
    proof utf16_join(content[..@offset - stride.size], stride)
    @offset -= stride.size
    @column -= stride.utf16_size()
  }

  while @column < character and @offset < content.size {
    invariant @is_in(content)

    // No character has more code units than bytes, so only a step of one character can go too far.
    rest = content[@offset..]
    safe = rest.first_bytes(character - @column)
    stride = if safe.is_empty() { rest.first_chars(1) } else { safe }
    proof utf16_join(content[..@offset], stride)
    @offset += stride.size
    @column += stride.utf16_size()
  }

  if @column > character { fail BadChange.splits_character }
  proof stride_over(content[..@offset], content[@offset..], character)
}
