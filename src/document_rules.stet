// What it means for a document to be cut into lines, and the proof that there's only one way to.
part of document

// However two documents were edited, if they have the same text, then they have the same names and
// syntax mistakes on the same lines.
pub proof fn history_is_ignored(a: Document, b: Document) {
  require text_of(a.lines.items()) == text_of(b.lines.items())
  claim identical(a.lines.items(), b.lines.items())

  one_way_to_cut(a.lines.items(), b.lines.items())
}

pub spec fn text_of(lines: [Frozen<Line>]) -> [u8] { lines.flat_map(line => line.text.bytes) }

// What the protocol says that a change does to a plain text.
pub spec fn changed(text: [u8], change: Change) -> [u8] {
  range = change.range else return change.text.bytes
  start = offset_of(text, range.start.line, range.start.character)
  end = offset_of(text, range.end.line, range.end.character)
  text[..start] + change.text.bytes + text[end..]
}

// What some changes make of a plain text, one after another.
pub spec fn changed_in_order(text: [u8], changes: [Change]) -> [u8] {
  last = changes.last() else return text
  changed(changed_in_order(text, changes[..changes.size - 1]), last)
}

spec fn is_backwards(text: [u8], change: Change) -> Bool {
  change.range is some(range)
    and offset_of(text, range.end.line, range.end.character)
      < offset_of(text, range.start.line, range.start.character)
}

// How many bytes of a plain text come before a position.
spec fn offset_of(text: [u8], line: Int, character: Int) -> Int {
  decreases text.size
  claim 0 <= result <= text.size

  ending = first_ending(text)
  if line <= 0 { return size_of_units(text[..ending], character) }
  if ending == text.size { return text.size }
  next = ending + if text[ending] == '\r' and text.get(ending + 1) == '\n' { 2 } else { 1 }
  next + offset_of(text[next..], line - 1, character)
}

spec fn first_ending(text: [u8]) -> Int {
  text.find_where(byte => byte == '\r' or byte == '\n') else text.size
}

// How many bytes the first UTF-16 code units of a text take. A character of four bytes has two.
spec fn size_of_units(text: [u8], units: Int) -> Int {
  decreases text.size
  claim 0 <= result <= text.size

  if units <= 0 or text.is_empty() or not utf8_whole(text, 0) { return 0 }
  size = utf8_width(text[0])
  size + size_of_units(text[size..], units - if size == 4 { 2 } else { 1 })
}

spec fn Cursor.is_in(self, content: Str) -> Bool {
  @offset <= content.size
    and content.is_boundary(@offset)
    and @column == utf16_of_utf8(content.bytes[..@offset]).size
}

spec fn text_before(lines: [Frozen<Line>], place: Place) -> [u8] {
  text_of(lines[..place.line]) + lines[place.line].text.bytes[..place.offset]
}

spec fn text_after(lines: [Frozen<Line>], place: Place) -> [u8] {
  lines[place.line].text.bytes[place.offset..] + text_of(lines[place.line + 1..])
}

// Whether a line ending stops at this byte.
spec fn ends_line(text: [u8], at: Int) -> Bool {
  text.get(at) == '\n' or (text.get(at) == '\r' and text.get(at + 1) != '\n')
}

spec fn is_line(text: [u8], is_last: Bool) -> Bool {
  (is_last or text.size > 0)
    and every at in 0..text.size { ends_line(text, at) == (not is_last and at == text.size - 1) }
}

// Whether a cut between these would fall inside a CR LF.
spec fn is_split_ending(before: [u8], after: [u8]) -> Bool {
  before.last() == '\r' and after.first() == '\n'
}

spec fn is_cut_into_lines(lines: [Frozen<Line>]) -> Bool {
  lines.size > 0
    and (every i, line in lines { is_line(line.text, i == lines.size - 1) })
    and every i in 1..lines.size { not is_split_ending(lines[i - 1].text, lines[i].text) }
}

// Whether a text could replace a line, and leave the others as they are.
spec fn fits(lines: [Frozen<Line>], at: Int, text: [u8]) -> Bool {
  0 <= at < lines.size
    and is_line(text, at == lines.size - 1)
    and (at == 0 or not is_split_ending(lines[at - 1].text, text))
    and (at == lines.size - 1 or not is_split_ending(text, lines[at + 1].text))
}

spec fn with_line(lines: [Frozen<Line>], at: Int, text: [u8]) -> [u8] {
  text_of(lines[..at]) + text + text_of(lines[at + 1..])
}

proof fn one_way_to_cut(a: [Frozen<Line>], b: [Frozen<Line>]) {
  require is_cut_into_lines(a), is_cut_into_lines(b), text_of(a) == text_of(b)
  claim a.size == b.size and every i in 0..a.size { a[i].text == b[i].text }

  first_line_ends(a)
  first_line_ends(b)
  if a.size > 1 { one_way_to_cut(a[1..], b[1..]) }
}

proof fn first_line_ends(lines: [Frozen<Line>]) {
  require is_cut_into_lines(lines)
  claim text_of(lines) == lines[0].text.bytes + text_of(lines[1..])
  claim every at in 0..lines[0].text.size {
    ends_line(text_of(lines), at) == (lines.size > 1 and at == lines[0].text.size - 1)
  }
}

// Counting through a document's lines finds the same place as counting through its plain text.
proof fn offset_by_lines(lines: [Frozen<Line>], line: Int, character: Int) {
  require is_cut_into_lines(lines), line >= 0
  claim offset_of(text_of(lines), line, character)
    == if line < lines.size {
      text_of(lines[..line]).size + size_of_units(syntax.content(lines[line].text), character)
    } else {
      text_of(lines).size
    }

  first_line_ends(lines)
  text = text_of(lines)
  content = syntax.content(lines[0].text).bytes
  prove first_ending(text) == content.size
  if line > 0 and lines.size > 1 { offset_by_lines(lines[1..], line - 1, character) }
}

// The same holds once a line has been replaced.
proof fn offset_with_line(lines: [Frozen<Line>], at: Int, text: Str, character: Int) {
  require is_cut_into_lines(lines), fits(lines, at, text)
  claim offset_of(with_line(lines, at, text), at, character)
    == text_of(lines[..at]).size + size_of_units(syntax.content(text), character)

  whole = with_line(lines, at, text)
  if at == 0 {
    content = syntax.content(text).bytes
    prove first_ending(whole) == content.size
  } else {
    first = lines[0].text.bytes
    rest = with_line(lines[1..], at - 1, text)
    prove whole == first + rest
    prove not is_split_ending(first, rest) by {
      if at > 1 {
        prove text_of(lines[1..at]) == lines[1].text.bytes + text_of(lines[2..at])
      }
    }

    prove first_ending(whole) == syntax.content(lines[0].text).size
    offset_with_line(lines[1..], at - 1, text, character)
  }
}

// A start that has no more code units than are wanted is taken whole.
proof fn stride_over(start: [u8], rest: [u8], units: Int) {
  require is_utf8(start), utf16_of_utf8(start).size <= units
  decreases start.size
  claim size_of_units(start + rest, units)
    == start.size + size_of_units(rest, units - utf16_of_utf8(start).size)

  if not start.is_empty() {
    size = utf8_width(start[0])
    stride_over(start[size..], rest, units - if size == 4 { 2 } else { 1 })
  }
}

proof fn cut_at(lines: [Frozen<Line>], place: Place) {
  require place.line < lines.size, place.offset <= lines[place.line].text.size
  claim text_before(lines, place) + text_after(lines, place) == text_of(lines)
}

proof fn earlier_line(lines: [Frozen<Line>], a: Place, b: Place) {
  require a.line < lines.size, b.line < lines.size, is_cut_into_lines(lines)
  require a.offset <= syntax.content(lines[a.line].text).size, b.offset <= lines[b.line].text.size
  claim if a.line < b.line { text_before(lines, a).size < text_before(lines, b).size }
}

// Lines that fit their neighbors can replace others.
proof fn splice(lines: [Frozen<Line>], from: Int, to: Int, added: [Frozen<Line>]) {
  require is_cut_into_lines(lines), 0 <= from < to <= lines.size, added.size > 0
  require every i, line in added { is_line(line.text, to == lines.size and i == added.size - 1) }
  require every i in 1..added.size { not is_split_ending(added[i - 1].text, added[i].text) }
  require from == 0 or not is_split_ending(lines[from - 1].text, text_of(added))
  require to == lines.size or not is_split_ending(text_of(added), lines[to].text)

  spec spliced = lines[..from] + added + lines[to..]
  claim is_cut_into_lines(spliced)
  claim text_of(spliced) == text_of(lines[..from]) + text_of(added) + text_of(lines[to..])

  prove text_of(added) == added[0].text.bytes + text_of(added[1..])
}
