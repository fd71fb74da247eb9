fn Document.texts(self) -> List<Text> { @lines.list().map(line => line.text) }

fn change(from: (Size, Size), to: (Size, Size), text: Str) -> Change {
  start = Position { line: from.0, character: from.1 }
  Change { range: Range { start, end: Position { line: to.0, character: to.1 } }, text }
}

fn edited(text: Str, from: (Size, Size), to: (Size, Size), inserted: Str) -> List<Text> {
  var document = Document.of(text)
  document.apply(change(from, to, inserted))
  document.texts()
}

expect Document.of("a\nb\r\nc\r").texts() == ["a\n", "b\r\n", "c\r", ""]
expect edited("ab\ncd\nef", (0, 1), (2, 1), "x\ny") == ["ax\n", "yf"]
expect edited("😀é\r\nb", (0, 2), (0, 99), "x") == ["😀x\r\n", "b"]
expect edited("a", (7, 0), (7, 0), "b") == ["ab"]
expect edited("a\rb\nc", (1, 0), (1, 1), "") == ["a\r\n", "c"]
expect edited("a\nb", (0, 1), (0, 1), "\r") == ["a\r\n", "b"]
expect edited("ab", (0, 1), (0, 0), "") fails :backwards
expect edited("😀", (0, 1), (0, 2), "") fails :splits_character

expect Document.of("#".repeat(quota.bytes + 1)) fails :too_large
expect Document.of("\n".repeat(quota.lines)) fails :too_large

test "a file may have as many lines as the quota, and no more" {
  var document = Document.of("\n".repeat(quota.lines - 1))
  expect document.apply(change((0, 0), (0, 0), "\n")) fails :too_large
  expect document.lines.size == quota.lines
}

// The model is one array of UTF-16 code units, as in an editor. This walks it to a position.
fn model_offset(units: [u16], line: Int, character: Int) -> Int {
  var at = 0, lines_passed = 0
  while lines_passed < line and at < units.size {
    if units[at] == 13 and units.get(at + 1) == 10 { at += 1 }
    if units[at] is 10 | 13 { lines_passed += 1 }
    at += 1
  }

  for _ in 0..character {
    if at < units.size and units[at] is not 10 | 13 { at += 1 }
  }

  at
}

const mark = "\u{feff}"
const pieces: List<Text> = ["\n", "\r", "\r\n", "a", "é", "😀", "[s]", `k=${k}`, mark]

type Piece = Int where 0 <= it < pieces.size
type Small = Int where 0 <= it <= 4
data Step { from: (Small, Small), lines: Small, character: Small, inserted: List<Piece> }

test "edits give the editor's text, and the same document as opening it" (steps: List<Step>) {
  var document = Document.empty(), units = List<u16>()
  for step in steps {
    text = step.inserted.map(piece => pieces[piece]).join("")
    to = (step.from.0 + step.lines / 2, step.character)
    next = change((step.from.0, step.from.1), (to.0, to.1), text)
    start = model_offset(units, step.from.0, step.from.1)
    end = model_offset(units, to.0, to.1)
    if [start, end].any(at => units.get(at) is some(0xdc00..=0xdfff)) {
      expect document.apply(next) fails :splits_character
    } else if end < start {
      expect document.apply(next) fails :backwards
    } else {
      document.apply(next)
      units.replace_range(start, end, text.to_utf16())
    }

    whole = document.texts().join("")
    expect whole.to_utf16() == units
    opened = Document.of(whole)
    expect document.lines.list() == opened.lines.list() and document.usage == opened.usage
  }
}

// Most of these stay on the line before, so that there are runs of them.
data Splice { new_line: Small?, start: Small, end: Small, inserted: Piece? }

test "changes that are applied together do just what they would one at a time" (
  chosen: List<Piece>,
  splices: List<Splice>,
) {
  var apart = Document.of(chosen.map(piece => pieces[piece]).join(""))
  opened = copy apart
  var changes = List<Change>(), line: Size = 0
  for splice in splices {
    line = splice.new_line else line
    next = change(
      (line, splice.start),
      (line, splice.end),
      splice.inserted.map(piece => pieces[piece]) else "",
    )
    var together = copy opened
    apart.apply(next) catch refusal {
      expect together.apply_all(changes + [next]) fails found and found == refusal
      continue
    }

    changes.push(next)
    together.apply_all(changes)
    expect together.lines.list() == apart.lines.list() and together.usage == apart.usage
  }
}

// The names and syntax mistakes in a text. The first line's columns are counted from `margin`.
fn meaning(text: Str, margin: Int = 0) -> List<Text> {
  var found = List<Text>()
  for at, line in Document.of(text).lines.list() {
    var parts = line.statement.names.map(name => ("{name.role.name} {name.text}", name.columns))
    if line.statement.slip is some(slip) { parts.push(("no {slip.expected.name}", slip.columns)) }
    from = if at == 0 { margin } else { 0 }
    for (what, columns) in parts {
      found.push("{at}:{columns.start - from}-{columns.end - from} {what}")
    }
  }

  found
}

test "a byte-order mark at the front only takes a column, and any other is like any character" (
  start: Text,
  chosen: List<Piece>,
) {
  text = each("", " ", "#", "[", start[..]) + chosen.map(piece => pieces[piece]).join("")
  ordinary = meaning(text.replace(mark, "é"))
  expect meaning(mark + text, margin: 1) == ordinary
  if not text.starts_with(mark) { expect meaning(text) == ordinary }
}
