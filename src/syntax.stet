// Reads one line of a settings file. A line's meaning depends only on its text and on whether it's
// the file's first, so an edit only has to read the lines that it touches.
//
// A line with a mistake still gives the names that can be made out in it. That way one slip is
// reported once, and a search doesn't miss a reference that's half typed.

pub const byte_order_mark = "\u{feff}"
const blanks = ascii_set(" \t")
const name_bytes = ascii_set_where(c => c is 'a'..='z' | 'A'..='Z' | '0'..='9' | '_' | '-')

// Between `${` and a dot, this isn't the name of a section.
pub const environment = "env"

// What a name does on its line.
pub type Role =
  | section    // `a` in `[a : b]`. Its text is empty if the header has no name.
  | parent     // `b` in `[a : b]`
  | key        // `a` in `a = 1`
  | reference  // `a` in `${a}`
  | qualifier  // `a` in `${a.b}`
  | member     // `b` in `${a.b}`, which always comes just after its qualifier
  | variable   // `env` or `b` in `${env.b}`, which refer to nothing in the files

// Columns count UTF-16 code units, as the protocol does.
pub data Columns { start: Size, end: Size }

pub data Name { role: Role, text: Text, columns: Columns }

pub table Expected | description: Str {
  section_name     | "a section's name"
  parent_name      | "the name of the section to inherit from"
  bracket          | "']'"
  line_end         | "the end of the line"
  setting_name     | "a setting's name"
  equals           | "'='"
  brace            | "'}'"
}

pub data Slip { expected: Expected, columns: Columns }

// A line's names in order, and its first mistake.
pub data Statement { names: List<Name> = [], slip: Slip? = none }

pub fn is_name(text: Str) -> Bool {
  not text.is_empty() and text.bytes.all(c => name_bytes.has(c))
}

// Returns a line without its line ending.
pub fn content(line: Str) -> Str { line.trim_suffix("\n").trim_suffix("\r") }

// Whether each name begins where the one before it ends, or later.
pub spec fn are_in_order(names: [Name]) -> Bool {
  opaque

  (every name in names {
    name.columns.start + utf16_of_utf8(name.text).size == name.columns.end
  })
    and every j in 0..names.size {
      every i in 0..j { names[i].columns.end <= names[j].columns.start }
    }
}

// Whether a name is just what a line has at its columns.
pub spec fn is_at_columns(name: Name, units: [u16]) -> Bool {
  opaque

  name.columns.start <= name.columns.end <= units.size
    and units[name.columns.start..name.columns.end] == utf16_of_utf8(name.text)
}

pub fn parse(line: Str, is_first: Bool) -> Statement {
  claim never panics
  claim terminates
  claim are_in_order(result.names)
  claim every name in result.names { is_at_columns(name, utf16_of_utf8(content(line))) }

  // `${env.a}` is never taken to name a section.
  claim every name in result.names { not (name.role is :qualifier and name.text == "env") }

  var scanner = Scanner { rest: content(line), units: proof_only(utf16_of_utf8(content(line))) }
  if is_first { _ = scanner.accept(byte_order_mark) }
  scanner.skip_blanks()
  if scanner.accept("[") {
    scanner.read_header()
  } else if not scanner.is_at_end() {
    scanner.read_setting()
  }

  take scanner.statement
}

// `units` is the whole line, in UTF-16.
type Scanner {
  rest: Str,
  column: Size = 0,
  statement: Statement = Statement {},
  units: ProofOnly<List<u16>>,
}
  claim @column <= @units.size and @units[@column..] == utf16_of_utf8(@rest)
  claim are_in_order(@statement.names)
  claim every name in @statement.names {
    name.columns.end <= @column and is_at_columns(name, @units)
  }

  claim every name in @statement.names { not (name.role is :qualifier and name.text == "env") }

  claim every method { @units == old @units and @rest.size <= old @rest.size }

fn Scanner.read_header(edit self) {
  @skip_blanks()
  if not @read_name(:section) {
    // It still ends the section above, whose settings those below mustn't join.
    @statement.names.push(Name { role: :section, text: "", columns: @columns_of("") })
    @report(:section_name)
  }

  @skip_blanks()
  if @accept(":") {
    @skip_blanks()
    if not @read_name(:parent) { @report(:parent_name) }
    @skip_blanks()
  }

  if not @accept("]") { @report(:bracket) }
  @skip_blanks()
  if not @is_at_end() { @report(:line_end) }
}

fn Scanner.read_setting(edit self) {
  if not @read_name(:key) { @report(:setting_name) }
  @skip_blanks()
  if not @accept("=") { @report(:equals) }
  while @rest.find('$') is some(at) {
    decreases @rest.size

    @advance(at)
    if @accept(`${`) { @read_reference() } else if not @accept("$$") { @advance(1) }
  }
}

fn Scanner.read_reference(edit self) {
  size = @name_size()
  is_qualified = @rest.get(size) == '.'
  is_variable = is_qualified and @rest[..size] == environment
  first: Role = if is_variable { :variable } else if is_qualified { :qualifier } else { :reference }
  second: Role = if is_variable { :variable } else { :member }
  if not @read_name(first) { return @report(:setting_name) }
  if @accept(".") and not @read_name(second) { return @report(:setting_name) }
  if not @accept("}") { @report(:brace) }
}

fn Scanner.read_name(edit self, role: Role) -> Bool {
  proved require role is not :qualifier or @rest[..@name_size()] != environment

  text = @rest[..@name_size()]
  if text.is_empty() { return false }
  columns = @columns_of(text)
  @advance(text.size)
  @statement.names.push(Name { role, text, columns })
  true
}

// Notes a mistake at the next character, unless the line already has one.
fn Scanner.report(edit self, expected: Expected) {
  if @statement.slip is none {
    @statement.slip = Slip { expected, columns: @columns_of(@unexpected()) }
  }
}

// The next character, or a whole run of those that aren't ASCII. A character that an editor sent in
// two halves is kept as two U+FFFDs, and has to be marked just as if it had come whole.
fn Scanner.unexpected(self) -> Str {
  run = @rest.bytes.find_where(byte => byte < 0x80) else @rest.size
  @rest.first_bytes(max(run, 1))
}

fn Scanner.name_size(self) -> Size { @rest.bytes.skip(0, name_bytes) }

fn Scanner.columns_of(self, next: Str) -> Columns {
  Columns { start: @column, end: @column + next.utf16_size() }
}

fn Scanner.is_at_end(self) -> Bool { @rest.is_empty() or @rest.starts_with("#") }

fn Scanner.skip_blanks(edit self) { @advance(@rest.bytes.skip(0, blanks)) }

fn Scanner.accept(edit self, text: Str) -> Bool {
  if not @rest.starts_with(text) { return false }
  @advance(text.size)
  true
}

fn Scanner.advance(edit self, size: Size) {
  claim @statement == old @statement
    and @column == old @column + utf16_of_utf8((old @rest)[..size]).size
  claim @units[old @column..@column] == utf16_of_utf8((old @rest)[..size])

  @column += @rest[..size].utf16_size()
  proof utf16_join(@rest[..size], @rest.bytes[size..])
  @rest = @rest[size..]
}
