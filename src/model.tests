// Writes settings files, and works out from the rules in README.md what the server has to say of
// them. It knows where each name is because it put it there, and shares no code with the server.

pub type Word = a | bb | ccc | env

// None of these is a reference, or a name.
const fillers: List<Text> = ["a", "😀", "é ", "$$", `$${a}`, "$5", " # ", "[a]", "a.b=", "\{a}"]
const gaps: List<Text> = ["", " ", "\t "]
const endings: List<Text> = ["\n", "\r\n", "\r"]

type Filler = Int where 0 <= it < fillers.size
type Gap = Int where 0 <= it < gaps.size
type Ending = Int where 0 <= it < endings.size
type Part = filler(Filler) | reference(Word) | qualified(Word, Word)
type Parts = List<Part> where it.size <= 3

type Statement =
  | header(Word, parent: Word?)
  | setting(Word, Parts)
  | unclosed_header(Word)
  | nameless_header
  | unclosed_reference(key: Word, Word)
  | comment

pub data Row { statement: Statement, gap: Gap, ending: Ending }
pub type Rows = List<Row> where it.size <= 6
pub data Draft { has_byte_order_mark: Bool, rows: Rows }

pub type Use = header | parent | key | reference | qualifier | member | variable

pub data Span { uri: Text, line: Int, start: Int, end: Int }

pub fn Span.text(self) -> Text { "{@uri} {@line}:{@start}-{@end}" }

pub data Token { use: Use, word: Text, section: Int, is_above_headers: Bool, span: Span }

pub data Model {
  texts: Map<Text, Text> = Map(),
  tokens: List<Token> = [],
  slips: List<(Span, Text)> = [],
}

type Writer {
  model: Model = Model {},
  uri: Text = "",
  line: Int = 0,
  text: Text = "",  // of the current line
  section: Int = 0,
  is_above_headers: Bool = true,
}

// The files have to be in order of their URIs.
pub fn Model.of(files: [(Text, Draft)]) -> Model {
  var writer = Writer {}
  for (uri, draft) in files {
    writer = Writer { model: writer.model, uri, section: writer.section + 1 }
    var text = ""
    for row in draft.rows {
      writer.text = if draft.has_byte_order_mark and text.is_empty() { "\u{feff}" } else { "" }
      writer.text.add(gaps[row.gap])
      writer.write(row.statement, gaps[row.gap])
      text.add(writer.text + endings[row.ending])
      writer.line += 1
    }

    writer.model.texts[uri] = text
  }

  writer.model
}

fn Writer.write(edit self, statement: Statement, gap: Str) {
  if statement is :header(_, _) | :unclosed_header(_) | :nameless_header {
    @section += 1
    @is_above_headers = false
  }

  match statement {
    :header(name, parent) => {
      @name("[{gap}", :header, name, gap)
      if parent is some(base) { @name(":{gap}", :parent, base, gap) }
      @text.add(if gap.is_empty() { "]" } else { `] # ${a}` })
    }
    :setting(key, parts) => {
      @name("", :key, key, "{gap}={gap}")
      for part in parts {
        match part {
          :filler(filler) => @text.add(fillers[filler])
          :reference(name) => @name(`${`, :reference, name, "}")
          :qualified(:env, name) => {
            @name(`${`, :variable, :env, ".")
            @name("", :variable, name, "}")
          }
          :qualified(section, name) => {
            @name(`${`, :qualifier, section, ".")
            @name("", :member, name, "}")
          }
        }
      }
    }
    :unclosed_header(name) => {
      @name("[", :header, name, "")
      @slip("']'", "")
    }
    :nameless_header => {
      @text.add("[")
      @slip("a section's name", "]")
    }
    :unclosed_reference(key, name) => {
      @name("", :key, key, "=")
      @name(`${`, :reference, name, "")
      @slip("'}'", "😀")
    }
    :comment => @text.add(`#[a] a = ${b}`)
  }
}

fn Writer.add(edit self, text: Str) -> Span {
  start = @text.to_utf16().size
  @text.add(text)
  Span { uri: @uri, line: @line, start, end: @text.to_utf16().size }
}

fn Writer.name(edit self, before: Str, use: Use, name: Word, after: Str) {
  @text.add(before)
  word = name.name
  span = @add(word)
  @model.tokens.push(Token {
    use,
    word,
    section: @section,
    is_above_headers: @is_above_headers,
    span,
  })

  @text.add(after)
}

fn Writer.slip(edit self, expected: Str, found: Str) {
  span = @add(found)
  @model.slips.push((span, "syntax: Expected {expected}."))
}

fn Model.find_all(self, test: fn(Token) -> Bool) -> List<Int> {
  List.filled_by(@tokens.size, at => at).filter(at => test(@tokens[at]))
}

fn Model.section_named(self, word: Str) -> Int? {
  @tokens.first_where(token => token.use is :header and token.word == word)?.section
}

// What a section inherits from, nearest first. That includes itself if it's in a circle.
fn Model.ancestors(self, section: Int) -> List<Int> {
  var found = List<Int>()
  while @tokens.first_where(
    token => token.use is :parent and token.section == (found.last() else section)
  ) is some(parent)
      and @section_named(parent.word) is some(next)
      and not found.has(next) {
    found.push(next)
  }

  found
}

// The headers or keys that a token could mean, nearest first.
pub fn Model.definitions(self, at: Int) -> List<Int> {
  Token { use, word, section, .. } = @tokens[at]
  if use is :variable { return [] }
  if use is :header | :parent | :qualifier {
    return @find_all(token => token.use is :header and token.word == word)
  }

  start = if use is :member { @section_named(@tokens[at - 1].word) else return [] } else { section }
  owners = [start] + @ancestors(start)
  owners.flat_map(
    owner => @find_all(token => token.use is :key and token.word == word and token.section == owner)
  )
}

// The tokens for the same section or setting as this one.
pub fn Model.same_as(self, at: Int) -> List<Int> {
  ours = @definitions(at)
  @find_all(_ => true).filter(other => @definitions(other).any(each => ours.has(each)))
}

// Whether any token could mean something else after a rename.
pub fn Model.changes_meaning(self, at: Int, new_name: Str) -> Bool {
  var renamed = copy self
  for other in @same_as(at) { renamed.tokens[other].word = new_name }
  if renamed.tokens.any(token => token.use is :qualifier and token.word == "env") { return true }
  @find_all(_ => true).any(other => renamed.definitions(other) != @definitions(other))
}

fn Model.mistake(self, at: Int) -> Text? {
  Token { use, word, section, is_above_headers, .. } = @tokens[at]
  nearest = @definitions(at).first()
  match use {
    :header if nearest != at => "duplicate_section: There's already a section named '{word}'."
    :parent | :qualifier if nearest is none => "missing_section: There's no section named '{word}'."
    :parent if @ancestors(section).has(section) => {
      "circular_inheritance: Inheriting from '{word}' leads back to this section."
    }
    :key if is_above_headers => "outside_section: '{word}' needs a [section] header above it."
    :key if nearest != at => "duplicate_setting: This section already sets '{word}'."
    :reference if nearest is none => "missing_setting: This section has no setting named '{word}'."
    :member if nearest is none and @section_named(@tokens[at - 1].word) is not none => {
      "missing_setting: Section '{@tokens[at - 1].word}' has no setting named '{word}'."
    }
    else => none
  }
}

// A file's mistakes, in the order that they're written in.
pub fn Model.mistakes(self, uri: Str) -> List<Text> {
  named = @find_all(_ => true).filter_map(at => (copy @tokens[at].span, try @mistake(at)))
  (named + @slips)
    .filter(((span, _)) => span.uri == uri)
    .sorted_by(((span, _)) => (span.line, span.start))
    .map(((span, mistake)) => "{span.text()} {mistake}")
}

// The first mistake that stops a rename.
pub fn Model.blocker(self) -> Span? {
  headers = @find_all(token => token.use is :header).filter(at => @definitions(at).first() != at)
  parents = @find_all(token => token.use is :parent).filter(at => @definitions(at).is_empty())
  spans = (headers + parents).map(at => @tokens[at].span) + @slips.map(((span, _)) => span)
  spans.min_by(span => (span.uri[..], span.line))
}

// The files after each mistake that stops a rename has been fixed. Their other mistakes stay.
pub fn Model.of_mended(files: [(Text, Draft)]) -> Model {
  var drafts = copy files
  while Model.of(drafts).blocker() is some(span) {
    file = drafts.find_where(((uri, _)) => uri == span.uri) else panic("no such file")
    edit row = drafts[file].1.rows[span.line]
    row.statement = if row.statement is :header(name, some(_)) {
      :header(name, none)
    } else {
      :comment
    }
  }

  Model.of(drafts)
}
