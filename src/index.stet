// Lists every name in some files, with its place and its section. It's given only the files' lines,
// so it can't depend on their versions, or on the edits that led to them.
import ./document { Line, Position, Range }
import ./resolve { Mention, Outline }
import ./syntax { Columns, Name }

// `file` is an index in the files.
pub data Site { file: Size, line: Size, columns: Columns }

pub fn Site.range(self) -> Range {
  // The claims about answers and diagnostics all call this, so it has its own.
  claim result.start.line == @line and result.end.line == @line
  claim result.start.character == @columns.start and result.end.character == @columns.end

  Range {
    start: Position { line: @line, character: @columns.start },
    end: Position { line: @line, character: @columns.end },
  }
}

pub spec fn Site.is_before(self, other: Site) -> Bool {
  (@file, @line, @columns.end) <= (other.file, other.line, other.columns.start)
}

pub data Index {
  top_sections: List<Size>,  // for each file, the section above its first header
  names: Map<Text, Size>,    // each name's number, which is also its position here
  sites: List<Site>,         // for each mention
  outline: Outline,
}

pub fn Index.of(files: [[Frozen<Line>]]) -> Index {
  claim lists(written_in(files), result.names, result.sites, result.outline.mentions)
  claim result.outline.name_count == result.names.size
  claim result.outline.section_count == sections_in(files)
  claim result.top_sections.size == files.size
  claim every file, top in result.top_sections { top == sections_in(files[..file]) }

  var names = Map<Text, Size>(), mentions = List<Mention>(), sites = List<Site>()
  var top_sections = List<Size>(), section_count: Size = 0
  for file, lines in files {
    spec earlier_files = written_in(files[..file])

    invariant lists(earlier_files, names, sites, mentions)
    invariant section_count == sections_in(files[..file]) and top_sections.size == file

    top_sections.push(section_count)
    spec top = section_count
    section_count += 1
    for line, contents in lines {
      spec earlier_lines = earlier_files + written_in_file(lines[..line], file, top)

      invariant lists(earlier_lines, names, sites, mentions)
      invariant section_count == top + 1 + headers_in(lines[..line])

      spec above = section_count - 1
      for at, name in contents.statement.names {
        spec done = contents.statement.names[..at]

        invariant lists(
          earlier_lines + written_on_line(done, file, line, above),
          names,
          sites,
          mentions,
        )
        invariant section_count == above + 1 + headers_among(done)

        if name.role is :section { section_count += 1 }
        if name.text.is_empty() { continue }
        number = names.get_or_insert(name.text, names.size)
        mentions.push(Mention { role: name.role, name: number, section: section_count - 1 })
        sites.push(Site { file, line, columns: name.columns })
      }
    }
  }

  outline = Outline { mentions, name_count: names.size, section_count }
  Index { top_sections, names, sites, outline }
}

// A name, and where it's written.
pub spec data Written { name: Name, file: Int, line: Int, section: Int }

// Whether there's a mention and a site for each of these names, and no other.
pub spec fn lists(
  written: [Written],
  names: Map<Text, Size>,
  sites: [Site],
  mentions: [Mention],
) -> Bool {
  sites.size == written.size
    and mentions.size == written.size
    and (every at, entry in names.entry_list() { entry.value == at })
    and every at, each in written {
      sites[at].file == each.file
        and sites[at].line == each.line
        and sites[at].columns == each.name.columns
        and mentions[at].role == each.name.role
        and mentions[at].section == each.section
        and names.get(each.name.text) == mentions[at].name
    }
}

// All the names in some files, in order.
pub spec fn written_in(files: [[Frozen<Line>]]) -> [Written] {
  last = files.last() else return []
  earlier = files[..files.size - 1]
  written_in(earlier) + written_in_file(last, earlier.size, sections_in(earlier))
}

spec fn written_in_file(lines: [Frozen<Line>], file: Int, top: Int) -> [Written] {
  last = lines.last() else return []
  earlier = lines[..lines.size - 1]
  written_in_file(earlier, file, top)
    + written_on_line(last.statement.names, file, earlier.size, top + headers_in(earlier))
}

// A header with no name begins a section, but isn't a mention.
spec fn written_on_line(names: [Name], file: Int, line: Int, above: Int) -> [Written] {
  name = names.last() else return []
  earlier = written_on_line(names[..names.size - 1], file, line, above)
  if name.text.is_empty() { return earlier }
  earlier + [Written { name, file, line, section: above + headers_among(names) }]
}

// Each file begins a section, and so does each header.
pub spec fn sections_in(files: [[Frozen<Line>]]) -> Int {
  files.sum(lines => 1 + headers_in(lines))
}

spec fn headers_in(lines: [Frozen<Line>]) -> Int {
  lines.sum(line => headers_among(line.statement.names))
}

spec fn headers_among(names: [Name]) -> Int { names.count(name => name.role is :section) }

// Each of the names is on its line, and they're in order, aren't empty and don't overlap.
pub proof fn names_are_placed(files: [[Frozen<Line>]]) {
  decreases files.size
  claim are_in_order(written_in(files))
  claim every each in written_in(files) {
    0 <= each.file < files.size and is_in(files[each.file], each)
  }

  if files.last() is some(last) {
    earlier = files[..files.size - 1]
    names_are_placed(earlier)
    placed_in_file(last, earlier.size, sections_in(earlier))
  }
}

proof fn placed_in_file(lines: [Frozen<Line>], file: Int, top: Int) {
  decreases lines.size
  claim are_in_order(written_in_file(lines, file, top))
  claim every each in written_in_file(lines, file, top) { each.file == file and is_in(lines, each) }

  if lines.last() is some(last) {
    earlier = lines[..lines.size - 1]
    placed_in_file(earlier, file, top)
    placed_on_line(last.statement.names, file, earlier.size, top + headers_in(earlier))
  }
}

proof fn placed_on_line(names: [Name], file: Int, line: Int, above: Int) {
  require syntax.are_in_order(names)
  decreases names.size
  claim are_in_order(written_on_line(names, file, line, above))
  claim every each in written_on_line(names, file, line, above) {
    each.file == file and each.line == line and names.has(each.name)
  }

  if not names.is_empty() { placed_on_line(names[..names.size - 1], file, line, above) }
}

pub spec fn is_in(lines: [Frozen<Line>], written: Written) -> Bool {
  lines.get(written.line) is some(line) and line.statement.names.has(written.name)
}

pub spec fn are_in_order(written: [Written]) -> Bool {
  every j, later in written {
    later.name.columns.start < later.name.columns.end and every earlier in written[..j] {
      (earlier.file, earlier.line, earlier.name.columns.end)
        <= (later.file, later.line, later.name.columns.start)
    }
  }
}
