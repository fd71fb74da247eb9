// What counts as a mistake. None of this reads what the resolver found.
part of diagnostics

// The mistake that a name is, if any.
spec fn mistake_of(analysis: Analysis, at: Int) -> Mistake? {
  mentions = analysis.outline.mentions
  Mention { role, name, section } = try mentions.get(at)
  is_missing = resolve.is_missing(mentions, at)
  match role {
    :section if resolve.first_header(mentions, name) != at => :duplicate_section
    :parent | :qualifier if is_missing => :missing_section
    :parent if resolve.is_in_circle(mentions, section) => :circular_inheritance
    :key if analysis.top_sections.get(try analysis.sites.get(at)?.file) == section =>
      :outside_section
    :key if resolve.first_key(mentions, section, name) != at => :duplicate_setting
    :reference if is_missing => :missing_setting
    :member if is_missing and not resolve.is_missing(mentions, at - 1) => :missing_setting
    :section | :parent | :key | :reference | :qualifier | :member => none
  }
}

spec fn is_name_mistake(analysis: Analysis, file: Int, range: Range, code: Mistake) -> Bool {
  any at, site in analysis.sites {
    site.file == file and site.range() == range and mistake_of(analysis, at) == code
  }
}

spec fn is_slip(lines: [Frozen<Line>], range: Range) -> Bool {
  lines.get(range.start.line)?.statement.slip is some(slip)
    and range.end.line == range.start.line
    and (range.start.character, range.end.character) == (slip.columns.start, slip.columns.end)
}

pub spec fn is_mistake(analysis: Analysis, file: Int, range: Range, code: Mistake) -> Bool {
  if code is not :syntax { return is_name_mistake(analysis, file, range, code) }
  analysis.files.get(file) is some(found) and is_slip(found.document.lines, range)
}

pub spec fn has_report(found: [Diagnostic], range: Range, code: Mistake) -> Bool {
  found.any(diagnostic => diagnostic.range == range and diagnostic.code == code)
}

spec fn is_reported(by_file: [List<Diagnostic>], site: Site, code: Mistake) -> Bool {
  by_file.get(site.file) is some(found) and has_report(found, site.range(), code)
}

spec fn adds_slips(before: [Diagnostic], after: [Diagnostic], lines: [Frozen<Line>]) -> Bool {
  every range: Range {
    every code: Mistake {
      has_report(after, range, code)
        == (has_report(before, range, code) or (code is :syntax and is_slip(lines, range)))
    }
  }
}
