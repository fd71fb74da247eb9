// What counts as a mistake. None of this reads what the resolver found.
part of diagnostics

// However two sets of files were read, opened and edited, if they have the same texts, then the
// same kinds of mistake are reported at the same places.
pub proof fn history_is_ignored(a: Workspace, b: Workspace) {
  require workspace.have_same_texts(a, b)

  claim if Analysis.of(a) returns ours and Analysis.of(b) returns theirs {
    ours.files.map(file => file.key) == theirs.files.map(file => file.key)
      and if find(ours) returns found and find(theirs) returns other {
        are_same_reports(found, other)
      }
  }

  if Analysis.of(a) returns ours and Analysis.of(b) returns theirs {
    workspace.history_is_ignored(a, b)
    prove identical(analysis.lines_of(ours.files), analysis.lines_of(theirs.files))
    prove ours.sites == theirs.sites
      and ours.outline == theirs.outline
      and ours.top_sections == theirs.top_sections
    prove every at in 0..ours.sites.size { mistake_of(ours, at) == mistake_of(theirs, at) }
    prove every file in 0..ours.files.size {
      every range: Range {
        every code: Mistake {
          is_mistake(ours, file, range, code) == is_mistake(theirs, file, range, code)
        }
      }
    }
  }
}

spec fn are_same_reports(a: [List<Diagnostic>], b: [List<Diagnostic>]) -> Bool {
  a.size == b.size and every file in 0..a.size {
    every range: Range {
      every code: Mistake {
        has_report(a[file], range, code) == has_report(b[file], range, code)
      }
    }
  }
}

// An environment variable is never reported as missing.
pub proof fn variable_is_never_missing(analysis: Analysis, found: List<Diagnostic>, at: Size) {
  require at < analysis.sites.size, analysis.outline.mentions[at].role is :variable
  require reports_all(found, analysis, analysis.sites[at].file)

  claim not has_report(found, analysis.sites[at].range(), :missing_section)
  claim not has_report(found, analysis.sites[at].range(), :missing_setting)

  prove mistake_of(analysis, at) is none
}

// The mistake that a name is, if any.
pub spec fn mistake_of(analysis: Analysis, at: Int) -> Mistake? {
  opaque

  mentions = analysis.outline.mentions
  Mention { role, name, section } = try mentions.get(at)
  is_missing = resolve.is_missing(mentions, at)
  match role {
    :section if resolve.first_header(mentions, name) != at => :duplicate_section
    :parent | :qualifier if is_missing => :missing_section
    :parent if resolve.is_in_circle(mentions, section) => :circular_inheritance
    :key if analysis.top_sections.get(try analysis.sites.get(at)?.file) == section =>
      :outside_section
    :key if resolve.first_key(mentions, section, name) != at => :duplicate_setting
    :reference if is_missing => :missing_setting
    :member if is_missing and not resolve.is_missing(mentions, at - 1) => :missing_setting
    :section | :parent | :key | :reference | :qualifier | :member | :variable => none
  }
}

spec fn is_name_mistake(analysis: Analysis, file: Int, range: Range, code: Mistake) -> Bool {
  any at, site in analysis.sites {
    site.file == file and site.range() == range and mistake_of(analysis, at) == code
  }
}

spec fn is_slip(lines: [Frozen<Line>], range: Range) -> Bool {
  lines.get(range.start.line)?.statement.slip is some(slip)
    and range.end.line == range.start.line
    and (range.start.character, range.end.character) == (slip.columns.start, slip.columns.end)
}

spec fn is_own_mistake(file: File, range: Range, code: Mistake) -> Bool {
  if code is :syntax { return is_slip(file.document.lines.items(), range) }
  code is :unreadable
    and file.is_unreadable()
    and (range.start.line, range.start.character, range.end.line, range.end.character)
      == (0, 0, 0, 0)
}

spec fn is_mistake(analysis: Analysis, file: Int, range: Range, code: Mistake) -> Bool {
  if code is not :syntax | :unreadable { return is_name_mistake(analysis, file, range, code) }
  analysis.files.get(file) is some(found) and is_own_mistake(found.value, range, code)
}

// Whether these report all of a file's mistakes, and nothing else.
pub spec fn reports_all(found: [Diagnostic], analysis: Analysis, file: Int) -> Bool {
  every range: Range {
    every code: Mistake {
      has_report(found, range, code) == is_mistake(analysis, file, range, code)
    }
  }
}

spec fn has_report(found: [Diagnostic], range: Range, code: Mistake) -> Bool {
  found.any(diagnostic => diagnostic.range == range and diagnostic.code == code)
}

spec fn is_reported(by_file: [List<Diagnostic>], site: Site, code: Mistake) -> Bool {
  by_file.get(site.file) is some(found) and has_report(found, site.range(), code)
}

spec fn adds_own_mistakes(before: [Diagnostic], after: [Diagnostic], file: File) -> Bool {
  every range: Range {
    every code: Mistake {
      has_report(after, range, code)
        == (has_report(before, range, code) or is_own_mistake(file, range, code))
    }
  }
}

spec fn adds_slips(before: [Diagnostic], after: [Diagnostic], lines: [Frozen<Line>]) -> Bool {
  every range: Range {
    every code: Mistake {
      has_report(after, range, code)
        == (has_report(before, range, code) or (code is :syntax and is_slip(lines, range)))
    }
  }
}
