// Finds the mistakes in an analysis.
part diagnostics_rules

import json { Json }
import ./analysis { Analysis }
import ./document { Line, Position, Range }
import ./index { Site }
import ./resolve { Mention }
import ./workspace { File, Workspace }

pub type Mistake =
  | syntax
  | missing_section
  | missing_setting
  | circular_inheritance
  | duplicate_section
  | duplicate_setting
  | outside_section
  | unreadable

const error_severity = 1
const file_start: Position = Position { line: 0, character: 0 }

pub data Diagnostic is Json {
  range: Range,
  severity: Int = error_severity,
  code: Mistake,
  message: Text,
}

// Returns each file's mistakes, in the order that they're written in.
pub fn find(analysis: Analysis) -> List<List<Diagnostic>> {
  spec mentions = analysis.outline.mentions

  // Every mistake is reported, in its file and at its place, and nothing else is.
  claim result.size == analysis.files.size
  claim every file, found in result { reports_all(found, analysis, file) }

  // No name silently refers to nothing, unless it's an environment variable's. For `${a.b}`, it's
  // enough to report that `a` is missing.
  claim every at, site in analysis.sites {
    if resolve.is_missing(mentions, at) and mentions[at].role is not :variable {
      is_reported(result, site, :missing_section)
        or is_reported(result, site, :missing_setting)
        or (mentions[at].role is :member and resolve.is_missing(mentions, at - 1))
    }
  }

  // No section silently inherits from itself.
  claim every section in 0..analysis.outline.section_count {
    if resolve.is_in_circle(mentions, section) {
      any at, site in analysis.sites {
        mentions[at].section == section and is_reported(result, site, :circular_inheritance)
      }
    }
  }

  var by_file = List.filled(analysis.files.size, List<Diagnostic>())
  for at, site in analysis.sites {
    // Only mistakes have been reported.
    invariant every file, found in by_file {
      every diagnostic in found {
        is_name_mistake(analysis, file, diagnostic.range, diagnostic.code)
      }
    }

    // All of those so far have been.
    invariant every earlier in 0..at {
      if mistake_of(analysis, earlier) is some(code) {
        is_reported(by_file, analysis.sites[earlier], code)
      }
    }

    if mistake_at(analysis, at) is some((code, message)) {
      by_file[site.file].push(Diagnostic { range: site.range(), code, message })
    }
  }

  spec of_names = by_file
  for file, edit found in by_file {
    invariant every other, each in by_file {
      if other < file {
        adds_own_mistakes(of_names[other], each, analysis.files[other].value)
      } else {
        each == of_names[other]
      }
    }

    add_own_mistakes(edit found, file, analysis.files[file].value)
  }

  prove every at, site in analysis.sites {
    if mistake_of(analysis, at) is some(code) { is_reported(by_file, site, code) }
  }

  prove every at, mention in mentions {
    if mention.role is :section | :key { not resolve.is_missing(mentions, at) }
  } by {
    resolve.sees_itself(mentions, at)
  }

  by_file
}

// Adds the mistakes that don't depend on any other file.
fn add_own_mistakes(edit found: List<Diagnostic>, at: Size, file: File) {
  claim adds_own_mistakes(old found, found, file)

  if file.is_unreadable() {
    found.push(Diagnostic {
      range: Range { start: file_start, end: file_start },
      code: :unreadable,
      message: "This can't be read, or isn't UTF-8.",
    })
  }

  add_slips(edit found, at, file.document.lines.list())
}

// Adds a file's syntax mistakes to its others, and puts them all in order.
fn add_slips(edit found: List<Diagnostic>, file: Size, lines: [Frozen<Line>]) {
  claim adds_slips(old found, found, lines)

  for line, contents in lines {
    invariant adds_slips(old found, found, lines[..line])

    slip = contents.statement.slip else continue
    range = Site { file, line, columns: slip.columns }.range()
    found.push(Diagnostic {
      range,
      code: :syntax,
      message: "Expected {slip.expected.description}.",
    })
  }

  found.sort_by(diagnostic => (diagnostic.range.start.line, diagnostic.range.start.character))
}

fn mistake_at(analysis: Analysis, at: Size) -> (Mistake, Text)? {
  claim mistake_of(analysis, at) == if result is some((code, _)) { code } else { none }

  mention = analysis.outline.mentions[at]
  name = analysis.name_of(at)
  is_missing = analysis.resolution.bindings[at] is none
  match mention.role {
    :section if analysis.is_duplicate(at) =>
      (:duplicate_section, "There's already a section named '{name}'.")
    :parent | :qualifier if is_missing => (:missing_section, "There's no section named '{name}'.")
    :parent if analysis.resolution.is_circular[mention.section] => {
      (:circular_inheritance, "Inheriting from '{name}' leads back to this section.")
    }
    :key if mention.section == analysis.top_sections[analysis.sites[at].file] => {
      (:outside_section, "'{name}' needs a [section] header above it.")
    }
    :key if analysis.is_duplicate(at) => (:duplicate_setting, "This section already sets '{name}'.")
    :reference if is_missing => (:missing_setting, "This section has no setting named '{name}'.")

    // If the section is missing too, that has been reported.
    :member if is_missing and analysis.resolution.bindings[at - 1] is not none => {
      (:missing_setting, "Section '{analysis.name_of(at - 1)}' has no setting named '{name}'.")
    }
    :section | :parent | :key | :reference | :qualifier | :member | :variable => none
  }
}
