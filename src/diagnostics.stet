// Finds the mistakes in an analysis.
import json { Json }
import ./analysis { Analysis }
import ./document { Range }
import ./index { Site }

pub type Mistake =
  | syntax
  | missing_section
  | missing_setting
  | circular_inheritance
  | duplicate_section
  | duplicate_setting
  | outside_section

const error_severity = 1

pub data Diagnostic is Json {
  range: Range,
  severity: Int = error_severity,
  code: Mistake,
  message: Text,
}

// Returns each file's mistakes, in the order that they're written in.
pub fn find(analysis: Analysis) -> List<List<Diagnostic>> {
  var by_file = List.filled(analysis.files.size, List<Diagnostic>())
  for at, site in analysis.sites {
    if mistake_at(analysis, at) is some((code, message)) {
      by_file[site.file].push(Diagnostic { range: site.range(), code, message })
    }
  }

  for file, edit found in by_file {
    for line, contents in analysis.files[file].document.lines {
      slip = contents.statement.slip else continue
      range = Site { file, line, columns: slip.columns }.range()
      found.push(Diagnostic {
        range,
        code: :syntax,
        message: "Expected {slip.expected.description}.",
      })
    }

    found.sort_by(diagnostic => (diagnostic.range.start.line, diagnostic.range.start.character))
  }

  by_file
}

fn mistake_at(analysis: Analysis, at: Size) -> (Mistake, Text)? {
  mention = analysis.outline.mentions[at]
  name = analysis.name_of(at)
  is_missing = analysis.resolution.bindings[at] is none
  match mention.role {
    :section if analysis.is_duplicate(at) =>
      (:duplicate_section, "There's already a section named '{name}'.")
    :parent | :qualifier if is_missing => (:missing_section, "There's no section named '{name}'.")
    :parent if analysis.resolution.is_circular[mention.section] => {
      (:circular_inheritance, "Inheriting from '{name}' leads back to this section.")
    }
    :key if mention.section == analysis.top_sections[analysis.sites[at].file] => {
      (:outside_section, "'{name}' needs a [section] header above it.")
    }
    :key if analysis.is_duplicate(at) => (:duplicate_setting, "This section already sets '{name}'.")
    :reference if is_missing => (:missing_setting, "This section has no setting named '{name}'.")

    // If the section is missing too, that has been reported.
    :member if is_missing and analysis.resolution.bindings[at - 1] is not none => {
      (:missing_setting, "Section '{analysis.name_of(at - 1)}' has no setting named '{name}'.")
    }
    :section | :parent | :key | :reference | :qualifier | :member => none
  }
}
