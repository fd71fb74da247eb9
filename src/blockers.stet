// The mistakes that stop a rename: a syntax mistake, a duplicate section and a missing parent. Each
// can hide a reference, or the inheritance that makes a key an override. An unreadable file counts
// as a syntax mistake on its first line.
import ./analysis { Analysis }
import ./diagnostics
import ./resolve { Mention }

// `file` is an index in the analysis's files, and `line` counts from 0.
pub data Blocker { file: Size, line: Size }

pub fn find_first(analysis: Analysis) -> Blocker? {
  claim (result is none) == are_absent(analysis)
  claim if result is some(found) { is_first(found, analysis) }

  header = first_bad_header(analysis)
  slip = first_slip(analysis) else return header
  if header is some(bad) and (bad.file, bad.line) < (slip.file, slip.line) { bad } else { slip }
}

fn first_slip(analysis: Analysis) -> Blocker? {
  claim (result is none) == has_sound_syntax(analysis)
  claim if result is some(found) { has_slip(analysis, found.file, found.line) }
  claim every other: Blocker {
    if has_slip(analysis, other.file, other.line) {
      result is some(found) and (found.file, found.line) <= (other.file, other.line)
    }
  }

  for file, each in analysis.files {
    if each.is_unreadable() { return Blocker { file, line: 0 } }
    line =
      each.document.lines.find_where(contents => contents.statement.slip is not none) else continue
    return Blocker { file, line }
  }

  none
}

fn first_bad_header(analysis: Analysis) -> Blocker? {
  claim (result is none) == has_sound_headers(analysis.outline.mentions)
  claim if result is some(found) { is_on_line(analysis, found.file, found.line) }
  claim every at, site in analysis.sites {
    if is_header_mistake(analysis, at) {
      result is some(found) and (found.file, found.line) <= (site.file, site.line)
    }
  }

  for at, site in analysis.sites {
    invariant every earlier in 0..at { not is_header_mistake(analysis, earlier) }

    is_bad = match analysis.outline.mentions[at].role {
      :section => analysis.is_duplicate(at)
      :parent => analysis.resolution.bindings[at] is none
      :key | :reference | :qualifier | :member | :variable => false
    }

    if is_bad { return Blocker { file: site.file, line: site.line } }
  }

  none
}

// Whether this line has such a mistake, and no earlier one does, in order of URI and then of line.
pub spec fn is_first(blocker: Blocker, analysis: Analysis) -> Bool {
  opaque

  is_on_line(analysis, blocker.file, blocker.line) and every other: Blocker {
    if (other.file, other.line) < (blocker.file, blocker.line) {
      not is_on_line(analysis, other.file, other.line)
    }
  }
}

// This goes by the rules for diagnostics, so the editor shows a mistake on any line that it
// accepts.
spec fn is_on_line(analysis: Analysis, file: Int, line: Int) -> Bool {
  has_slip(analysis, file, line) or any at, site in analysis.sites {
    site.file == file and site.line == line and is_header_mistake(analysis, at)
  }
}

spec fn has_slip(analysis: Analysis, file: Int, line: Int) -> Bool {
  found = analysis.files.get(file) else return false
  (found.is_unreadable() and line == 0)
    or found.document.lines.items().get(line)?.statement.slip is not none
}

spec fn is_header_mistake(analysis: Analysis, at: Int) -> Bool {
  opaque

  analysis.outline.mentions.get(at)?.role is some(:section | :parent)
    and diagnostics.mistake_of(analysis, at) is some(:duplicate_section | :missing_section)
}

// Whether every file was read, every line parses, no two headers have one name, and every parent
// has a header.
pub spec fn are_absent(analysis: Analysis) -> Bool {
  opaque

  has_sound_syntax(analysis) and has_sound_headers(analysis.outline.mentions)
}

spec fn has_sound_syntax(analysis: Analysis) -> Bool {
  every file in analysis.files {
    not file.is_unreadable()
      and every line in file.document.lines.items() { line.statement.slip is none }
  }
}

spec fn has_sound_headers(mentions: [Mention]) -> Bool {
  every at, mention in mentions {
    match mention.role {
      :section => not has_header(mentions[..at], mention.name)
      :parent => has_header(mentions, mention.name)
      :key | :reference | :qualifier | :member | :variable => true
    }
  }
}

spec fn has_header(mentions: [Mention], name: Int) -> Bool {
  mentions.any(each => each.role is :section and each.name == name)
}
