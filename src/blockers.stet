// The mistakes that stop a rename: a syntax mistake, a duplicate section and a missing parent. Each
// can hide a reference, or the inheritance that makes a key an override.
import ./analysis { Analysis }
import ./resolve { Mention }

// Whether every line parses, no two headers have one name, and every parent has a header.
pub spec fn are_absent(analysis: Analysis) -> Bool {
  opaque

  (every file in analysis.files {
    every line in file.document.lines.items() { line.statement.slip is none }
  }) and has_sound_headers(analysis.outline.mentions)
}

spec fn has_sound_headers(mentions: [Mention]) -> Bool {
  every at, mention in mentions {
    match mention.role {
      :section => not has_header(mentions[..at], mention.name)
      :parent => has_header(mentions, mention.name)
      :key | :reference | :qualifier | :member => true
    }
  }
}

spec fn has_header(mentions: [Mention], name: Int) -> Bool {
  mentions.any(each => each.role is :section and each.name == name)
}
