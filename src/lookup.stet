// Finds definitions and uses in an analysis. All of these take and return indexes of mentions.
import ./analysis { Analysis }
import ./document { Position }
import ./resolve { Mention }

// The file isn't open, and isn't one of the folder's.
pub data UnknownFile {}

// A cursor that's just after a name is still on it.
pub spec fn is_at(analysis: Analysis, mention: Int, uri: Str, position: Position) -> Bool {
  analysis.sites.get(mention) is some(site)
    and analysis.files[site.file].key == analysis.source.key_of(uri)
    and site.line == position.line
    and site.columns.start <= position.character <= site.columns.end
}

// The name at a position.
pub fn mention_at(analysis: Analysis, uri: Str, position: Position) -> Size? {
  claim fails == not analysis.files.any(file => file.key == analysis.source.key_of(uri))
  claim if succeeds {
    if result is some(found) {
      is_at(analysis, found, uri, position)
    } else {
      every at in 0..analysis.sites.size { not is_at(analysis, at, uri, position) }
    }
  }

  key = analysis.source.key_of(uri)
  file = analysis.files.partition_point(each => each.key < key)
  if analysis.files.get(file)?.key != key { fail UnknownFile {} }
  at = analysis.sites.partition_point(
    site => (site.file, site.line, site.columns.end) < (file, position.line, position.character)
  )
  site = try analysis.sites.get(at)
  is_hit =
    site.file == file and site.line == position.line and site.columns.start <= position.character
  if is_hit { at } else { none }
}

pub fn definition(analysis: Analysis, mention: Size) -> Size? {
  spec mentions = analysis.outline.mentions
  claim (result is none) == resolve.is_missing(mentions, mention)
  claim if result is some(found) { resolve.is_nearest(mentions, mention, found) }

  // An environment variable isn't defined in the files.
  claim if mentions[mention].role is :variable { result is none }

  analysis.resolution.bindings[mention]?.definition
}

// Every mention of a symbol, with its definitions and overrides, in order.
pub fn mentions_of(analysis: Analysis, symbol: Size) -> List<Size> {
  spec bindings = analysis.resolution.bindings
  claim every at in 0..bindings.size { result.has(at) == (bindings[at]?.symbol == symbol) }
  claim every at in result { at < bindings.size }
  claim every j in 0..result.size {
    every i in 0..j { result[i] < result[j] }
  }

  var found = List<Size>()
  for at, binding in analysis.resolution.bindings {
    if binding?.symbol == symbol { found.push(at) }
  }

  found
}

pub spec fn lists_uses(
  listed: [Size],
  mentions: [Mention],
  mention: Int,
  with_definitions: Bool,
) -> Bool {
  (every j in 0..listed.size {
    every i in 0..j { listed[i] < listed[j] }
  })
    and every at: Size {
      listed.has(at)
        == (resolve.is_same_thing(mentions, mention, at)
          and (with_definitions or mentions[at].role is not :section | :key))
    }
}

pub fn uses(analysis: Analysis, mention: Size, with_definitions: Bool) -> List<Size>? {
  spec mentions = analysis.outline.mentions
  claim (result is none) == resolve.is_missing(mentions, mention)
  claim if result is some(found) { lists_uses(found, mentions, mention, with_definitions) }

  // An environment variable has no uses, and isn't a use of anything.
  claim if result is some(found) {
    mentions[mention].role is not :variable
      and every at in found { mentions[at].role is not :variable }
  }

  binding = try analysis.resolution.bindings[mention]
  mentions_of(analysis, binding.symbol)
    .filter(at => with_definitions or analysis.outline.mentions[at].role is not :section | :key)
}
