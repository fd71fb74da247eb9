// Plans a rename of a setting or a section.
import ./analysis { Analysis }
import ./blockers { Blocker }
import ./document { quota }
import ./lookup
import ./resolve { Mention, Outline }
import ./syntax
import ./workspace { max_uri_size }

// An editor has to be able to send a rename back. It may send each edit by itself, which has its
// line parsed again, or all of a file's in one message, at up to 150 bytes each besides their new
// text.
pub const max_edits_per_line = 1000
pub const max_edits_per_file = 150_000

pub type Obstacle =
  | not_a_name
  | refers_to_nothing
  | blocked(Blocker)
  | changes_meaning
  | over_quota
  | too_many_on_a_line
  | too_many_in_a_file
  | long_uri
  | behind_byte_order_mark(file: Size)  // an index in the analysis's files

// Whether these are all the mentions of the same section or setting as this one, in order.
pub spec fn lists_same_thing(listed: [Size], mentions: [Mention], mention: Int) -> Bool {
  (every at: Size {
    listed.has(at) == resolve.is_same_thing(mentions, mention, at)
  }) and every i in 1..listed.size { listed[i - 1] < listed[i] }
}

// Whether the language's rules give every name the meaning that it has now, after these are
// renamed.
pub spec fn keeps_meaning(analysis: Analysis, listed: [Size], new_name: Str) -> Bool {
  not makes_a_variable(analysis.outline.mentions, listed, new_name) and any after: Outline {
    is_rewritten(after, analysis, listed, new_name)
      and resolve.is_resolution_of(analysis.resolution, after)
  }
}

// Whether a `${a.b}` would become `${env.b}`, so that its names no longer had the same roles.
spec fn makes_a_variable(mentions: [Mention], listed: [Size], new_name: Str) -> Bool {
  new_name == "env" and any at in listed { mentions.get(at)?.role == :qualifier }
}

// A name that the files don't have yet gets the next number.
spec fn is_rewritten(after: Outline, analysis: Analysis, listed: [Size], new_name: Str) -> Bool {
  number = analysis.names.get(new_name) else analysis.outline.name_count
  after.mentions.size == analysis.outline.mentions.size
    and every at, before in analysis.outline.mentions {
      after.mentions[at] == if listed.has(at) { Mention { ..before, name: number } } else { before }
    }
}

// Whether a mention is on the first line of an unopened file that begins with a byte-order mark.
pub spec fn is_behind_byte_order_mark(analysis: Analysis, mention: Int) -> Bool {
  analysis.sites.get(mention) is some(site)
    and site.line == 0
    and analysis.files[site.file].origin is :disk(:text(on_disk))
    and on_disk.starts_with("\u{feff}")
}

// Returns the mentions to rewrite, in order.
//
// A user is told of just the first obstacle, so the order of the checks is a rule (NOTES.md). The
// request's own faults come first. Mistakes in the files come next, since they can mislead the
// later checks. A byte-order mark comes last, so that nobody opens a file only to be refused again.
pub fn plan(analysis: Analysis, mention: Size, new_name: Str) -> List<Size> {
  spec bindings = analysis.resolution.bindings
  spec written = analysis.outline.mentions

  // It changes every mention of the same thing, once and in order, and no other.
  claim if succeeds { lists_same_thing(result, written, mention) }
  claim if succeeds {
    bindings[mention] is some(renamed) and every at in 0..bindings.size {
      result.has(at) == (bindings[at]?.symbol == renamed.symbol)
    }
  }

  // Afterward, every name in the files refers to what it did before.
  claim if succeeds {
    resolve.resolve(rewritten(analysis, result, new_name)) == analysis.resolution
  }

  claim if succeeds { keeps_meaning(analysis, result, new_name) }

  // It never touches another name, nor a setting for a section of the same name, or the reverse.
  claim if succeeds {
    result.has(mention) and every at in result {
      written[at].name == written[mention].name
        and resolve.names_a_section(written[at].role)
          == resolve.names_a_section(written[mention].role)
    }
  }

  // It never changes an environment variable.
  claim if succeeds {
    every at in result { written[at].role is not :variable }
  }

  // It never goes ahead on a guess at what the files mean, or at how an editor will load one.
  claim if succeeds { blockers.are_absent(analysis) }
  claim if succeeds {
    every at in result { not is_behind_byte_order_mark(analysis, at) }
  }

  // It points to the first mistake that's really there, unless the request itself is at fault.
  claim if fails :blocked(blocker) { blockers.is_first(blocker, analysis) }
  claim if not blockers.are_absent(analysis) {
    fails :not_a_name | :refers_to_nothing | :blocked(_)
  }

  claim (fails :not_a_name) == not syntax.is_name(new_name)
  claim if fails :refers_to_nothing { resolve.is_missing(written, mention) }

  if not syntax.is_name(new_name) { fail Obstacle.not_a_name }
  binding = analysis.resolution.bindings[mention] else fail Obstacle.refers_to_nothing
  if blockers.find_first(analysis) is some(blocker) { fail Obstacle.blocked(blocker) }
  mentions = lookup.mentions_of(analysis, binding.symbol)
  check_fits_quota(analysis, mentions.size * (new_name.size - analysis.name_of(mention).size))
  check_keeps_meaning(analysis, mentions, new_name)
  check_can_be_sent_back(analysis, mentions)
  check_byte_order_marks(analysis, mentions)
  mentions
}

fn check_fits_quota(analysis: Analysis, growth: Int) {
  if analysis.files.sum(file => file.document.usage.bytes) + growth > quota.bytes {
    fail Obstacle.over_quota
  }
}

fn check_keeps_meaning(analysis: Analysis, mentions: [Size], new_name: Str) {
  // `${a.b}` would be read as an environment variable.
  if new_name == syntax.environment
      and mentions.any(at => analysis.outline.mentions[at].role is :qualifier) {
    fail Obstacle.changes_meaning
  }

  // The new name might collide with another, override one, be overridden, or capture a reference
  // that was missing. Trying it finds all of those.
  if resolve.resolve(rewritten(analysis, mentions, new_name)) != analysis.resolution {
    fail Obstacle.changes_meaning
  }
}

// The mentions are in order, so those of one line or one file are next to each other. Of
// several files that are over a limit, the first gives the refusal.
fn check_can_be_sent_back(analysis: Analysis, mentions: [Size]) {
  for i, at in mentions {
    site = analysis.sites[at]
    if analysis.files[site.file].key.size > max_uri_size { fail Obstacle.long_uri }
    if mentions.get(i + max_edits_per_file) is some(later)
        and analysis.sites[later].file == site.file {
      fail Obstacle.too_many_in_a_file
    }

    if mentions.get(i + max_edits_per_line) is some(later)
        and analysis.sites[later].file == site.file
        and analysis.sites[later].line == site.line {
      fail Obstacle.too_many_on_a_line
    }
  }
}

// Some editors drop a byte-order mark as they load a file, which moves the rest of its first line.
fn check_byte_order_marks(analysis: Analysis, mentions: [Size]) {
  for at in mentions {
    site = analysis.sites[at]
    if site.line == 0
        and analysis.files[site.file].origin is :disk(contents)
        and contents.counted_text().starts_with(syntax.byte_order_mark) {
      fail Obstacle.behind_byte_order_mark(site.file)
    }
  }
}

// The outline that the files would have after a rename.
fn rewritten(analysis: Analysis, mentions: [Size], new_name: Str) -> Outline {
  claim is_rewritten(result, analysis, mentions, new_name)

  var outline = analysis.outline
  number = analysis.names.get(new_name) else outline.name_count
  outline.name_count += 1
  for at in mentions { outline.mentions[at].name = number }
  outline
}
