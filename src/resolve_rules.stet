// The language's rules for what a name refers to. They're slow, and only claims use them.
part of resolve

// All that the resolver has to say.
pub spec fn is_resolution_of(resolution: Resolution, outline: Outline) -> Bool {
  Resolution { bindings, is_circular } = resolution
  mentions = outline.mentions
  bindings.size == mentions.size
    and is_circular.size == outline.section_count
    and (every section, is_marked in is_circular { is_marked == is_in_circle(mentions, section) })
    and (every at, binding in bindings { (binding is none) == is_missing(mentions, at) })
    and (every at, binding in bindings {
      if binding is some(found) { is_nearest(mentions, at, found.definition) }
    })
    and every a in 0..bindings.size {
      every b in 0..bindings.size {
        is_same_thing(mentions, a, b)
          == (bindings[a] is some(found) and bindings[b]?.symbol == found.symbol)
      }
    }
}

pub spec fn names_a_section(role: Role) -> Bool { role is :section | :parent | :qualifier }

// Of two sections with one name, the first counts.
pub spec fn first_header(mentions: [Mention], name: Int) -> Int? {
  mentions.find_where(each => each.role is :section and each.name == name)
}

spec fn section_named(mentions: [Mention], name: Int) -> Int? {
  mentions[try first_header(mentions, name)].section
}

spec fn parent_of(mentions: [Mention], section: Int) -> Int? {
  opaque

  at = try mentions.find_last_where(each => each.role is :parent and each.section == section)
  section_named(mentions, mentions[at].name)
}

// A number of steps, which may be any size.
spec data Steps { count: Int }

spec fn ancestor(mentions: [Mention], section: Int, steps: Int) -> Int? {
  decreases steps

  if steps <= 0 {
    section
  } else {
    ancestor(mentions, try parent_of(mentions, section), steps - 1)
  }
}

// Whether `from` is the section itself, or its parent, or that one's parent, and so on.
spec fn inherits(mentions: [Mention], section: Int, from: Int) -> Bool {
  opaque

  any steps: Steps {
    steps.count >= 0 and ancestor(mentions, section, steps.count) == from
  }
}

pub spec fn is_in_circle(mentions: [Mention], section: Int) -> Bool {
  parent_of(mentions, section) is some(parent) and inherits(mentions, parent, section)
}

// The section in which the search for a setting's name begins.
pub spec fn search_start(mentions: [Mention], at: Int) -> Int? {
  opaque

  mention = try mentions.get(at)
  match mention.role {
    :key | :reference => mention.section
    :member => {
      qualifier = try mentions.get(at - 1)
      if names_a_section(qualifier.role) { section_named(mentions, qualifier.name) } else { none }
    }
    :section | :parent | :qualifier | :variable => none
  }
}

// Whether `definition` is a header or a key that the mention at `at` could mean.
pub spec fn can_see(mentions: [Mention], at: Int, definition: Int) -> Bool {
  mention = mentions.get(at) else return false
  found = mentions.get(definition) else return false
  if found.name != mention.name { return false }
  if names_a_section(mention.role) { return found.role is :section }
  found.role is :key
    and search_start(mentions, at) is some(start)
    and inherits(mentions, start, found.section)
}

pub spec fn is_missing(mentions: [Mention], at: Int) -> Bool {
  every definition in 0..mentions.size { not can_see(mentions, at, definition) }
}

// Two mentions are of the same section or setting if there's a definition that both can see.
pub spec fn is_same_thing(mentions: [Mention], a: Int, b: Int) -> Bool {
  any definition in 0..mentions.size {
    can_see(mentions, a, definition) and can_see(mentions, b, definition)
  }
}

spec fn is_key(mention: Mention, section: Int, name: Int) -> Bool {
  mention.role is :key and mention.section == section and mention.name == name
}

// Of two keys in a section, the first counts.
pub spec fn first_key(mentions: [Mention], section: Int, name: Int) -> Int? {
  mentions.find_where(each => is_key(each, section, name))
}

// Looks for a name in a section, then in its parent, and so on, for at most `steps` parents.
spec fn nearest_key(mentions: [Mention], section: Int, name: Int, steps: Int) -> Int? {
  decreases steps

  if first_key(mentions, section, name) is some(key) { return key }
  if steps <= 0 { return none }
  nearest_key(mentions, try parent_of(mentions, section), name, steps - 1)
}

pub spec fn is_nearest(mentions: [Mention], at: Int, definition: Int) -> Bool {
  mention = mentions.get(at) else return false
  if names_a_section(mention.role) { return first_header(mentions, mention.name) == definition }
  start = search_start(mentions, at) else return false
  any steps: Steps {
    nearest_key(mentions, start, mention.name, steps.count) == definition
  }
}

// A header or a key always refers to something, if only to itself.
pub proof fn sees_itself(mentions: [Mention], at: Int) {
  require mentions.get(at)?.role is some(:section | :key)
  claim can_see(mentions, at, at)
}

// A key's nearest definition is in its own section.
pub proof fn own_key_is_nearest(mentions: [Mention], at: Int, definition: Int) {
  claim if mentions.get(at) is some(key)
      and key.role is :key
      and is_nearest(mentions, at, definition) {
    first_key(mentions, key.section, key.name) == definition
  }
}
