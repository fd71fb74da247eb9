// Why the resolver keeps the rules in resolve_rules.stet.
part of resolve

proof fn inherits_by(mentions: [Mention], section: Int, steps: Int, from: Int) {
  require steps >= 0, ancestor(mentions, section, steps) == from
  claim inherits(mentions, section, from)
}

proof fn steps_add_up(mentions: [Mention], section: Int, first: Int, second: Int) {
  require first >= 0, second >= 0
  decreases first
  claim ancestor(mentions, section, first + second)
    == if ancestor(mentions, section, first) is some(middle) {
      ancestor(mentions, middle, second)
    } else {
      none
    }

  if first > 0 and parent_of(mentions, section) is some(parent) {
    steps_add_up(mentions, parent, first - 1, second)
  }
}

// A section inherits from itself and from what its parent does, and from nothing else.
proof fn one_step(mentions: [Mention], section: Int, from: Int) {
  claim inherits(mentions, section, from)
    == (section == from
      or (parent_of(mentions, section) is some(parent) and inherits(mentions, parent, from)))

  if parent_of(mentions, section) is some(parent) {
    prove every steps: Steps {
      if steps.count >= 0 and ancestor(mentions, parent, steps.count) == from {
        inherits(mentions, section, from)
      }
    } by {
      inherits_by(mentions, section, steps.count + 1, from)
    }
  }
}

proof fn is_transitive(mentions: [Mention], a: Int, b: Int, c: Int) {
  require inherits(mentions, a, b), inherits(mentions, b, c)
  claim inherits(mentions, a, c)

  prove every first: Steps {
    every second: Steps {
      if first.count >= 0
          and second.count >= 0
          and ancestor(mentions, a, first.count) == b
          and ancestor(mentions, b, second.count) == c {
        inherits(mentions, a, c)
      }
    }
  } by {
    steps_add_up(mentions, a, first.count, second.count)
  }
}

// A section has one parent, so all that it inherits from is in one line.
proof fn is_one_line(mentions: [Mention], section: Int, a: Int, b: Int) {
  require inherits(mentions, section, a), inherits(mentions, section, b)
  claim inherits(mentions, a, b) or inherits(mentions, b, a)

  prove every to_a: Steps {
    every to_b: Steps {
      if to_a.count >= 0
          and to_b.count >= 0
          and ancestor(mentions, section, to_a.count) == a
          and ancestor(mentions, section, to_b.count) == b {
        inherits(mentions, a, b) or inherits(mentions, b, a)
      }
    }
  } by {
    if to_a.count <= to_b.count {
      steps_add_up(mentions, section, to_a.count, to_b.count - to_a.count)
    } else {
      steps_add_up(mentions, section, to_b.count, to_a.count - to_b.count)
    }
  }
}

// There's no way out of a circle.
proof fn stays_in_circle(mentions: [Mention], section: Int, from: Int) {
  require is_root(mentions, section), inherits(mentions, section, from)
  claim inherits(mentions, from, section)
  claim is_in_circle(mentions, from) == is_in_circle(mentions, section)

  prove every steps: Steps {
    if steps.count >= 0 and ancestor(mentions, section, steps.count) == from {
      inherits(mentions, from, section)
        and is_in_circle(mentions, from) == is_in_circle(mentions, section)
    }
  } by {
    goes_round(mentions, section, steps.count, from)
  }
}

proof fn goes_round(mentions: [Mention], section: Int, steps: Int, from: Int) {
  require is_root(mentions, section), steps >= 0, ancestor(mentions, section, steps) == from
  decreases steps
  claim inherits(mentions, from, section)
  claim is_in_circle(mentions, from) == is_in_circle(mentions, section)

  if steps > 0 and parent_of(mentions, section) is some(parent) {
    one_step(mentions, parent, parent)
    if parent != section and parent_of(mentions, parent) is some(next) {
      is_transitive(mentions, next, section, parent)
    }

    goes_round(mentions, parent, steps - 1, from)
  }
}

spec fn is_root(mentions: [Mention], section: Int) -> Bool {
  parent_of(mentions, section) is none or is_in_circle(mentions, section)
}

spec fn has_parents(sections: [Section], mentions: [Mention]) -> Bool {
  every number, section in sections {
    section.parent == parent_of(mentions, number) and (section.parent else 0) < sections.size
  }
}

// `parent_of`, if only the mentions before `end` could name a parent.
spec fn parent_so_far(mentions: [Mention], end: Int, section: Int) -> Int? {
  require 0 <= end <= mentions.size

  at = try mentions[..end].find_last_where(each => each.role is :parent and each.section == section)
  section_named(mentions, mentions[at].name)
}

spec fn is_header(binding: Binding?, header: Int?) -> Bool {
  binding?.definition == header and binding?.symbol == header
}

spec fn binds_only_sections(mentions: [Mention], bindings: [Binding?]) -> Bool {
  bindings.size == mentions.size and every at, mention in mentions {
    is_header(
      bindings[at],
      if names_a_section(mention.role) { first_header(mentions, mention.name) } else { none },
    )
  }
}

spec fn has_root_among(mentions: [Mention], section: Int, roots: [Size]) -> Bool {
  any root in roots { inherits(mentions, section, root) }
}

spec fn are_all_roots(mentions: [Mention], roots: [Size], section_count: Int) -> Bool {
  (every root in roots { root < section_count and is_root(mentions, root) })
    and every section in 0..section_count { has_root_among(mentions, section, roots) }
}

proof fn climbs_on(mentions: [Mention], at: Int) {
  claim inherits(mentions, at, at)
  claim if parent_of(mentions, at) is some(parent) {
    inherits(mentions, parent, parent) and every section: Size {
      if inherits(mentions, section, at) { inherits(mentions, section, parent) }
    }
  }

  one_step(mentions, at, at)
  if parent_of(mentions, at) is some(parent) {
    prove every section: Size {
      if inherits(mentions, section, at) { inherits(mentions, section, parent) }
    } by {
      is_transitive(mentions, section, at, parent)
    }
  }
}

// Whether these are a root's ancestors in order, up to the top or once round its circle.
spec fn is_whole_line(mentions: [Mention], root: Size, line: [Size]) -> Bool {
  (every i, section in line {
    parent_of(mentions, if i == 0 { root } else { line[i - 1] }) == section
  }) and (parent_of(mentions, line.last() else root) else root) == root
}

proof fn line_has_all(mentions: [Mention], root: Size, line: [Size]) {
  require is_whole_line(mentions, root, line)
  claim every i, section in line { ancestor(mentions, root, i + 1) == section }
  claim every from: Size {
    inherits(mentions, root, from) == (from == root or line.has(from))
  }

  prove every i, section in line { ancestor(mentions, root, i + 1) == section } by {
    line_by_steps(mentions, root, line, i + 1)
  }

  prove every steps: Steps {
    if steps.count >= 0 and ancestor(mentions, root, steps.count) is some(from) {
      from == root or line.any(each => each == from)
    }
  } by {
    line_by_steps(mentions, root, line, steps.count)
  }
}

proof fn line_by_steps(mentions: [Mention], root: Size, line: [Size], steps: Int) {
  require is_whole_line(mentions, root, line), steps >= 0
  decreases steps
  claim if 0 < steps <= line.size { ancestor(mentions, root, steps) == line[steps - 1] }
  claim if ancestor(mentions, root, steps) is some(from) {
    from == root or line.any(each => each == from)
  }

  if steps > 0 {
    line_by_steps(mentions, root, line, steps - 1)
    steps_add_up(mentions, root, steps - 1, 1)
  }
}

// Of the sections that inherit from a root, only its own ancestors can be in a circle.
proof fn one_circle_in_family(mentions: [Mention], root: Size) {
  require is_root(mentions, root)
  claim every section: Size {
    (inherits(mentions, section, root) and is_in_circle(mentions, section))
      == (inherits(mentions, root, section) and parent_of(mentions, root) is not none)
  }

  prove every section: Size {
    (inherits(mentions, section, root) and is_in_circle(mentions, section))
      == (inherits(mentions, root, section) and parent_of(mentions, root) is not none)
  } by {
    if inherits(mentions, root, section) { stays_in_circle(mentions, root, section) }
    if inherits(mentions, section, root) and is_in_circle(mentions, section) {
      stays_in_circle(mentions, section, root)
    }
  }
}

spec fn has_children(sections: [Section]) -> Bool {
  every number, section in sections {
    every child: Size {
      section.children.has(child) == (sections.get(child)?.parent == number)
    }
  }
}

// Whether the sections list the keys and the lookups among the mentions before `end`.
spec fn has_names(sections: [Section], mentions: [Mention], end: Int) -> Bool {
  (every at in 0..end { (search_start(mentions, at) else -1) < sections.size })
    and every number, section in sections {
      lists_keys(section.keys, mentions, number, end) and every at: Size {
        section.lookups.has(at) == (at < end and search_start(mentions, at) == number)
      }
    }
}

spec fn lists_keys(keys: [Size], mentions: [Mention], section: Int, end: Int) -> Bool {
  (every j in 0..keys.size {
    every i in 0..j { keys[i] < keys[j] }
  })
    and every at: Size {
      keys.has(at)
        == (at < end
          and mentions.get(at) is some(each)
          and each.role is :key
          and each.section == section)
    }
}

// Whether a name's binding is what it becomes on entering a section with these keys.
spec fn is_entered(
  after: Binding?,
  before: Binding?,
  mentions: [Mention],
  keys: [Size],
  name: Int,
) -> Bool {
  after?.definition
      == (keys.first_where(key => mentions.get(key)?.name == name) else before?.definition)
    and after?.symbol
      == (before?.symbol else keys.last_where(key => mentions.get(key)?.name == name))
}
