// Why the walk down from a root gives each setting's name the binding that the rules ask for.
part of resolve

spec fn describes(sections: [Section], mentions: [Mention]) -> Bool {
  has_parents(sections, mentions)
    and has_children(sections)
    and has_names(sections, mentions, mentions.size)
}

// A root, and how many other sections are in its circle.
spec data Top { root: Int, height: Int }

spec fn last_key(mentions: [Mention], section: Int, name: Int) -> Int? {
  mentions.find_last_where(each => is_key(each, section, name))
}

// The key that stands for a setting and all of its overrides.
spec fn farthest_key(mentions: [Mention], section: Int, name: Int, steps: Int) -> Int? {
  decreases steps

  if steps > 0
      and parent_of(mentions, section) is some(parent)
      and farthest_key(mentions, parent, name, steps - 1) is some(key) {
    return key
  }

  last_key(mentions, section, name)
}

// Whether this is what a search finds that goes up to the root, and then once round its circle.
spec fn is_found(
  definition: Int?,
  symbol: Int?,
  mentions: [Mention],
  section: Int,
  name: Int,
  top: Top,
) -> Bool {
  opaque

  any steps: Steps {
    is_found_in(steps.count, definition, symbol, mentions, section, name, top)
  }
}

spec fn is_found_in(
  steps: Int,
  definition: Int?,
  symbol: Int?,
  mentions: [Mention],
  section: Int,
  name: Int,
  top: Top,
) -> Bool {
  steps >= 0
    and ancestor(mentions, section, steps) == top.root
    and definition == nearest_key(mentions, section, name, steps + top.height)
    and symbol == farthest_key(mentions, section, name, steps + top.height)
}

proof fn found_in(
  steps: Int,
  definition: Int?,
  symbol: Int?,
  mentions: [Mention],
  section: Int,
  name: Int,
  top: Top,
) {
  require is_found_in(steps, definition, symbol, mentions, section, name, top)
  claim is_found(definition, symbol, mentions, section, name, top)
}

// Whether these are the bindings that a section sees.
spec fn is_inside(visible: [Binding?], mentions: [Mention], section: Int, top: Top) -> Bool {
  every name, binding in visible {
    is_found(binding?.definition, binding?.symbol, mentions, section, name, top)
  }
}

// Whether they will be, once the section has been entered.
spec fn is_ready(visible: [Binding?], mentions: [Mention], section: Int, top: Top) -> Bool {
  opaque

  every name, binding in visible {
    is_found(
      first_key(mentions, section, name) else binding?.definition,
      binding?.symbol else last_key(mentions, section, name),
      mentions,
      section,
      name,
      top,
    )
  }
}

spec fn are_ready(visits: [Visit], scope: Scope, top: Top) -> Bool {
  (every j in 0..visits.size {
    every i in 0..j { visits[i].undo_size <= visits[j].undo_size }
  })
    and every visit in visits {
      visit.undo_size <= scope.undo.size
        and is_ready(scope.as_at(visit.undo_size), scope.mentions, visit.section, top)
    }
}

// Whether this is a name's binding after these sections have been entered, last first.
spec fn is_from_line(binding: Binding?, mentions: [Mention], line: [Size], name: Int) -> Bool {
  section = line.first() else return binding is none
  binding?.definition == nearest_key(mentions, section, name, line.size - 1)
    and binding?.symbol == farthest_key(mentions, section, name, line.size - 1)
}

proof fn finds_keys(sections: [Section], mentions: [Mention], section: Int) {
  require has_names(sections, mentions, mentions.size),
    0 <= section < sections.size,
    mentions.size <= 1 << 48

  spec keys = sections[section].keys
  claim every name: Size {
    keys.first_where(key => mentions.get(key)?.name == name) == first_key(mentions, section, name)
      and keys.last_where(key => mentions.get(key)?.name == name)
        == last_key(mentions, section, name)
  }
}

proof fn root_is_ready(visible: [Binding?], mentions: [Mention], root: Size, circle: [Size]) {
  require is_whole_line(mentions, root, circle)
  require every name, binding in visible { is_from_line(binding, mentions, circle, name) }

  spec top = Top { root, height: circle.size }
  claim is_ready(visible, mentions, root, top) and is_top(mentions, top)

  line_has_all(mentions, root, circle)
  prove every name, binding in visible {
    is_found(
      first_key(mentions, root, name) else binding?.definition,
      binding?.symbol else last_key(mentions, root, name),
      mentions,
      root,
      name,
      top,
    )
  } by {
    found_in(
      0,
      first_key(mentions, root, name) else binding?.definition,
      binding?.symbol else last_key(mentions, root, name),
      mentions,
      root,
      name,
      top,
    )
  }
}

proof fn child_is_ready(
  visible: [Binding?],
  mentions: [Mention],
  section: Int,
  child: Int,
  top: Top,
) {
  require is_inside(visible, mentions, section, top),
    parent_of(mentions, child) == section,
    top.height >= 0
  claim is_ready(visible, mentions, child, top)

  prove every name, binding in visible {
    every steps: Steps {
      if is_found_in(
        steps.count,
        binding?.definition,
        binding?.symbol,
        mentions,
        section,
        name,
        top,
      ) {
        is_found(
          first_key(mentions, child, name) else binding?.definition,
          binding?.symbol else last_key(mentions, child, name),
          mentions,
          child,
          name,
          top,
        )
      }
    }
  } by {
    found_in(
      steps.count + 1,
      first_key(mentions, child, name) else binding?.definition,
      binding?.symbol else last_key(mentions, child, name),
      mentions,
      child,
      name,
      top,
    )
  }
}

// A set that has the root, and the children of all its sections, has the whole family.
proof fn reaches_family(
  sections: [Section],
  mentions: [Mention],
  reached: SpecSet<Int>,
  root: Size,
) {
  require has_parents(sections, mentions), reached.has(root)
  require every number, section in sections {
    if section.parent is some(parent) and reached.has(parent) { reached.has(number) }
  }

  claim every number in 0..sections.size {
    if inherits(mentions, number, root) { reached.has(number) }
  }

  prove every number in 0..sections.size {
    every steps: Steps {
      if steps.count >= 0 and ancestor(mentions, number, steps.count) == root {
        reached.has(number)
      }
    }
  } by {
    reaches_by_steps(sections, mentions, reached, root, number, steps.count)
  }
}

proof fn reaches_by_steps(
  sections: [Section],
  mentions: [Mention],
  reached: SpecSet<Int>,
  root: Size,
  number: Int,
  steps: Int,
) {
  require has_parents(sections, mentions), reached.has(root)
  require every other, section in sections {
    if section.parent is some(parent) and reached.has(parent) { reached.has(other) }
  }

  require 0 <= number < sections.size, ancestor(mentions, number, steps) == root
  decreases steps
  claim reached.has(number)

  if steps > 0 and sections[number].parent is some(parent) {
    reaches_by_steps(sections, mentions, reached, root, parent, steps - 1)
  }
}

spec fn is_in_family(mentions: [Mention], at: Int, root: Int) -> Bool {
  search_start(mentions, at) is some(start) and inherits(mentions, start, root)
}

spec fn binds_family(mentions: [Mention], before: [Binding?], after: [Binding?], top: Top) -> Bool {
  before.size == mentions.size and after.size == mentions.size and every at, binding in after {
    if search_start(mentions, at) is some(start) and inherits(mentions, start, top.root) {
      is_found(binding?.definition, binding?.symbol, mentions, start, mentions[at].name, top)
    } else {
      binding == before[at]
    }
  }
}

// Whether a search of this height from the root passes all that the root inherits from.
spec fn is_top(mentions: [Mention], top: Top) -> Bool {
  top.height >= 0 and every from: Size {
    if inherits(mentions, top.root, from) {
      any steps in 0..=top.height { ancestor(mentions, top.root, steps) == from }
    }
  }
}

// The rules for one mention. Its symbol is a definition that it can see, and all of those share it.
spec fn is_bound(mentions: [Mention], bindings: [Binding?], at: Int) -> Bool {
  opaque

  if not (0 <= at < bindings.size) { return false }
  binding = bindings[at] else return is_missing(mentions, at)
  is_nearest(mentions, at, binding.definition)
    and can_see(mentions, at, binding.symbol)
    and every definition, other in bindings {
      if can_see(mentions, at, definition) { other?.symbol == binding.symbol }
    }
}

proof fn symbols_are_things(mentions: [Mention], bindings: [Binding?]) {
  require bindings.size == mentions.size,
    every at in 0..mentions.size { is_bound(mentions, bindings, at) }
  claim every at, binding in bindings { (binding is none) == is_missing(mentions, at) }
  claim every at, binding in bindings {
    if binding is some(found) { is_nearest(mentions, at, found.definition) }
  }

  claim every a in 0..bindings.size {
    every b in 0..bindings.size {
      is_same_thing(mentions, a, b)
        == (bindings[a] is some(found) and bindings[b]?.symbol == found.symbol)
    }
  }
}

proof fn family_is_bound(mentions: [Mention], before: [Binding?], after: [Binding?], top: Top) {
  require binds_family(mentions, before, after, top),
    is_top(mentions, top),
    is_root(mentions, top.root)
  claim every at in 0..mentions.size {
    if is_in_family(mentions, at, top.root) or is_bound(mentions, before, at) {
      is_bound(mentions, after, at)
    }
  }

  prove every at in 0..mentions.size {
    if is_in_family(mentions, at, top.root) { is_bound(mentions, after, at) }
  } by {
    member_is_bound(mentions, before, after, top, at)
  }

  prove every at in 0..mentions.size {
    every definition in 0..mentions.size {
      if can_see(mentions, at, definition) and is_in_family(mentions, definition, top.root) {
        is_in_family(mentions, at, top.root)
      }
    }
  } by {
    if search_start(mentions, at) is some(start) {
      is_transitive(mentions, start, mentions[definition].section, top.root)
    }
  }
}

proof fn member_is_bound(
  mentions: [Mention],
  before: [Binding?],
  after: [Binding?],
  top: Top,
  at: Int,
) {
  require binds_family(mentions, before, after, top),
    is_top(mentions, top),
    is_root(mentions, top.root)
  require 0 <= at < mentions.size, is_in_family(mentions, at, top.root)
  claim is_bound(mentions, after, at)

  start = search_start(mentions, at) else 0
  name = mentions[at].name
  binding = after[at]
  prove every key in 0..mentions.size {
    if can_see(mentions, at, key) {
      binding is not none and after[key]?.symbol == binding?.symbol
    }
  } by {
    owner = mentions[key].section
    is_one_line(mentions, start, owner, top.root)
    if inherits(mentions, top.root, owner) { stays_in_circle(mentions, top.root, owner) }
    prove every to_owner: Steps {
      every to_root: Steps {
        every from_owner: Steps {
          if to_owner.count >= 0
              and ancestor(mentions, start, to_owner.count) == owner
              and is_found_in(
                to_root.count,
                binding?.definition,
                binding?.symbol,
                mentions,
                start,
                name,
                top,
              )
              and is_found_in(
                from_owner.count,
                after[key]?.definition,
                after[key]?.symbol,
                mentions,
                owner,
                name,
                top,
              ) {
            binding is not none and after[key]?.symbol == binding?.symbol
          }
        }
      }
    } by {
      same_symbol(mentions, start, key, top, to_owner.count, to_root.count, from_owner.count)
    }
  }

  if binding is some(found) {
    prove every steps: Steps {
      if is_found_in(
        steps.count,
        binding?.definition,
        binding?.symbol,
        mentions,
        start,
        name,
        top,
      ) {
        is_nearest(mentions, at, found.definition) and can_see(mentions, at, found.symbol)
      }
    } by {
      witness = Steps { count: steps.count + top.height }
      finds_inherited_key(mentions, start, name, witness.count)
    }
  }
}

proof fn finds_inherited_key(mentions: [Mention], section: Int, name: Int, steps: Int) {
  decreases steps
  claim if farthest_key(mentions, section, name, steps) is some(key) {
    mentions.get(key) is some(found)
      and is_key(found, found.section, name)
      and inherits(mentions, section, found.section)
  }

  one_step(mentions, section, section)
  if steps > 0 and parent_of(mentions, section) is some(parent) {
    finds_inherited_key(mentions, parent, name, steps - 1)
  }
}

// An override takes the symbol of what it overrides.
proof fn symbol_is_inherited(
  mentions: [Mention],
  section: Int,
  name: Int,
  first: Int,
  middle: Int,
  second: Int,
) {
  require first >= 0, second >= 0, ancestor(mentions, section, first) == middle
  decreases first
  claim if farthest_key(mentions, middle, name, second) is some(key) {
    farthest_key(mentions, section, name, first + second) == key
  }

  if first > 0 and parent_of(mentions, section) is some(parent) {
    symbol_is_inherited(mentions, parent, name, first - 1, middle, second)
  }
}

// If nothing that the root inherits from sets a name, it makes no difference how far past the root
// a search goes.
proof fn stops_at_root(
  mentions: [Mention],
  section: Int,
  name: Int,
  root: Int,
  to_root: Int,
  a: Int,
  b: Int,
) {
  require 0 <= to_root, to_root <= a, to_root <= b, ancestor(mentions, section, to_root) == root
  require not inherits_key(mentions, root, name)
  decreases to_root
  claim farthest_key(mentions, section, name, a) == farthest_key(mentions, section, name, b)

  if to_root == 0 {
    // Neither search finds anything.
    finds_inherited_key(mentions, root, name, a)
    finds_inherited_key(mentions, root, name, b)
  } else if parent_of(mentions, section) is some(parent) {
    stops_at_root(mentions, parent, name, root, to_root - 1, a - 1, b - 1)
  }
}

spec fn inherits_key(mentions: [Mention], section: Int, name: Int) -> Bool {
  any found in mentions {
    is_key(found, found.section, name) and inherits(mentions, section, found.section)
  }
}

// A section gets the same symbol for a name as does any key of that name that it inherits.
proof fn same_symbol(
  mentions: [Mention],
  section: Int,
  key: Int,
  top: Top,
  to_owner: Int,
  to_root: Int,
  from_owner: Int,
) {
  require is_top(mentions, top), 0 <= key < mentions.size, mentions[key].role is :key
  require to_owner >= 0, to_root >= 0, from_owner >= 0

  spec owner = mentions[key].section
  spec name = mentions[key].name

  require ancestor(mentions, section, to_owner) == owner
  require ancestor(mentions, section, to_root) == top.root,
    ancestor(mentions, owner, from_owner) == top.root

  claim farthest_key(mentions, section, name, to_root + top.height) is some(symbol)
    and farthest_key(mentions, owner, name, from_owner + top.height) == symbol

  if inherits_key(mentions, top.root, name) {
    prove every found in mentions {
      every steps in 0..=top.height {
        if is_key(found, found.section, name)
            and ancestor(mentions, top.root, steps) == found.section {
          farthest_key(mentions, top.root, name, top.height) is not none
        }
      }
    } by {
      symbol_is_inherited(mentions, top.root, name, steps, found.section, top.height - steps)
    }

    symbol_is_inherited(mentions, section, name, to_root, top.root, top.height)
    symbol_is_inherited(mentions, owner, name, from_owner, top.root, top.height)
  } else {
    far = from_owner + to_root + top.height
    stops_at_root(mentions, section, name, top.root, to_root, to_root + top.height, to_owner + far)
    stops_at_root(mentions, owner, name, top.root, from_owner, from_owner + top.height, far)
    symbol_is_inherited(mentions, section, name, to_owner, owner, far)
  }
}
