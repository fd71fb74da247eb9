// Works out what each name refers to, in time that's linear in the number of names, however deep
// the inheritance is.
//
// - A section's name refers to the first section that has it.
// - A setting's name is looked up in its section, then in that one's parent, and so on. In a circle
//   of inheritance the search goes round once, so the circle is the only mistake that's reported.
// - A key that overrides an inherited one is the same setting.
// - An environment variable refers to nothing here.
part resolve_rules, resolve_proofs, binding_proofs

import ./syntax { Role }

// One appearance of a name. Names and sections are numbered from 0, and `section` is the one that
// it's written in.
pub data Mention { role: Role, name: Size, section: Size }

// The mentions in all of the files, in order.
pub data Outline { mentions: List<Mention>, name_count: Size, section_count: Size }

// Both fields are indexes of mentions. `definition` is the nearest header or key that has the name.
// `symbol` is the same for all mentions of one section, or of one setting and its overrides.
pub data Binding { definition: Size, symbol: Size }

pub data Resolution {
  bindings: List<Binding?>,  // for each mention, or none if it refers to nothing
  is_circular: List<Bool>,   // for each section, whether it inherits from itself
}

pub fn resolve(outline: Outline) -> Resolution {
  spec mentions = outline.mentions
  claim is_resolution_of(result, outline)

  var bindings = bind_sections(outline)
  sections = gather_sections(outline, bindings)
  roots = find_roots(sections, proof_only(mentions))
  var scope = Scope { mentions: outline.mentions, visible: List.filled(outline.name_count, none) }
  for done, root in roots {
    invariant every at in 0..mentions.size {
      is_bound(mentions, bindings, at)
        or (search_start(mentions, at) is some(start)
          and not has_root_among(mentions, start, roots[..done]))
    }

    bind_family(sections, root, edit scope, edit bindings, proof_only(mentions))
  }

  proof symbols_are_things(mentions, bindings)
  Resolution { bindings, is_circular: mark_circles(sections, roots, proof_only(mentions)) }
}

// Binds the names of sections, and leaves those of settings as none.
fn bind_sections(outline: Outline) -> List<Binding?> {
  claim binds_only_sections(outline.mentions, result)

  var headers = List<Binding?>.filled(outline.name_count, none)
  for at, mention in outline.mentions {
    invariant every name, header in headers {
      is_header(header, first_header(outline.mentions[..at], name))
    }

    if mention.role is :section and headers[mention.name] is none {
      headers[mention.name] = Binding { definition: at, symbol: at }
    }
  }

  outline.mentions.map(mention => match mention.role {
    :section | :parent | :qualifier => headers[mention.name]
    :key | :reference | :member | :variable => none
  })
}

data Section {
  parent: Size? = none,
  children: List<Size> = [],
  keys: List<Size> = [],     // the mentions that define a setting here
  lookups: List<Size> = [],  // the mentions to look up here, which include the keys
}

fn gather_sections(outline: Outline, bindings: [Binding?]) -> List<Section> {
  spec mentions = outline.mentions
  proved require binds_only_sections(mentions, bindings)
  claim result.size == outline.section_count and has_parents(result, mentions)
  claim has_children(result) and has_names(result, mentions, mentions.size)

  var sections = List.filled(outline.section_count, Section {})
  for at, mention in outline.mentions {
    invariant every number, section in sections {
      section.parent == parent_so_far(mentions, at, number) and section.children.is_empty()
    }

    invariant has_names(sections, mentions, at)

    match mention.role {
      :section | :qualifier | :variable => {}
      :parent => sections[mention.section].parent = section_of(outline, bindings[at])
      :key => {
        sections[mention.section].keys.push(at)
        sections[mention.section].lookups.push(at)
      }
      :reference => sections[mention.section].lookups.push(at)
      :member => if section_of(outline, bindings[at - 1]) is some(section) {
        sections[section].lookups.push(at)
      }
    }
  }

  for child in 0..sections.size {
    invariant every number, section in sections {
      section.parent == parent_of(mentions, number)
        and if number < child { (section.parent else 0) < sections.size }
    }

    invariant every number, section in sections {
      every other: Size {
        section.children.has(other) == (other < child and sections[other].parent == number)
      }
    }

    if sections[child].parent is some(parent) { sections[parent].children.push(child) }
  }

  sections
}

fn section_of(outline: Outline, header: Binding?) -> Size? {
  outline.mentions[try header?.definition].section
}

// The sections that all others inherit from. A circle has no top, so one of its sections stands in,
// and sees all the others above it.
fn find_roots(sections: [Section], mentions: ProofOnly<List<Mention>>) -> List<Size> {
  proved require has_parents(sections, mentions)
  claim are_all_roots(mentions, result, sections.size)

  var roots = List<Size>(), climbed_from = List<Size?>.filled(sections.size, none)
  for start in 0..sections.size {
    invariant every section, from in climbed_from {
      if from is some(earlier) {
        earlier < start and has_root_among(mentions, section, roots)
      } else {
        section >= start
      }
    }

    var at: Size = start
    spec before = climbed_from
    while climbed_from[at] is none {
      invariant climbed_from.size == sections.size and (at == start or climbed_from[start] == start)

      // This climb's sections all lead to `at`. So if it's one of them, it's in a circle.
      invariant every section, from in climbed_from {
        if from == start {
          parent_of(mentions, section) is some(parent) and inherits(mentions, parent, at)
        } else {
          from == before[section]
        }
      }

      climbed_from[at] = start
      proof climbs_on(mentions, at)
      at = sections[at].parent else break
    }

    prove every section, from in climbed_from {
      if from == start { inherits(mentions, section, at) }
    }

    prove every section in 0..sections.size {
      every root in roots {
        if inherits(mentions, section, at) and inherits(mentions, at, root) {
          inherits(mentions, section, root)
        }
      }
    } by {
      is_transitive(mentions, section, at, root)
    }

    // Otherwise it has joined an earlier climb, which found the root.
    if climbed_from[at] == start { roots.push(at) }
  }

  roots
}

// The ancestors of a section that has no parent or is in a circle, nearest first.
fn rest_of_circle(
  sections: [Section],
  root: Size,
  mentions: ProofOnly<List<Mention>>,
) -> List<Size> {
  proved require has_parents(sections, mentions)
  claim is_whole_line(mentions, root, result)
  claim every from: Size {
    inherits(mentions, root, from) == (from == root or result.has(from))
  }

  var ancestors = List<Size>(), at = root
  while sections[at].parent is some(parent) and parent != root {
    invariant at == (ancestors.last() else root)

    ancestors.push(parent)
    at = parent
  }

  proof line_has_all(mentions, root, ancestors)
  ancestors
}

fn mark_circles(
  sections: [Section],
  roots: [Size],
  mentions: ProofOnly<List<Mention>>,
) -> List<Bool> {
  proved require has_parents(sections, mentions) and are_all_roots(mentions, roots, sections.size)
  claim result.size == sections.size
  claim every section, is_circular in result { is_circular == is_in_circle(mentions, section) }

  var is_circular = List.filled(sections.size, false)
  for done, root in roots {
    invariant every section, is_marked in is_circular {
      is_marked
        == (is_in_circle(mentions, section) and has_root_among(mentions, section, roots[..done]))
    }

    proof one_circle_in_family(mentions, root)
    if sections[root].parent is none { continue }
    spec before = is_circular
    is_circular[root] = true
    circle = rest_of_circle(sections, root, mentions)
    for at, section in circle {
      invariant every other, is_marked in is_circular {
        is_marked == (before[other] or other == root or circle[..at].has(other))
      }

      is_circular[section] = true
    }
  }

  is_circular
}

// Binds the settings' names that are looked up in `root`, and in all that inherits from it.
fn bind_family(
  sections: [Section],
  root: Size,
  edit scope: Scope,
  edit bindings: [Binding?],
  mentions: ProofOnly<List<Mention>>,
) {
  proved require describes(sections, mentions) and is_root(mentions, root)
  proved require scope.mentions == mentions and bindings.size == mentions.size and scope.is_blank()
  claim scope.is_blank()
  claim every at in 0..mentions.size {
    if is_in_family(mentions, at, root) or is_bound(mentions, old bindings, at) {
      is_bound(mentions, bindings, at)
    }
  }

  circle = rest_of_circle(sections, root, mentions)
  spec top = Top { root, height: circle.size }
  for at, section in reverse circle {
    invariant scope.as_at(0) == old scope.visible
    invariant every name, binding in scope.visible {
      is_from_line(binding, mentions, circle[at..], name)
    }

    scope.enter(sections[section])
    proof finds_keys(sections, mentions, section)
  }

  proof root_is_ready(scope.visible, mentions, root, circle)
  spec before = bindings
  bind_settings(sections, root, edit scope, edit bindings, proof_only(top))
  proof family_is_bound(mentions, before, bindings, top)
  scope.undo_to(0)
}

// A section that's still to be entered, and how long the scope's log was in its parent.
data Visit { section: Size, undo_size: Size }

// Walks down from `root`, so that the scope holds just what the current section can see.
fn bind_settings(
  sections: [Section],
  root: Size,
  edit scope: Scope,
  edit bindings: [Binding?],
  top: ProofOnly<Top>,
) {
  proved require describes(sections, scope.mentions)
    and bindings.size == scope.mentions.size
    and top.root == root
    and top.height >= 0
  proved require is_ready(scope.visible, scope.mentions, root, top)
  claim scope.as_at(0) == (old scope).as_at(0)
  claim binds_family(scope.mentions, old bindings, bindings, top)

  spec mentions = scope.mentions
  spec var reached = SpecSet<Int>()
  proof one_step(mentions, root, root)
  var visits: List<Visit> = [Visit { section: root, undo_size: scope.undo.size }]
  while visits.pop() is some(visit) {
    invariant scope.as_at(0) == (old scope).as_at(0)

    // Undoing the log to a visit's size gives the scope of that section's parent.
    invariant are_ready(visits, scope, top)
    invariant every each in visits { inherits(mentions, each.section, root) }
    invariant every number: Size {
      if reached.has(number) { inherits(mentions, number, root) }
    }

    // No child of a section that's been reached is left out.
    invariant every number: Size {
      if number == root or (sections.get(number)?.parent is some(parent) and reached.has(parent)) {
        reached.has(number) or visits.any(each => each.section == number)
      }
    }

    // Just the names that are looked up in those sections have been bound.
    invariant every at, binding in bindings {
      if search_start(mentions, at) is some(start) and reached.has(start) {
        is_found(binding?.definition, binding?.symbol, mentions, start, mentions[at].name, top)
      } else {
        binding == (old bindings)[at]
      }
    }

    section = sections[visit.section]
    scope.undo_to(visit.undo_size)
    proof finds_keys(sections, mentions, visit.section)
    prove is_ready(scope.visible, mentions, visit.section, top)
    scope.enter(section)
    prove is_inside(scope.visible, mentions, visit.section, top)
    spec before = bindings
    for done, at in section.lookups {
      invariant every other, binding in bindings {
        if section.lookups[..done].has(other) {
          is_found(
            binding?.definition,
            binding?.symbol,
            mentions,
            visit.section,
            mentions[other].name,
            top,
          )
        } else {
          binding == before[other]
        }
      }

      bindings[at] = scope.visible[scope.mentions[at].name]
    }

    spec waiting = visits
    for done, child in section.children {
      invariant waiting.is_prefix_of(visits) and are_ready(visits, scope, top)
      invariant every other in section.children[..done] {
        other == root or visits.any(each => each.section == other)
      }

      proof child_is_ready(scope.visible, mentions, visit.section, child, top)
      if child != root {
        visits.push(Visit { section: child, undo_size: scope.undo.size })
      }
    }

    spec reached = reached.with_key(visit.section)
  }

  proof reaches_family(sections, mentions, reached, root)
}

// The setting that each name stands for, and a log of what the names stood for before.
type Scope { mentions: [Mention], visible: List<Binding?>, undo: List<(Size, Binding?)> = [] }

// What was visible when the log had this size.
spec fn rewound(visible: [Binding?], undo: [(Size, Binding?)], size: Int) -> [Binding?] {
  decreases undo.size
  claim result.size == visible.size

  if undo.size <= max(size, 0) { return visible }
  (name, binding) = undo[undo.size - 1]
  earlier = if name < visible.size { visible.with_item_at(name, binding) } else { visible }
  rewound(earlier, undo[..undo.size - 1], size)
}

spec fn Scope.as_at(self, size: Int) -> [Binding?] { rewound(@visible, @undo, size) }

spec fn Scope.is_blank(self) -> Bool {
  @undo.is_empty() and every binding in @visible { binding is none }
}

// The keys go in last first, so that a section's first definition of a name is the one that shows.
fn Scope.enter(edit self, section: Section) {
  claim @undo.size >= old @undo.size and @visible.size == old @visible.size
  claim every size in 0..=old @undo.size { @as_at(size) == (old self).as_at(size) }
  claim every name, binding in @visible {
    is_entered(binding, (old @visible)[name], @mentions, section.keys, name)
  }

  for key in reverse section.keys {
    invariant @undo.size >= old @undo.size and @visible.size == old @visible.size

    name = @mentions[key].name
    overridden = @visible[name]
    @undo.push((name, overridden))
    @visible[name] = Binding { definition: key, symbol: overridden?.symbol else key }
  }
}

fn Scope.undo_to(edit self, size: Size) {
  claim @undo.size == min(size, old @undo.size)
  claim every earlier in 0..=size { @as_at(earlier) == (old self).as_at(earlier) }
  claim @visible == (old self).as_at(size)

  while @undo.size > size and @undo.pop() is some((name, binding)) { @visible[name] = binding }
}
