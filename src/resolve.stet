// Works out what each name refers to, in time that's linear in the number of names, however deep
// the inheritance is.
//
// - A section's name refers to the first section that has it.
// - A setting's name is looked up in its section, then in that one's parent, and so on. In a circle
//   of inheritance the search goes round once, so the circle is the only mistake that's reported.
// - A key that overrides an inherited one is the same setting.
import ./syntax { Role }

// One appearance of a name. Names and sections are numbered from 0, and `section` is the one that
// it's written in.
pub data Mention { role: Role, name: Size, section: Size }

// The mentions in all of the files, in order.
pub data Outline { mentions: List<Mention>, name_count: Size, section_count: Size }

// Both fields are indexes of mentions. `definition` is the nearest header or key that has the name.
// `symbol` is the same for all mentions of one section, or of one setting and its overrides.
pub data Binding { definition: Size, symbol: Size }

pub data Resolution {
  bindings: List<Binding?>,  // for each mention, or none if it refers to nothing
  is_circular: List<Bool>,   // for each section, whether it inherits from itself
}

pub fn resolve(outline: Outline) -> Resolution {
  var bindings = bind_sections(outline)
  sections = gather_sections(outline, bindings)
  var is_circular = List.filled(sections.size, false)
  var scope = Scope { mentions: outline.mentions, visible: List.filled(outline.name_count, none) }
  for root in find_roots(sections) {
    circle = rest_of_circle(sections, root)
    if sections[root].parent is not none {
      is_circular[root] = true
      for section in circle { is_circular[section] = true }
    }

    for section in reverse circle { scope.enter(sections[section]) }
    bind_settings(sections, root, edit scope, edit bindings)
    scope.undo_to(0)
  }

  Resolution { bindings, is_circular }
}

// Binds the names of sections, and leaves those of settings as none.
fn bind_sections(outline: Outline) -> List<Binding?> {
  var headers = List<Binding?>.filled(outline.name_count, none)
  for at, mention in outline.mentions {
    if mention.role is :section and headers[mention.name] is none {
      headers[mention.name] = Binding { definition: at, symbol: at }
    }
  }

  outline.mentions.map(mention => match mention.role {
    :section | :parent | :qualifier => headers[mention.name]
    :key | :reference | :member => none
  })
}

data Section {
  parent: Size? = none,
  children: List<Size> = [],
  keys: List<Size> = [],     // the mentions that define a setting here
  lookups: List<Size> = [],  // the mentions to look up here, which include the keys
}

fn gather_sections(outline: Outline, bindings: [Binding?]) -> List<Section> {
  var sections = List.filled(outline.section_count, Section {})
  for at, mention in outline.mentions {
    match mention.role {
      :section | :qualifier => {}
      :parent => sections[mention.section].parent = section_of(outline, bindings[at])
      :key => {
        sections[mention.section].keys.push(at)
        sections[mention.section].lookups.push(at)
      }
      :reference => sections[mention.section].lookups.push(at)
      :member => if section_of(outline, bindings[at - 1]) is some(section) {
        sections[section].lookups.push(at)
      }
    }
  }

  for child in 0..sections.size {
    if sections[child].parent is some(parent) { sections[parent].children.push(child) }
  }

  sections
}

fn section_of(outline: Outline, header: Binding?) -> Size? {
  outline.mentions[try header?.definition].section
}

// The sections that all others inherit from. A circle has no top, so one of its sections stands in,
// and sees all the others above it.
fn find_roots(sections: [Section]) -> List<Size> {
  var roots = List<Size>(), climbed_from = List<Size?>.filled(sections.size, none)
  for start in 0..sections.size {
    var at: Size = start
    while climbed_from[at] is none {
      climbed_from[at] = start
      at = sections[at].parent else break
    }

    // Otherwise it has joined an earlier climb, which found the root.
    if climbed_from[at] == start { roots.push(at) }
  }

  roots
}

// The ancestors of a section that has no parent or is in a circle, nearest first.
fn rest_of_circle(sections: [Section], root: Size) -> List<Size> {
  var ancestors = List<Size>(), at = root
  while sections[at].parent is some(parent) and parent != root {
    ancestors.push(parent)
    at = parent
  }

  ancestors
}

// A section that's still to be entered, and how long the scope's log was in its parent.
data Visit { section: Size, undo_size: Size }

// Walks down from `root`, so that the scope holds just what the current section can see.
fn bind_settings(sections: [Section], root: Size, edit scope: Scope, edit bindings: [Binding?]) {
  var visits: List<Visit> = [Visit { section: root, undo_size: scope.undo.size }]
  while visits.pop() is some(visit) {
    section = sections[visit.section]
    scope.undo_to(visit.undo_size)
    scope.enter(section)
    for at in section.lookups { bindings[at] = scope.visible[scope.mentions[at].name] }
    for child in section.children {
      if child != root {
        visits.push(Visit { section: child, undo_size: scope.undo.size })
      }
    }
  }
}

// The setting that each name stands for, and a log of what the names stood for before.
type Scope { mentions: [Mention], visible: List<Binding?>, undo: List<(Size, Binding?)> = [] }

// The keys go in last first, so that a section's first definition of a name is the one that shows.
fn Scope.enter(edit self, section: Section) {
  for key in reverse section.keys {
    name = @mentions[key].name
    overridden = @visible[name]
    @undo.push((name, overridden))
    @visible[name] = Binding { definition: key, symbol: overridden?.symbol else key }
  }
}

fn Scope.undo_to(edit self, size: Size) {
  while @undo.size > size and @undo.pop() is some((name, binding)) { @visible[name] = binding }
}
