// Compares the resolver with a slow model, which is written from the rules in README.md.

type Word = Int where 0 <= it <= 3
type Item = key(Word) | reference(Word) | qualified(Word, Word)
data Block { name: Word, parent: Word?, items: List<Item> }

fn outline_of(blocks: [Block]) -> Outline {
  var mentions = List<Mention>()
  for section, block in blocks {
    mentions.push(Mention { role: :section, name: block.name, section })
    if block.parent is some(name) { mentions.push(Mention { role: :parent, name, section }) }
    for item in block.items {
      match item {
        :key(name) => mentions.push(Mention { role: :key, name, section })
        :reference(name) => mentions.push(Mention { role: :reference, name, section })
        :qualified(qualifier, name) => {
          mentions.push(Mention { role: :qualifier, name: qualifier, section })
          mentions.push(Mention { role: :member, name, section })
        }
      }
    }
  }

  Outline { mentions, name_count: 4, section_count: blocks.size }
}

fn model_parent(blocks: [Block], section: Int) -> Int? {
  name = try blocks[section].parent
  blocks.find_where(block => block.name == name)
}

// A section and all that it inherits from, nearest first.
fn model_chain(blocks: [Block], section: Int) -> List<Int> {
  var chain: List<Int> = [section]
  while model_parent(blocks, chain[chain.size - 1]) is some(next) and not chain.has(next) {
    chain.push(next)
  }

  chain
}

// All the definitions that a mention can see, nearest first.
fn model_definitions(blocks: [Block], mentions: [Mention], at: Int) -> List<Int> {
  Mention { role, name, section } = mentions[at]
  if role is :section | :parent | :qualifier {
    return [mentions.find_where(m => m.role is :section and m.name == name) else return []]
  }

  start = if role is :member {
    blocks.find_where(block => block.name == mentions[at - 1].name) else return []
  } else {
    section
  }

  model_chain(blocks, start).filter_map(
    owner => mentions.find_where(m => m.role is :key and m.name == name and m.section == owner)
  )
}

fn check_against_model(blocks: [Block]) {
  outline = outline_of(blocks)
  Resolution { bindings, is_circular } = resolve(outline)
  seen = List.filled_by(bindings.size, at => model_definitions(blocks, outline.mentions, at))
  for at, binding in bindings {
    expect binding?.definition == seen[at].first()

    // Two mentions are of the same thing if there's a definition that both can see.
    for other in 0..at {
      is_same = binding is not none and binding?.symbol == bindings[other]?.symbol
      expect is_same == seen[at].any(definition => seen[other].has(definition))
    }
  }

  for section, is_in_circle in is_circular {
    expect is_in_circle == model_chain(blocks, section).any(s => model_parent(blocks, s) == section)
  }
}

type Blocks = List<Block> where it.size <= 7

test "the resolver agrees with the model" (blocks: Blocks) { check_against_model(blocks) }

test "it agrees for every way that four sections can inherit, and set one name" {
  for shape in 0..(5 * 2).pow(4) {
    check_against_model(List.filled_by(4, at => {
      digit = shape / 10.pow(at) % 10
      Block {
        name: Word(at),
        parent: Word.of(digit / 2),
        items: if digit % 2 == 0 { [:reference(0)] } else { [:reference(0), :key(0)] },
      }
    }))
  }
}
