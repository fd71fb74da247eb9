import ./diagnostics
import ./document { Position }
import ./samples

// Rewrites ASCII files as an editor would.
fn apply(texts: [Text], analysis: Analysis, mentions: [Size], new_name: Str) -> List<Text> {
  var files = texts.map(text => text.split('\n').map(line => copy line))
  for at in reverse mentions {
    site = analysis.sites[at]
    edit line = files[site.file][site.line]
    line = line[..site.columns.start] + new_name + line[site.columns.end..]
  }

  files.map(lines => lines.join("\n"))
}

// Renames the first thing on a line of the first file. `files` has " | " between files.
fn renamed(files: Str, line: Size, new_name: Str) -> Text {
  texts = files.split_text(" | ").map(text => samples.file(text))
  analysis = samples.analyze(texts)
  mention = lookup.mention_at(analysis, "0", Position { line, character: 1 }) else panic("no name")
  mentions = plan(analysis, mention, new_name) catch obstacle {
    return if obstacle is :blocked(at) { "blocked at {at.file}:{at.line}" } else { "{obstacle}" }
  }

  apply(texts, analysis, mentions, new_name).join(" | ").replace("\n", "; ")
}

test "a rename follows inheritance, and leaves other things of that name alone" {
  expect renamed(
    `[a]; x = x | [b : a]; x = ${a.x}; y = ${x} $${x} | [x]; x = ${x} ${b.x}`,
    1,
    "new",
  ) == `[a]; new = x | [b : a]; new = ${a.new}; y = ${new} $${x} | [x]; x = ${x} ${b.new}`
  expect renamed(`[b : a]; x = 1 | [a]; x = 2; [c : a]; x = 3`, 1, "z")
    == `[b : a]; z = 1 | [a]; z = 2; [c : a]; z = 3`
  expect renamed(`[b : a]; x = 1 | [a]; [c : a]; x = ${b.x}; y = ${x}`, 1, "y2")
    == `[b : a]; y2 = 1 | [a]; [c : a]; x = ${b.y2}; y = ${x}`
  expect renamed(`[a]; a = ${a.a} | [b : a]`, 0, "c") == `[c]; a = ${c.a} | [b : c]`
}

test renamed {
  `[a : b]; x = 1; [b : a]; y = ${x}`, 1, "z" => `[a : b]; z = 1; [b : a]; y = ${z}`
  `[a : b]; x = 1; [b : a]; y = ${x`, 1, "z"  => "blocked at 0:3"
  `[a]; x = 1; [a]; y; [b : c]`, 1, "z"       => "blocked at 0:2"
  `[a]; x = 1; y; [a]`, 1, "z"                => "blocked at 0:2"
  `[a]; x = 1; [b : c] | y`, 1, "z"           => "blocked at 0:2"
  `[a]; x = 1; [b]; y = 2`, 1, "y"            => `[a]; y = 1; [b]; y = 2`
  `[a]; x = 1`, 1, "x"                        => `[a]; x = 1`
  `[a]; x = 1`, 1, "x y"                      => "not_a_name"
  `[a]; x = 1`, 1, ""                         => "not_a_name"
  `[a]; x = 1; y = 2`, 1, "y"                 => "changes_meaning"
  `[a]; x = 1 | [b : a]; y = 2`, 1, "y"       => "changes_meaning"
  `[b : a]; x = 1 | [a]; y = 2`, 1, "y"       => "changes_meaning"
  `[a]; x = 1 | [b]; z = ${a.y}`, 1, "y"      => "changes_meaning"
  `[a] | [b]`, 0, "b"                         => "changes_meaning"
  `[a] | [c]; x = ${b.x}`, 0, "b"             => "changes_meaning"
  `[a] | [c : b]`, 0, "b"                     => "blocked at 1:0"
  `[a] | [c : a]; x = ${env.x}`, 0, "env"     => `[env] | [c : env]; x = ${env.x}`
  `[a]; x = 1 | [c]; y = ${a.x}`, 0, "env"    => "changes_meaning"
  `[a]; x = ${a.gone}`, 0, "env"              => "changes_meaning"
  `[a]; x = ${x}${a.x}`, 1, "env"             => `[a]; env = ${env}${a.env}`
  `[env]; x = ${env.x}`, 0, "a"               => `[a]; x = ${env.x}`
  `[env]; x = ${env.x}`, 0, "env"             => `[env]; x = ${env.x}`
}

test "a rename that the quota has no room for is refused" {
  expect renamed("[a]; x = " + `${x}`.repeat(9000), 1, "n".repeat(1000)) == "over_quota"
  expect renamed("[a; x = " + `${x}`.repeat(9000), 1, "n".repeat(1000)) == "blocked at 0:0"
}

test "a rename may have 1,000 edits on each line, and no more" {
  uses = `${x}`.repeat(999)
  expect renamed("[a]; x = {uses}; y = $\{x}{uses} | [b : a]; ; x = {uses}", 1, "z").count("z")
    == 3000
  expect renamed("[a]; x = $\{x}{uses}", 1, "z") == "too_many_on_a_line"
  expect renamed("[a]; x = $\{x}{uses}; y = 1", 1, "y") == "changes_meaning"

  // Opening the file wouldn't help.
  marked = samples.analyze_unopened(["\u{feff}x = $\{x}{uses}"])
  expect plan(marked, 0, "z") fails :too_many_on_a_line
}

// They're all of one length, so that a rename moves no mistake.
type Word = aaa | bbb | ccc | env
type Line = header(Word, Word?) | set(Word) | refer(Word, Word) | qualify(Word, Word, Word)

fn Line.text(self) -> Text {
  match self {
    :header(name, parent) => if parent is some(base) {
      "[{name.name}:{base.name}]"
    } else {
      "[{name.name}]"
    }
    :set(key) => "{key.name} = {key.name}"
    :refer(key, name) => "{key.name} = $\{{name.name}}"
    :qualify(key, section, name) => "{key.name} = $\{{section.name}.{name.name}}"
  }
}

fn mistakes(analysis: Analysis) -> List<diagnostics.Diagnostic> {
  diagnostics.find(analysis).flatten().map(found => diagnostics.Diagnostic { ..found, message: "" })
}

// Writes the files, without the headers that would stop every rename.
fn unblocked_texts(take files: List<List<Line>>) -> List<Text> {
  loop {
    texts = files.map(lines => lines.map(line => line.text()).join("\n"))
    blocker = blockers.find_first(samples.analyze(texts)) else return texts
    files[blocker.file].remove(blocker.line)
  }
}

// This goes through the real text, which the check in `plan` doesn't.
test "renamed files mean the same, and an unused name is never refused" (
  first: List<Line>,
  second: List<Line>,
  new: Word?,
) {
  texts = unblocked_texts([first, second].map(lines => copy lines.first_items(8)))
  new_name = new?.name else "zzz"
  before = samples.analyze(texts)
  for mention, binding in before.resolution.bindings {
    mentions = plan(before, mention, new_name) catch obstacle {
      expect obstacle == if binding is none { :refers_to_nothing } else { :changes_meaning }
      expect binding is none or new is not none
      continue
    }

    after = samples.analyze(apply(texts, before, mentions, new_name))
    expect after.name_of(mention) == new_name
    expect after.resolution == before.resolution
    expect mistakes(after) == mistakes(before)
  }
}

test "an unreadable file stops a rename, in its turn among other mistakes" {
  expect plan(samples.analyze_unopened(["[a]", none, "["]), 0, "b") fails :blocked(Blocker {
    file: 1,
    line: 0,
  })

  expect plan(samples.analyze_unopened(["[a]\n[a]", none]), 0, "b") fails :blocked(Blocker {
    file: 0,
    line: 1,
  })
}
