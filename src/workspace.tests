import tasks
import ./document { Position, Range, quota }

test "only an open file can be changed, and only to a later version" {
  var workspace = Workspace()
  expect workspace.apply(:change("a", 2, [])) fails BadEdit.not_open
  workspace.apply(:open("a", 2, ""))
  expect workspace.apply(:change("a", 2, [])) fails BadEdit.old_version
  workspace.apply(:change("a", 5, []))
  workspace.apply(:close("a"))
  expect workspace.apply(:change("a", 6, [])) fails BadEdit.not_open
}

test "the quota covers all files, and closing or replacing one makes room" {
  var workspace = Workspace()
  half = "#".repeat(quota.bytes / 2)
  for uri in ["a", "b", "b"] { workspace.apply(:open(Uri(uri), 1, half)) }
  expect workspace.apply(:open("c", 1, "#")) fails BadChange.too_large
  workspace.apply(:close("a"))
  workspace.apply(:open("c", 1, half))
}

test "there's a limit on the number of files" {
  var workspace = Workspace()
  for n in 0..max_files { workspace.apply(:open(Uri("{n}"), 1, "")) }
  workspace.apply(:open("0", 1, ""))
  expect workspace.apply(:open("more", 1, "")) fails BadEdit.too_many_files
}

const long_file_lines = 100_000
const typed: List<Text> = ["", "a", "\n", "\r", "a = 1\n\n"]

type LineNumber = Int where 0 <= it <= long_file_lines
type Few = Int where 0 <= it <= 3
type Typed = Int where 0 <= it < typed.size
data SmallChange { line: LineNumber, removed_lines: Few, typed: Typed }
type SmallChanges = List<SmallChange> where it.size <= 3

fn SmallChange.change(self) -> Change {
  start = Position { line: @line, character: 0 }
  end = Position { line: @line + @removed_lines, character: 0 }
  Change { range: Range { start, end }, text: typed[@typed] }
}

// Memory stands in for time, which a test can't measure exactly. The limit is too small for any
// copy of the file's lines.
test "a small edit doesn't copy its file, even while a job has the version before" (
  changes: SmallChanges,
) {
  set_time_limit(120s)
  var before = Workspace()
  before.apply(:open("a", 1, "\n".repeat(long_file_lines)))
  tasks.isolated(tasks.Limits { memory: 2 * long_file_lines }, () => {
    var after = copy before
    after.apply(:change("a", 2, changes.map(each => each.change())))
  })
}

fn Workspace.uris(self) -> List<Text> { @sorted_files().map(file => file.uri) }

test "with a folder, a file keeps the spelling it was opened with, and answers to any other" {
  var workspace = Workspace(Folder.of("file:///w"))
  for uri in ["file:///w/%7a", "file:///w/b", "file:///w/é"] {
    workspace.apply(:open(Uri(uri), 1, ""))
  }

  workspace.apply(:change("file:///w/z", 2, []))
  expect workspace.uris() == ["file:///w/é", "file:///w/b", "file:///w/%7a"]
  workspace.apply(:close("file:///w/%c3%a9"))
  workspace.apply(:open("file:///w/%62", 1, ""))
  expect workspace.uris() == ["file:///w/%62", "file:///w/%7a"]
}

test "without a folder, each spelling is a file of its own" {
  var workspace = Workspace()
  for uri in ["file:///z", "file:///%7a"] { workspace.apply(:open(Uri(uri), 1, "")) }
  expect workspace.uris() == ["file:///%7a", "file:///z"]
}

fn listing(texts: [(Str, Str)]) -> Listing {
  Map.of(texts, ((uri, text)) => (copy uri, Contents.text(text)))
}

test "a reading replaces the unopened files, which can't be edited, and leaves the open ones" {
  var workspace = Workspace()
  workspace.load(listing([("a", "1"), ("b", "2"), ("c", "3")]))
  expect workspace.apply(:change("a", 2, [])) fails BadEdit.not_open
  workspace.apply(:open("a", 1, "open"))
  expect workspace.agrees_with(listing([("c", "3"), ("b", "2")]))
  expect not workspace.agrees_with(listing([("b", "2")]))
  expect not workspace.agrees_with(listing([("b", "2"), ("c", "4")]))
  expect not workspace.agrees_with(listing([("b", "2"), ("c", "3"), ("d", "")]))
  workspace.load(listing([("a", "1"), ("d", "22")]))
  expect workspace.uris() == ["a", "d"] and workspace.usage.bytes == 6
  workspace.apply(:revert("a", :text("5")))
  expect workspace.agrees_with(listing([("a", "5"), ("d", "22")]))
}

test "the quota counts each file once, whether it's open or not, and only after a whole reading" {
  var workspace = Workspace()
  half = "#".repeat(quota.bytes / 2)
  workspace.load(listing([("a", half), ("b", half)]))
  workspace.apply(:open("a", 1, half))
  expect workspace.apply(:open("c", 1, "#")) fails BadChange.too_large
  workspace.load(listing([("c", half), ("b", "")]))
  expect workspace.load(listing([("c", half), ("b", "#")])) fails BadChange.too_large
  expect workspace.apply(:revert("a", :text(half + "#"))) fails BadChange.too_large
}

test "the limit on the number of files covers open and unopened ones together" {
  var workspace = Workspace(), found = Listing()
  for n in 0..max_files { found["{n}"] = :text("") }
  workspace.load(found)
  workspace.apply(:open("0", 1, ""))
  expect workspace.apply(:open("more", 1, "")) fails BadEdit.too_many_files
  expect workspace.apply(:revert("more", :unreadable)) fails BadEdit.too_many_files
  found["more"] = :unreadable
  expect workspace.load(found) fails BadEdit.too_many_files
}
