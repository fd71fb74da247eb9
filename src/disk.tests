import file_details
import system { FakeDisk }
import ./folder { Scope }

with Fs, Disk, FileInfo, FileControl = FakeDisk.new()

fn write(path: Str, contents: [u8]) { Fs.files[path] = copy contents }

// Reads with the root /d, and gives a line for each file.
fn read_in(
  uri: Str,
  take scope: Scope = :all_but(Set()),
  root: Root = Root { path: "/d", given: "/d" },
) -> List<Text> {
  wanted = Folder.of(uri) else panic("not a folder's URI")
  reading = root.read(Request { folder: wanted, scope }) else panic("it was canceled")
  match reading {
    :found(found) => found
      .map((key, contents) => {
        "{key.trim_prefix("file:///d/")} {if contents is :text(text) { text } else { "unreadable" }}"
      })
      .sorted()
    :no_folder => ["no folder"]
    :unreachable => ["unreachable"]
    :too_large => ["too large"]
  }
}

const w = "file:///d/w"

test "a folder's files are its regular .conf files, at any depth, apart from hidden ones" {
  for path in ["a.conf", "b/c.conf/d e.conf", ".git/a.conf", "b/.a.conf", "a.txt", "a.CONF"] {
    write("/d/w/{path}", "x")
  }

  write("/d/w/{system.decode_file_name([0xff])}.conf", "y")
  write("/out/a.conf", "secret")
  file_details.make_symlink("/out/a.conf", "/d/w/link.conf")
  file_details.make_symlink("/d/w/a.conf", "/d/w/near.conf")
  file_details.make_symlink("/out", "/d/w/out")
  file_details.make_pipe("/d/w/pipe.conf", 0o600)
  expect read_in(w) == ["w/%FF.conf y", "w/a.conf x", "w/b/c.conf/d%20e.conf x"]
  expect read_in("file:///d") == read_in(w)
  expect read_in(w, :only("b/c.conf/d e.conf")) == ["w/b/c.conf/d%20e.conf x"]
  for path in [
    "link.conf", "near.conf", "out/a.conf", "pipe.conf", "b/c.conf", "a.txt", "no.conf",
    "a.conf/a.conf", "",
  ] {
    expect read_in(w, :only(path)) == []
  }
}

test "a name that's too long for any file isn't an unreadable one" {
  write("/d/w/a.conf", "x")
  long = "x".repeat(300)
  expect read_in(w, :only(each("{long}.conf", "{long}/a.conf"))) == []
}

test "a folder has to be in the root, through no link below it" {
  for path in ["/d/w/sub/a.conf", "/d2/a.conf"] { write(path, "x") }
  file_details.make_symlink("/d2", "/d/out")
  file_details.make_symlink("/d/w", "/d/near")
  for path in ["", "d2"] { expect read_in("file:///{path}") == ["unreachable"] }
  for path in ["out", "near", "near/sub", "none", "w/sub/a.conf"] {
    expect read_in("file:///d/{path}") == ["no folder"]
  }
}

test "a root that's a link goes by either name" {
  write("/d/w/a.conf", "x")
  file_details.make_symlink("/d", "/link")
  root = Root { path: "/link/", given: "/link/" }
  expect read_in(w, root: root) == ["w/a.conf x"]
  expect read_in("file:///link/w", root: root) == ["file:///link/w/a.conf x"]
}

test "what can't be read or listed is unreadable, unless it's hidden" {
  for path in ["a.conf", "locked.conf", "sub/a.conf", ".git/a.conf"] { write("/d/w/{path}", "x") }
  write("/d/w/bad.conf", [0xff, 0xfe])
  for name in ["locked.conf", "sub", ".git"] { file_details.chmod("/d/w/{name}", 0) }
  expect read_in(w)
    == ["w/a.conf x", "w/bad.conf unreadable", "w/locked.conf unreadable", "w/sub unreadable"]
  for path in ["bad.conf", "locked.conf", "sub"] {
    expect read_in(w, :only(path)) == ["w/{path} unreadable"]
  }

  file_details.chmod("/d/w", 0)
  expect read_in(w) == ["w unreadable"]
  expect read_in(w, :only("a.conf")) == ["w/a.conf unreadable"]
  expect read_in("{w}/sub") == ["unreachable"]
}

test "only the text of unopened files counts toward the size" {
  set_time_limit(120s)
  write("/d/w/a.conf", "#".repeat(quota.bytes + 1))
  write("/d/w/binary.conf", List.filled(quota.bytes + 1, u8(0xff)))
  expect read_in(w) == ["too large"]
  expect read_in(w, :all_but(Set.of(["{w}/a.conf"]))) == ["w/binary.conf unreadable"]
  write("/d/w/a.conf", "#".repeat(quota.bytes))
  expect read_in(w).size == 2
  write("/d/w/b.conf", "#")
  expect read_in(w) == ["too large"]
}

// The fake disk fails the test if a link is followed, or a pipe is waited on.
test "a link or a pipe that's swapped in during a reading isn't read" {
  for path in ["a.conf", "sub/b.conf"] { write("/d/w/{path}", "x") }
  turn = each(0..60)
  Fs.simulate_swap_attack("/d", turn)
  _ = read_in(w, each(Scope.all_but(Set()), Scope.only("sub/b.conf")))
  if turn is 0 | 59 { expect Fs.was_swapped() == (turn == 0) }
}

const places: List<Path> = ["/d", "/d/w", "/e", "/link"]
const roots: List<Path> = ["/d", "/d/w", "/link", "/link/w", "/here/../d"]

type PlaceIndex = Int where 0 <= it < places.size
type RootIndex = Int where 0 <= it < roots.size

type Upheaval =
  | remove(PlaceIndex)
  | move(PlaceIndex, to: PlaceIndex)
  | link(PlaceIndex, to: PlaceIndex)
  | clone

type Upheavals = List<Upheaval> where it.size <= 4

fn Upheaval.happen(self) {
  match self {
    :remove(at) => io.remove_tree(places[at])
    :move(from, to) => io.rename(places[from], places[to])
    :link(at, to) => {
      io.remove_tree(places[at])
      file_details.make_symlink(places[to], places[at])
    }
    :clone => {
      io.make_folders("/d/w")
      io.save("/d/w/a.conf", "new")
    }
  }
}

test "wherever the root comes to lead, a folder that's still there is read, or is unreachable" (
  root_at: RootIndex,
  upheavals: Upheavals,
) {
  write("/d/w/a.conf", "x")
  write("/e/w/b.conf", "y")
  file_details.make_symlink("/d", "/link")
  root = Root { path: roots[root_at], given: roots[root_at].display() }
  expect read_in(w, root: root) == ["w/a.conf x"]
  for upheaval in upheavals {
    upheaval.happen() catch _ { continue }  // The disk doesn't allow all of them.
    is_there = (io.real_path("/d/w") == "/d/w") catch _ { false }
    if not is_there { continue }
    truth = read_in(w, root: Root { path: "/", given: "/" })
    expect [truth, ["unreachable"]].has(read_in(w, root: root))
  }
}
