// The files that one editor has open, and the rest of its folder's. A copy is cheap, and doesn't
// see later edits.
import ./document { BadChange, Change, Document, Usage }
import ./file_uri
import ./folder { Contents, Folder, Listing, Request }

pub const max_files = 10_000
pub const max_uri_size = 4096

pub type Uri = Text where it.size <= max_uri_size

// `version` is the editor's own number for an open file's text.
pub type Origin = editor(version: Int) | disk(Contents)

// `key` tells it from other files and puts it in order, and `uri` is how it's spelled to the
// editor.
pub data File { key: Text, uri: Text, origin: Origin, document: Document }

fn File.unopened(key: Str, contents: Contents) -> File {
  File { key, uri: key, origin: :disk(contents), document: Document.of(contents.counted_text()) }
}

pub fn File.version(self) -> Int? {
  if @origin is :editor(version) { version } else { none }
}

pub fn File.is_open(self) -> Bool { @origin is :editor(_) }

pub fn File.is_unreadable(self) -> Bool { @origin is :disk(:unreadable) }

// An unopened file has the text that was read, and the server's spelling.
spec fn File.is_true_to_origin(self) -> Bool {
  if @origin is :disk(contents) {
    @uri == @key and document.text_of(@document.lines.items()) == contents.counted_text().bytes
  }
}

pub type Edit =
  | open(uri: Uri, version: Int, text: Text)
  | change(uri: Uri, version: Int, changes: List<Change>)
  | close(uri: Uri)
  | revert(uri: Uri, on_disk: Contents)  // closes a file that's also on disk

pub fn Edit.uri(self) -> Str {
  match self {
    :open(uri, _, _) | :change(uri, _, _) | :close(uri) | :revert(uri, _) => uri
  }
}

pub type BadEdit = not_open | old_version | too_many_files

// `revision` counts the edits to all of the files, so it names one version of them all.
pub type Workspace {
  pub readonly folder: Folder?,
  pub readonly files: Map<Text, Frozen<File>> = Map(),
  pub readonly usage: Usage = Usage {},
  pub readonly revision: Int = 0,
}
  claim every key, file in @files { file.key == key and key_in(@folder, file.uri) == key }
  claim every _, file in @files { file.is_true_to_origin() }
  claim every method except [move_to] { @folder == old @folder }

fn key_in(known: Folder?, uri: Str) -> Text {
  if known is none { uri } else { file_uri.canonical(uri) }
}

pub fn Workspace.key_of(self, uri: Str) -> Text { key_in(@folder, uri) }

pub fn Workspace.is_open(self, key: Str) -> Bool {
  @files.get(key) is some(file) and file.is_open()
}

pub fn Workspace.has_unopened(self, key: Str, contents: Contents) -> Bool {
  @files.get(key) is some(file) and file.origin is :disk(known) and known == contents
}

pub fn Workspace.is_in_unreadable_folder(self, key: Str) -> Bool {
  for at, byte in key.bytes {
    if byte == '/' and @has_unopened(key[..at], :unreadable) { return true }
  }

  false
}

// Whether a request is for all of the folder's files, apart from the open ones.
pub spec fn Workspace.is_completed_by(self, request: Request) -> Bool {
  request.folder == @folder
    and request.scope is :all_but(skipped)
    and every key: Text { skipped.has(key) == @is_open(key) }
}

// What to read to bring the unopened files up to date. Returns none if there's no folder.
pub fn Workspace.rest_of_folder(self) -> Request? {
  claim if result is some(request) { @is_completed_by(request) } else { @folder is none }

  within = try @folder
  var open = Set<Text>()
  for key, file in @files {
    if file.is_open() { open.add(key) }
  }

  Request { folder: within, scope: :all_but(open) }
}

pub fn Workspace.has(self, uri: Str) -> Bool { @files.has(@key_of(uri)) }

// Whether the unopened files are just these, with these contents.
pub fn Workspace.agrees_with(self, found: Listing) -> Bool {
  claim result == every key: Text {
    every contents: Contents { @has_unopened(key, contents) == (found.get(key) == contents) }
  }

  found.all((key, contents) => @has_unopened(key, contents))
    and @files.all((key, file) => file.is_open() or found.has(key))
}

// The plain text of a file.
pub spec fn Workspace.text(self, key: Text) -> [u8]? {
  document.text_of((try @files.get(key)).document.lines.items())
}

pub fn Workspace.new(take known: Folder? = none) -> Workspace { Workspace { folder: known } }

pub spec fn are_in_order(files: [Frozen<File>]) -> Bool {
  every j in 0..files.size {
    every i in 0..j { files[i].key < files[j].key and files[i].uri != files[j].uri }
  }
}

pub spec fn Workspace.has_just(self, files: [Frozen<File>]) -> Bool {
  (every file in files { @files.get(file.key) == file })
    and every _, file in @files { files.has(file) }
}

// The files in order of their keys, so that nothing depends on the order they were opened in.
pub fn Workspace.sorted_files(self) -> List<Frozen<File>> {
  claim are_in_order(result)
  claim @has_just(result)

  @files.values().sorted_by(file => file.key[..])
}

// It doesn't matter which of them are open.
pub spec fn have_same_texts(a: Workspace, b: Workspace) -> Bool {
  every key: Text {
    a.text(key) == b.text(key)
      and a.has_unopened(key, :unreadable) == b.has_unopened(key, :unreadable)
  }
}

// Two workspaces with the same texts have the same parsed lines, in the same order of files.
pub proof fn history_is_ignored(a: Workspace, b: Workspace) {
  require have_same_texts(a, b)

  spec ours = a.sorted_files()
  spec theirs = b.sorted_files()
  claim ours.size == theirs.size
  claim every at, file in ours {
    file.key == theirs[at].key
      and file.is_unreadable() == theirs[at].is_unreadable()
      and identical(file.document.lines.items(), theirs[at].document.lines.items())
  }

  prove every file in ours {
    a.text(file.key) == b.text(file.key) and b.files.has(file.key)
  }

  prove every file in theirs {
    a.text(file.key) == b.text(file.key) and a.files.has(file.key)
  }

  same_members_sorted(ours.map(file => file.key), theirs.map(file => file.key), (x, y) => x < y)
  prove every at, file in ours {
    identical(file.document.lines.items(), theirs[at].document.lines.items())
  } by {
    document.history_is_ignored(file.document, theirs[at].document)
  }
}

pub fn Workspace.apply(edit self, take next: Edit) {
  spec own = (old self).key_of((old next).uri())

  // An edit makes a new revision, or else changes nothing.
  claim if succeeds { @revision == old @revision + 1 }
  claim if fails { identical(self, old self) }

  // It does all that it says to its own file, and nothing to any other.
  claim if succeeds {
    match old next {
      :open(uri, version, text) => {
        @files.get(own)?.uri == uri
          and @files.get(own)?.origin == :editor(version)
          and @text(own) == text.bytes
      }
      :change(_, version, changes) => {
        @files.get(own)?.uri == (old @files).get(own)?.uri
          and @files.get(own)?.origin == :editor(version)
          and (old self).text(own) is some(before)
          and @text(own) == document.changed_in_order(before, changes)
      }
      :close(_) => not @files.has(own)
      :revert(_, on_disk) => @has_unopened(own, on_disk)
    }
  }

  claim every other: Text {
    other == own or identical(@files.get(other), (old @files).get(other))
  }

  // A change is turned away if, and only if, its file isn't open or it's not a later version.
  claim if old next is :change(_, version, _) {
    (fails BadEdit) == not ((old @files).get(own)?.origin is some(:editor(last)) and last < version)
  }

  key = @key_of(next.uri())
  match take next {
    :open(uri, version, text) => {
      @check_room_for(key)
      @put(Frozen.of(File { key, uri, origin: :editor(version), document: Document.of(text) }))
    }
    :change(_, version, changes) => {
      file = @files.get(key) else fail BadEdit.not_open
      last = file.version() else fail BadEdit.not_open
      if version <= last { fail BadEdit.old_version }
      var edited = file.document
      edited.apply_all(changes)
      @put(Frozen.of(File { key, uri: file.uri, origin: :editor(version), document: edited }))
    }
    :close(_) => if @files.swap_remove(key) is some(file) {
      @usage = @usage.exchange(file.document.usage, Usage {})
    }
    :revert(_, on_disk) => {
      @check_room_for(key)
      @put_unopened(key, on_disk)
    }
  }

  @revision += 1
}

// Replaces all the unopened files, as one edit.
pub fn Workspace.load(edit self, found: Listing) {
  claim if succeeds { @revision == old @revision + 1 }
  claim if fails { identical(self, old self) }

  // It leaves the open files alone, and takes all of the others.
  claim if succeeds {
    every key: Text {
      if (old self).is_open(key) {
        identical(@files.get(key), (old @files).get(key))
      } else if found.get(key) is some(contents) {
        @has_unopened(key, contents)
      } else {
        not @files.has(key)
      }
    }
  }

  // Starting from nothing means that only the end result has to be within the limits.
  var loaded = Workspace { folder: @folder, revision: @revision + 1 }
  for _, file in @files {
    invariant every other: Text {
      if @is_open(other) and not _rest.has(other) {
        identical(loaded.files.get(other), @files.get(other))
      } else {
        not loaded.files.has(other)
      }
    }

    if file.is_open() { loaded.put(file) }
  }

  for key, contents in found {
    invariant every other: Text {
      if @is_open(other) {
        identical(loaded.files.get(other), @files.get(other))
      } else if found.get(other) is some(taken) and not _rest.has(other) {
        loaded.has_unopened(other, taken)
      } else {
        not loaded.files.has(other)
      }
    }

    if @is_open(key) { continue }
    loaded.check_room_for(key)
    if @has_unopened(key, contents) {
      loaded.put(@files[key])
    } else {
      loaded.put_unopened(key, contents)
    }
  }

  self = loaded
}

// Starts again, with just a folder's files.
pub fn Workspace.move_to(edit self, within: Folder, found: Listing) {
  claim if succeeds {
    @revision == old @revision + 1 and @folder == within and @agrees_with(found)
  }

  claim if fails { identical(self, old self) }

  var moved = Workspace { folder: within, revision: @revision }
  moved.load(found)
  self = moved
}

fn Workspace.check_room_for(self, key: Str) {
  if @files.size >= max_files and not @files.has(key) { fail BadEdit.too_many_files }
}

// Nothing proves that a key from the disk is in the server's spelling, so that's checked here.
// allow(slow-guard): it goes over one URI, once for each file that's parsed.
fn Workspace.put_unopened(edit self, key: Str, contents: Contents) {
  require @key_of(key) == key

  @put(Frozen.of(File.unopened(key, contents)))
}

fn Workspace.put(edit self, take file: Frozen<File>) {
  proved require @key_of(file.uri) == file.key and file.is_true_to_origin()

  usage = @usage.exchange(@files.get(file.key)?.document.usage else Usage {}, file.document.usage)
  if not usage.is_within_quota() { fail BadChange.too_large }
  @usage = usage
  key = copy file.key
  @files[key] = file
}
