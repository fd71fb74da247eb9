// The files that one editor has open. A copy is cheap, and doesn't see later edits.
import ./document { BadChange, Change, Document, Usage }
import ./file_uri
import ./folder { Folder }

pub const max_files = 10_000

pub type Uri = Text where it.size <= 4096

// `key` tells it from other files and puts it in order, and `uri` is how it's spelled to the
// editor. `version` is the editor's own number for this text.
pub data File { key: Text, uri: Text, version: Int, document: Document }

pub type Edit =
  | open(uri: Uri, version: Int, text: Text)
  | change(uri: Uri, version: Int, changes: List<Change>)
  | close(uri: Uri)

pub fn Edit.uri(self) -> Str {
  match self {
    :open(uri, _, _) | :change(uri, _, _) | :close(uri) => uri
  }
}

pub type BadEdit = not_open | old_version | too_many_files

// `revision` counts the edits to all of the files, so it names one version of them all.
pub type Workspace {
  pub readonly folder: Folder?,
  pub readonly files: Map<Text, Frozen<File>> = Map(),
  pub readonly usage: Usage = Usage {},
  pub readonly revision: Int = 0,
}
  claim every key, file in @files { file.key == key and key_in(@folder, file.uri) == key }

fn key_in(known: Folder?, uri: Str) -> Text {
  if known is none { uri } else { file_uri.canonical(uri) }
}

pub fn Workspace.key_of(self, uri: Str) -> Text { key_in(@folder, uri) }

// The plain text of a file.
pub spec fn Workspace.text(self, key: Text) -> [u8]? {
  document.text_of((try @files.get(key)).document.lines.items())
}

// What some changes make of a plain text, one after another.
spec fn changed_in_order(text: [u8], changes: [Change]) -> [u8] {
  last = changes.last() else return text
  document.changed(changed_in_order(text, changes[..changes.size - 1]), last)
}

pub fn Workspace.new(take known: Folder? = none) -> Workspace { Workspace { folder: known } }

pub spec fn are_in_order(files: [Frozen<File>]) -> Bool {
  every j in 0..files.size {
    every i in 0..j { files[i].key < files[j].key and files[i].uri != files[j].uri }
  }
}

pub spec fn Workspace.has_just(self, files: [Frozen<File>]) -> Bool {
  (every file in files { @files.get(file.key) == file })
    and every _, file in @files { files.has(file) }
}

// The files in order of their keys, so that nothing depends on the order they were opened in.
pub fn Workspace.sorted_files(self) -> List<Frozen<File>> {
  claim are_in_order(result)
  claim @has_just(result)

  @files.values().sorted_by(file => file.key[..])
}

pub spec fn have_same_texts(a: Workspace, b: Workspace) -> Bool {
  every key: Text { a.text(key) == b.text(key) }
}

// Two workspaces with the same texts have the same parsed lines, in the same order of files.
pub proof fn history_is_ignored(a: Workspace, b: Workspace) {
  require have_same_texts(a, b)

  spec ours = a.sorted_files()
  spec theirs = b.sorted_files()
  claim ours.size == theirs.size
  claim every at, file in ours {
    file.key == theirs[at].key
      and identical(file.document.lines.items(), theirs[at].document.lines.items())
  }

  prove every file in ours {
    a.text(file.key) == b.text(file.key) and b.files.has(file.key)
  }

  prove every file in theirs {
    a.text(file.key) == b.text(file.key) and a.files.has(file.key)
  }

  same_members_sorted(ours.map(file => file.key), theirs.map(file => file.key), (x, y) => x < y)
  prove every at, file in ours {
    identical(file.document.lines.items(), theirs[at].document.lines.items())
  } by {
    document.history_is_ignored(file.document, theirs[at].document)
  }
}

pub fn Workspace.apply(edit self, take next: Edit) {
  spec own = (old self).key_of((old next).uri())

  // An edit makes a new revision, or else changes nothing.
  claim if succeeds { @revision == old @revision + 1 }
  claim if fails { identical(self, old self) }

  // It does all that it says to its own file, and nothing to any other.
  claim if succeeds {
    match old next {
      :open(uri, version, text) => {
        @files.get(own)?.uri == uri
          and @files.get(own)?.version == version
          and @text(own) == text.bytes
      }
      :change(_, version, changes) => {
        @files.get(own)?.uri == (old @files).get(own)?.uri
          and @files.get(own)?.version == version
          and (old self).text(own) is some(before)
          and @text(own) == changed_in_order(before, changes)
      }
      :close(_) => not @files.has(own)
    }
  }

  claim every other: Text {
    other == own or identical(@files.get(other), (old @files).get(other))
  }

  // A change is turned away if, and only if, its file isn't open or it's not a later version.
  claim if old next is :change(_, version, _) {
    (fails BadEdit) == not ((old @files).get(own) is some(file) and file.version < version)
  }

  key = @key_of(next.uri())
  match take next {
    :open(uri, version, text) => {
      if @files.size >= max_files and not @files.has(key) { fail BadEdit.too_many_files }
      @put(File { key, uri, version, document: Document.of(text) })
    }
    :change(_, version, changes) => {
      file = @files.get(key) else fail BadEdit.not_open
      if version <= file.version { fail BadEdit.old_version }
      var edited = file.document
      for at, change in changes {
        invariant document.text_of(edited.lines.items())
          == changed_in_order(document.text_of(file.document.lines.items()), changes[..at])

        edited.apply(change)
      }

      @put(File { key, uri: file.uri, version, document: edited })
    }
    :close(_) => if @files.swap_remove(key) is some(file) {
      @usage = @usage.exchange(file.document.usage, Usage {})
    }
  }

  @revision += 1
}

fn Workspace.put(edit self, take file: File) {
  usage = @usage.exchange(@files.get(file.key)?.document.usage else Usage {}, file.document.usage)
  if not usage.is_within_quota() { fail BadChange.too_large }
  @usage = usage
  key = copy file.key
  @files[key] = Frozen.of(file)
}
