// The files that one editor has open. A copy is cheap, and doesn't see later edits.
import ./document { BadChange, Change, Document, Usage }

pub const max_files = 10_000

pub type Uri = Text where it.size <= 4096

// `version` is the editor's own number for this text.
pub data File { uri: Uri, version: Int, document: Document }

pub type Edit =
  | open(uri: Uri, version: Int, text: Text)
  | change(uri: Uri, version: Int, changes: List<Change>)
  | close(uri: Uri)

pub fn Edit.uri(self) -> Str {
  match self {
    :open(uri, _, _) | :change(uri, _, _) | :close(uri) => uri
  }
}

pub type BadEdit = not_open | old_version | too_many_files

// `revision` counts the edits to all of the files, so it names one version of them all.
pub type Workspace {
  pub readonly files: Map<Text, Frozen<File>> = Map(),
  pub readonly usage: Usage = Usage {},
  pub readonly revision: Int = 0,
}
  claim every uri, file in @files { file.uri == uri }

// The plain text of an open file.
pub spec fn Workspace.text(self, uri: Text) -> [u8]? {
  document.text_of((try @files.get(uri)).document.lines.items())
}

// What some changes make of a plain text, one after another.
spec fn changed_in_order(text: [u8], changes: [Change]) -> [u8] {
  last = changes.last() else return text
  document.changed(changed_in_order(text, changes[..changes.size - 1]), last)
}

pub fn Workspace.new() -> Workspace { Workspace {} }

pub spec fn are_in_order(files: [Frozen<File>]) -> Bool {
  every j in 0..files.size {
    every i in 0..j { files[i].uri < files[j].uri }
  }
}

pub spec fn Workspace.has_just(self, files: [Frozen<File>]) -> Bool {
  (every file in files { @files.get(file.uri) == file })
    and every _, file in @files { files.has(file) }
}

// The files in order of their URIs, so that nothing depends on the order they were opened in.
pub fn Workspace.sorted_files(self) -> List<Frozen<File>> {
  claim are_in_order(result)
  claim @has_just(result)

  @files.values().sorted_by(file => file.uri[..])
}

pub spec fn have_same_texts(a: Workspace, b: Workspace) -> Bool {
  every uri: Text { a.text(uri) == b.text(uri) }
}

// Two workspaces with the same texts have the same parsed lines, in the same order of files.
pub proof fn history_is_ignored(a: Workspace, b: Workspace) {
  require have_same_texts(a, b)

  spec ours = a.sorted_files()
  spec theirs = b.sorted_files()
  claim ours.size == theirs.size
  claim every at, file in ours {
    file.uri == theirs[at].uri
      and identical(file.document.lines.items(), theirs[at].document.lines.items())
  }

  prove every file in ours {
    a.text(file.uri) == b.text(file.uri) and b.files.has(file.uri)
  }

  prove every file in theirs {
    a.text(file.uri) == b.text(file.uri) and a.files.has(file.uri)
  }

  same_members_sorted(ours.map(file => file.uri), theirs.map(file => file.uri), (x, y) => x < y)
  prove every at, file in ours {
    identical(file.document.lines.items(), theirs[at].document.lines.items())
  } by {
    document.history_is_ignored(file.document, theirs[at].document)
  }
}

pub fn Workspace.apply(edit self, take next: Edit) {
  // An edit makes a new revision, or else changes nothing.
  claim if succeeds { @revision == old @revision + 1 }
  claim if fails { identical(self, old self) }

  // It does all that it says to its own file, and nothing to any other.
  claim if succeeds {
    match old next {
      :open(uri, version, text) => @files.get(uri)?.version == version and @text(uri) == text.bytes
      :change(uri, version, changes) => {
        @files.get(uri)?.version == version
          and (old self).text(uri) is some(before)
          and @text(uri) == changed_in_order(before, changes)
      }
      :close(uri) => not @files.has(uri)
    }
  }

  claim every other: Text {
    other == (old next).uri() or identical(@files.get(other), (old @files).get(other))
  }

  // A change is turned away if, and only if, its file isn't open or it's not a later version.
  claim if old next is :change(uri, version, _) {
    (fails BadEdit) == not ((old @files).get(uri) is some(file) and file.version < version)
  }

  match take next {
    :open(uri, version, text) => {
      if @files.size >= max_files and not @files.has(uri) { fail BadEdit.too_many_files }
      @put(File { uri, version, document: Document.of(text) })
    }
    :change(uri, version, changes) => {
      file = @files.get(uri) else fail BadEdit.not_open
      if version <= file.version { fail BadEdit.old_version }
      var edited = file.document
      for at, change in changes {
        invariant document.text_of(edited.lines.items())
          == changed_in_order(document.text_of(file.document.lines.items()), changes[..at])

        edited.apply(change)
      }

      @put(File { uri, version, document: edited })
    }
    :close(uri) => if @files.swap_remove(uri) is some(file) {
      @usage = @usage.exchange(file.document.usage, Usage {})
    }
  }

  @revision += 1
}

fn Workspace.put(edit self, take file: File) {
  usage = @usage.exchange(@files.get(file.uri)?.document.usage else Usage {}, file.document.usage)
  if not usage.is_within_quota() { fail BadChange.too_large }
  @usage = usage
  uri = copy file.uri
  @files[uri] = Frozen.of(file)
}
