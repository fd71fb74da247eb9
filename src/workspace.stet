// The files that one editor has open. A copy is cheap, and doesn't see later edits.
import ./document { BadChange, Change, Document, Usage }

pub const max_files = 10_000

pub type Uri = Text where it.size <= 4096

// `version` is the editor's own number for this text.
pub data File { uri: Uri, version: Int, document: Document }

pub type Edit =
  | open(uri: Uri, version: Int, text: Text)
  | change(uri: Uri, version: Int, changes: List<Change>)
  | close(uri: Uri)

pub type BadEdit = not_open | old_version | too_many_files

// `revision` counts the edits to all of the files, so it names one version of them all.
pub type Workspace {
  files: Map<Text, Frozen<File>> = Map(),
  pub readonly usage: Usage = Usage {},
  pub readonly revision: Int = 0,
}

pub fn Workspace.new() -> Workspace { Workspace {} }

// The files in order of their URIs, so that nothing depends on the order they were opened in.
pub fn Workspace.sorted_files(self) -> List<Frozen<File>> {
  @files.values().sorted_by(file => file.uri[..])
}

pub fn Workspace.apply(edit self, take next: Edit) {
  // An edit makes a new revision, or else changes nothing.
  claim if succeeds { @revision == old @revision + 1 }
  claim if fails { identical(self, old self) }

  match take next {
    :open(uri, version, text) => {
      if @files.size >= max_files and not @files.has(uri) { fail BadEdit.too_many_files }
      @put(File { uri, version, document: Document.of(text) })
    }
    :change(uri, version, changes) => {
      file = @files.get(uri) else fail BadEdit.not_open
      if version <= file.version { fail BadEdit.old_version }
      var document = file.document
      for change in changes { document.apply(change) }
      @put(File { uri, version, document })
    }
    :close(uri) => if @files.swap_remove(uri) is some(file) {
      @usage = @usage.exchange(file.document.usage, Usage {})
    }
  }

  @revision += 1
}

fn Workspace.put(edit self, take file: File) {
  usage = @usage.exchange(@files.get(file.uri)?.document.usage else Usage {}, file.document.usage)
  if not usage.is_within_quota() { fail BadChange.too_large }
  @usage = usage
  uri = copy file.uri
  @files[uri] = Frozen.of(file)
}
