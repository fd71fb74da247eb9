// Reads editors' folders. Everything below the root is reached through an open `io.Folder`, which
// follows no link and can't be left.
import cores
import file_trees
import io
import system { FsError }
import ./document { quota }
import ./file_uri
import ./folder { Contents, Folder, Listing, Reading, Request }
import ./workspace { max_files }

// Where the server may read. `given` is how its operator spelled that.
pub data Root { path: Path, given: Text }

data NoFolder {}
data OutsideRoot {}
data TooLarge {}

// Returns none unless it's a folder. A path such as `.` would stay with the working folder when
// that's replaced, so it stands for its real path.
pub fn Root.of(path: Path, given: Str) -> Root? {
  {
    if io.stat(path)?.kind != :folder { return none }
    if given.split('/').any(part => part is not "" | "." | "..") { return Root { path, given } }
    real = io.real_path(path)
    Root { path: system.any_path(real), given: real }
  } catch _ {
    none
  }
}

// Other tasks carry on meanwhile, even if the disk has hung. Returns none if this one is canceled.
pub fn Root.read(self, request: Request) -> Reading? {
  :found(cores.without_blocking(() => @find(request))) catch e {
    match e {
      cores.Interrupted(_) => none
      NoFolder(_) => :no_folder
      OutsideRoot(_) => :unreachable
      TooLarge(_) => :too_large
      io.Error(failure) => if is_gone(failure.reason) { :no_folder } else { :unreachable }
    }
  }
}

// The root and the folder are opened afresh each time, since either may have been replaced.
fn Root.find(self, request: Request) -> Listing {
  (top, path) = @locate(request.folder)
  {
    opened = if path.is_empty() { take top } else { top.subfolder(path) }
    match request.scope {
      :all_but(open) => list_all(opened, request.folder, open)
      :only(wanted) => list_one(opened, request.folder, wanted)
    }
  } catch io.Error(e) {
    if is_gone(e.reason) { fail NoFolder {} }

    // `locate` has seen the folder, so it's found. It's only unreachable if `locate` can't tell.
    folder.unreadable_listing(request.uri())
  }
}

// Opens the root, and says where a folder is below it. If the root no longer leads there, the
// folder may well still exist.
fn Root.locate(self, wanted: Folder) -> (io.Folder, Text) {
  path = path_below(@given, wanted)
    else path_below(io.real_path(@path) catch _ { fail OutsideRoot {} }, wanted)
    else fail OutsideRoot {}
  top = io.Folder.open_to_read(@path)
  if top.stat(path)?.kind != :folder { fail NoFolder {} }
  (top, path)
}

fn path_below(top: Str, wanted: Folder) -> Text? {
  prefix = "file://{file_uri.encode_path(top.trim_suffix("/"))}/"
  uri = "{wanted.uri}/"
  file_uri.decode_path((try uri.strip_prefix(prefix)).trim_suffix("/"))
}

// It stops as soon as there's too much, so a huge folder takes no more memory than one that fits.
fn list_all(opened: io.Folder, within: Folder, open: Set<Text>) -> Listing {
  var found = Listing(), bytes = 0
  file_trees.walk_in(opened, entry => {
    if folder.is_hidden(entry.name) { return :skip }
    uri = within.uri_of(system.decode_file_name(entry.relative_path))
    seen = match entry.event {
      :found(:file) if folder.is_settings_file(entry.name) and not open.has(uri) => {
        read_file(() => file_trees.open_entry(entry))
      }
      :failed(reason) => after_failure(reason)
      :found(_) | :leaving(_) => none
    }

    if take seen is some(contents) {
      bytes += contents.counted_text().size
      found[uri] = contents
      if bytes > quota.bytes or found.size > max_files { fail TooLarge {} }
    }

    :enter
  })

  found
}

// What `list_all` would have for one path.
fn list_one(opened: io.Folder, within: Folder, path: Str) -> Listing {
  seen = look_at(opened, path) catch io.Error(e) {
    // The path is the editor's, so it may have a name that no file could.
    if e.reason is :invalid { none } else { after_failure(e.reason) }
  }

  Map.of_pairs([(within.uri_of(path), seen else return Listing())])
}

fn look_at(opened: io.Folder, path: Str) -> Contents? {
  kind = try opened.stat(path)?.kind
  if kind is :folder { _ = opened.list_names(path) }  // This fails if it's unreadable.
  if kind is :file and folder.is_settings_file(path) {
    read_file(() => opened.open(path))
  } else {
    none
  }
}

// Returns none if it's no longer a regular file.
fn read_file(open: fn() -> io.File? fails io.Error) -> Contents? {
  {
    file = try open()
    if file.stat().kind is not :file { return none }
    text = try_text(file) else return :unreadable
    :text(text)
  } catch io.Error(e) {
    after_failure(e.reason)
  }
}

// Returns none if it isn't UTF-8, in which case its size doesn't count.
fn try_text(file: io.File) -> Text? {
  bytes = file.read_all(quota.bytes) catch io.Error { reason: :too_large, .. } {
    start = try file.read_exact(0, quota.bytes)
    if start.trim_partial_char().utf8() is none { return none }
    fail TooLarge {}
  }

  bytes.into_text()
}

fn after_failure(reason: FsError) -> Contents? {
  if is_gone(reason) { none } else { :unreadable }
}

// Whether what was wanted isn't there, or something of another kind is.
fn is_gone(reason: FsError) -> Bool {
  reason is :missing | :link | :not_folder | :is_folder | :not_file
}
