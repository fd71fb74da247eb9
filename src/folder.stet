// The folder that an editor works in, and which files belong to it. Reading them is left to
// disk.stet.
import ./file_uri

// `uri` is in the server's spelling, with no final slash.
pub type Folder { pub readonly uri: Text }

pub type Contents = text(Text) | unreadable

pub fn Contents.counted_text(self) -> Str {
  if self is :text(text) { text } else { "" }
}

// What was found on disk, by URI in the server's spelling.
pub type Listing = Map<Text, Contents>

pub type Scope = all_but(open: Set<Text>) | only(path: Text)
pub data Request { folder: Folder, scope: Scope }

// The URI of what's asked for.
pub fn Request.uri(self) -> Text {
  @folder.uri_of(if @scope is :only(path) { path } else { "" })
}

// The listing for a file or a folder that couldn't be read.
pub fn unreadable_listing(uri: Str) -> Listing { Map.of_pairs([(copy uri, Contents.unreadable)]) }

// A reading has all that was asked for, or nothing. A folder that's in the root but can't be listed
// is `found`, as unreadable, so `initialize` takes it. It's `unreachable` if the server can't tell
// whether it's there, and `initialize` refuses that.
pub type Reading = found(Listing) | no_folder | unreachable | too_large

// What a reading means for a folder that's already in use. One that's unreachable may still have
// its files, so it counts as unreadable, and not as empty. Returns none if it's too large.
pub fn Reading.listing(self, asked_for: Str) -> Listing? {
  match self {
    :found(listing) => listing
    :no_folder => Listing()
    :unreachable => unreadable_listing(asked_for)
    :too_large => none
  }
}

// Returns none unless it's a `file:///` URI, each of whose parts is a name.
pub fn Folder.of(root_uri: Str) -> Folder? {
  if not root_uri.starts_with("file:///") { return none }
  spelled = file_uri.canonical(root_uri)
  uri = spelled.trim_suffix("/")
  has_bad_part = uri.strip_prefix("file:///") is some(path) and not path.split('/').all(is_name)
  if has_bad_part { none } else { Folder { uri } }
}

// Where a URI is below the folder. Returns none if it's somewhere else, or is hidden.
pub fn Folder.path_of(self, uri: Str) -> Text? {
  spelled = file_uri.canonical(uri)
  if spelled == @uri { return "" }
  path = try spelled.strip_prefix("{@uri}/")
  if path.split('/').any(part => not is_name(part) or is_hidden(part)) { return none }
  file_uri.decode_path(path)
}

// An empty path is the folder itself.
pub fn Folder.uri_of(self, path: Str) -> Text {
  if path.is_empty() { @uri } else { "{@uri}/{file_uri.encode_path(path)}" }
}

fn is_name(part: Str) -> Bool { part is not "" | "." | ".." and not part.contains("%00") }

pub fn is_hidden(name: [u8]) -> Bool { name.starts_with(".") }

pub fn is_settings_file(name: [u8]) -> Bool { name.ends_with(".conf") }
