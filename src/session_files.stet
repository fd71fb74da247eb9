// The two ways in which a session's files change: by a reading of the disk, and by an edit.
part of session

// Whether it takes no message until `finish_reading`. That keeps edits and questions in order.
pub fn Session.is_reading(self) -> Bool { @awaited is not none }

pub fn Session.is_refreshing(self) -> Bool { @awaited is some(:refresh(_)) }

pub fn Session.wanted_reading(self) -> Request? {
  claim (result is not none) == @is_reading()

  match try @awaited {
    :initialize(_, within) => Request { folder: within, scope: :all_but(Set()) }
    :close(_, within, path) => Request { folder: within, scope: :only(path) }
    :refresh(_) => @files.rest_of_folder()
  }
}

pub fn Session.finish_reading(edit self, reading: Reading) uses nothing {
  claim not @is_reading()

  // An `initialize` that has waited gets one reply.
  claim if old @awaited is some(:initialize(_, _)) { @outbox.size == old @outbox.size + 1 }

  match @awaited.take() else return {
    :initialize(id, within) => @start_in(id, within, reading) catch refusal {
      @outbox.push(rpc.error_response(id, refusal))
    }
    :close(uri, _, _) => @finish_close(uri, reading)
    :refresh(within) => @refresh(within, reading) catch refusal { @abandon(refusal.message) }
  }
}

fn Session.start_in(edit self, id: Id, within: Folder, reading: Reading) {
  proved require not @is_reading()

  found = match reading {
    :found(listing) => listing
    :no_folder | :unreachable => fail bad_root
    :too_large => fail too_much()
  }

  @files.move_to(within, found) catch _ { fail too_much() }
  start_revision(edit @questions, edit @schedule, edit @progress, @files.revision)
  @start(id)
}

fn Session.refresh(edit self, within: Folder, reading: Reading) {
  // It counts as an edit just if an unopened file has changed, come or gone.
  claim if succeeds and reading is :found(listing) {
    (@files.revision == old @files.revision) == (old @files).agrees_with(listing)
  }

  // Afterward, they're just what was read. A reading leaves out the open files.
  claim if succeeds and reading.listing(within.uri) is some(listing) {
    if (every key, _ in listing { not (old @files).is_open(key) }) { @files.agrees_with(listing) }
  }

  found = reading.listing(within.uri) else fail too_much()
  if @files.agrees_with(found) { return }
  @files.load(found) catch _ { fail too_much() }
  @display.withdraw_all_but(edit @outbox, @files)
  start_revision(edit @questions, edit @schedule, edit @progress, @files.revision)
}

fn Session.finish_close(edit self, uri: Uri, reading: Reading) {
  key = @files.key_of(uri)
  found = reading.listing(key) else return @abandon(too_much().message)
  @apply_or_abandon(match found.get(key) {
    // That folder has the one diagnostic for all that's in it.
    some(:unreadable) if @files.is_in_unreadable_folder(key) => :close(uri)
    some(contents) => :revert(uri, contents)
    none => :close(uri)
  })
}

fn too_much() -> Refusal {
  limits = "{workspace.max_files} files, {quota_in_words}"
  Refusal { code: :request_failed, message: "The folder and the open files have over {limits}." }
}

// Closing one of the folder's files goes back to the disk, so that has to be read first.
fn Session.apply_or_await_disk(edit self, take next: Edit) {
  if next is :close(uri) and @files.folder is some(within) and within.path_of(uri) is some(path) {
    @awaited = :close(uri, within, path)
  } else {
    @apply_or_abandon(next)
  }
}

// After an edit is refused, the server's text isn't the editor's. A notification has no reply that
// could say so, so the session ends, and the editor sends its files again when it reconnects.
fn Session.apply_or_abandon(edit self, take next: Edit) {
  @apply_edit(next) catch e {
    reason = match e {
      BadEdit(:not_open) => "its file isn't open"
      BadEdit(:old_version) => "its version isn't later than the last"
      BadEdit(:too_many_files) if @files.folder is none =>
        "over {workspace.max_files} files would be open"
      BadEdit(:too_many_files) => "there would be over {workspace.max_files} files"
      BadChange(:backwards) => "its range ends before it starts"
      BadChange(:splits_character) => "its range splits a character"
      BadChange(:too_large) => "the files would have over {quota_in_words}"
    }

    @abandon("An edit was refused, because {reason}.")
  }
}

fn Session.apply_edit(edit self, take next: Edit) {
  key = @files.key_of(next.uri())
  uri: Text = if @files.files.get(key) is some(file) { file.uri } else { next.uri() }
  is_open = next is :open(_, _, _)
  is_close = next is :close(_)
  @files.apply(next)

  if is_close {
    @display.clear(edit @outbox, uri)
  } else if @files.files.get(key)?.uri != uri {
    @display.withdraw(edit @outbox, uri)  // The file is now spelled another way.
  } else if is_open {
    @display.forget(uri)
  }

  start_revision(edit @questions, edit @schedule, edit @progress, @files.revision)
}

// Follows each change to the files. Until it has, the session's claims don't hold, so no method can
// be called. That's why this takes the session's fields one by one.
fn start_revision(
  edit questions: Ledger,
  edit lanes: Schedule,
  edit progress: Progress,
  revision: Int,
) {
  questions.overtake(revision)
  lanes = Schedule()
  progress = :due
}
