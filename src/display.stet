// Which mistakes one editor currently shows, and the messages that bring that up to date.
import ./analysis { Analysis }
import ./jobs { Notice }
import ./lsp
import ./workspace { Workspace }

pub type Display {
  published: Map<Text, Frozen<Notice>> = Map(),  // each file's last diagnostics, by its URI
  flagged: Set<Text> = Set(),                    // the URIs at which the editor shows mistakes
}

pub fn Display.new() -> Display { Display {} }

// Whether each file's last diagnostics are those of this analysis.
pub spec fn Display.shows(self, analyzed: Analysis) -> Bool {
  every at, file in analyzed.files {
    @published.get(file.uri) is some(notice) and jobs.is_notice_for(notice.value, analyzed, at)
  }
}

// Whether what's added to the outbox is only these notices, and has each that the editor lacks. It
// has the last one for each file, and needn't be told that an unopened file still has no mistakes.
pub spec fn Display.sends_changes(
  self,
  before: [Text],
  after: [Text],
  analyzed: Analysis,
  notices: [Frozen<Notice>],
) -> Bool {
  before.is_prefix_of(after)
    and (every sent in after[before.size..] { notices.any(notice => notice.text == sent) })
    and every at, notice in notices {
      analyzed.files.get(at) is some(file)
        and (@published.get(file.uri) == notice
          or not (file.is_open() or notice.has_mistakes or @flagged.has(file.uri))
          or after[before.size..].has(notice.text))
    }
}

// A notice has an open file's version in it, so one is sent after each edit of that file, and
// otherwise only when its mistakes change.
pub fn Display.publish(
  edit self,
  edit outbox: List<Text>,
  analyzed: Analysis,
  notices: [Frozen<Notice>],
) {
  claim (old self).sends_changes(old outbox, outbox, analyzed, notices)
  claim every at, notice in notices { @published.get(analyzed.files[at].uri) == notice }

  for at, notice in notices {
    invariant every other, file in analyzed.files {
      @published.get(file.uri)
        == if other < at { notices[other] } else { (old @published).get(file.uri) }
    }

    invariant every other, file in analyzed.files {
      if other >= at { @flagged.has(file.uri) == (old @flagged).has(file.uri) }
    }

    file = analyzed.files[at]
    is_new = @published.put(file.uri, notice) != notice
    if is_new and (file.is_open() or notice.has_mistakes or @flagged.has(file.uri)) {
      outbox.push(notice.text)
      if notice.has_mistakes { @flagged.add(file.uri) } else { @flagged.swap_remove(file.uri) }
    }
  }
}

// The file's next notice then counts as new, even if it's the same as the last.
pub fn Display.forget(edit self, uri: Str) { @published.swap_remove(uri) }

// Tells the editor that there are no mistakes at a URI, whether or not it shows any.
pub fn Display.clear(edit self, edit outbox: List<Text>, uri: Str) {
  @forget(uri)
  @flagged.swap_remove(uri)
  outbox.push(lsp.publish_diagnostics(uri, none, []))
}

// For a URI that no file has any more. It sends nothing unless the editor shows mistakes there.
pub fn Display.withdraw(edit self, edit outbox: List<Text>, uri: Str) {
  if @flagged.has(uri) { @clear(edit outbox, uri) } else { @forget(uri) }
}

// The same, for every file that isn't one of these.
pub fn Display.withdraw_all_but(edit self, edit outbox: List<Text>, files: Workspace) {
  @published.retain((uri, _) => files.has(uri))
  for uri in @flagged.keys() {
    if not files.has(uri) { @clear(edit outbox, uri) }
  }
}
