# Notes

## Rules that must always hold
**Renames**

1. A rename changes every reference to my setting, and nothing else, even if another setting has
   the same name.
2. A rename never changes what my files mean. If it would, it's refused.
3. No rename goes ahead while my files have a syntax mistake, a duplicate section or a missing parent,
   and I'm never told to fix one that isn't there. For that, and for a rename's edits, my unopened files
   count as they were on disk at some time after I asked, even if nobody reported a change. None is
   missed, even after one move of a file or a subfolder, or a replaced folder. README.md gives the limit,
   for a disk that keeps changing.
4. I can apply any rename that I'm given, and go on working. README.md gives the limit, for an unopened
   file that's too large to open.

**Questions**

5. Each answer comes from one version of my files. If an edit overtakes my question, I'm told that
   it's out of date, and never get the old answer.
6. Each of my questions gets exactly one reply, and a slow one doesn't hold up the quick ones.

**What my files mean**

7. Every missing reference and every circle of inheritance is reported, and nothing sound is. That's
   in the unopened files as they were last read. An environment variable is never missing, and is never
   a use of anything in my files.
8. However I typed my way to a text, I see the same mistakes as if I had just opened it.
9. I get the same mistakes, definitions, uses and renames whether a file is only on disk or is open
   with the same text. The one exception is that no rename edits the first line of an unopened file that
   begins with a byte-order mark.
10. Adding a byte-order mark to the front of a file that had none doesn't change what it means.

**Access**

11. Nothing that another editor sends changes my files or my answers.
12. The server writes no file, and nothing that an editor sends makes it read outside `--root`.

## Other rules that a user would notice
**Names**
- Of two sections with one name, the first counts, in order of URI and then of line. The other is
  reported, and its settings can't be reached from outside it. Of two keys in a section, the first
  counts. Renaming a key changes its duplicates too.
- Two sections that set the same name have unrelated settings, unless one inherits from the other
  or both inherit that setting.
- A name that refers to nothing has no definition and no uses, and can't be renamed.

**Mistakes**
- Each section in a circle of inheritance is reported, at its parent's name. Sections that only
  inherit from a circle aren't. Names are still looked up once round the circle.
- Values that refer to each other in a circle, as in `a = ${b}` and `b = ${a}`, aren't reported.
- If the section in `${a.b}` is missing, only `a` is reported.
- A line has at most one syntax mistake, which covers one character, or a whole run of those that
  aren't ASCII. The names before it still count, and so do a setting's later references. So in
  `${env.${n}}`, the inner `${n}` is a reference of its own.
- An open file's diagnostics are sent after it's edited, or when they change. Edits that come faster
  than the analysis get just one report, for the last. Closing a file clears its diagnostics, unless
  it stays as one of the folder's. Then they're sent with no version, unless it had none and has none.
- When a file's URI changes its spelling, any diagnostics under the old spelling are cleared first.

**Refusing a rename**
- A rename gets the first of these refusals that applies:
  1. Its file is unknown, or there's no name at its place.
  2. The new name isn't allowed, which is -32602.
  3. The name refers to nothing, or is an environment variable.
  4. The files have a mistake that stops a rename.
  5. The files would go over their size limit.
  6. The new name is in use. That means that it would collide with, override or be overridden by another,
     give a missing reference a meaning, or turn a `${section.name}` into an environment variable.
  7. It's too much for an editor to send back. The first file that's over a limit decides which is named.
  8. It would edit the first line of an unopened file that begins with a byte-order mark.
- A rename isn't checked against the disk if it's turned away because too many questions are waiting.
- While an editor has the URI of an unreadable subfolder open as a file, a rename gets -32801,
  even one that would be refused, unless its new name isn't allowed.

**Edits**
- An edit's position past the end of a line or a file means that end. An edit is refused if its file
  isn't open, its version isn't later, or its range runs backwards or splits a character. Opening a
  file again replaces it.
- Edits and cancels before `initialize` or after `shutdown` are ignored, as the protocol has none
  then. So they don't make a question out of date.

**Messages and connections**
- A message that isn't JSON-RPC ends the connection, since it may have been an edit. So does a reply
  to a request that the server didn't make.
- Half a UTF-16 character is read as U+FFFD, in a text, a URI or a request's id.
- After `exit`, or closing its sending side, an editor still gets the answers that it's owed.
- An initialized editor may be silent for any time. Any other connection has 60 s.

**The folder**
- A `rootUri` may spell `--root` as its real path, or as it was given if that's absolute.
- Unless `--root` has only dots, it's followed afresh for each reading, and from the working folder if
  it's relative.
- Without a folder, URIs are compared exactly as they're spelled. With one, a `%` that doesn't begin an
  escape stands for itself, and `%2F` is a slash.
- Closing a file reads only that file. An editor's later messages wait until it has been read, as they
  do for the whole folder. They don't wait for a rename's check, unless that finds a change.
- If a connection's folder is removed or replaced by a link, its files are gone, so long as `--root`
  still leads there. If it can't be listed, it's `unreadable`, as a subfolder is, even at `initialize`.
  But a `rootUri` below a folder that the server may not enter gets -32602.

**Limits**
- A URI in a message may be 4,096 bytes, a new name 1,024 and a request's id 256. A list of uses is
  refused at about 128 MiB.
- `${env.NAME}` counts as two of the 500,000 names, and a byte-order mark as three of the bytes. An
  unreadable file or subfolder counts as an empty file.
- A file of over 8 MiB is `unreadable` if its first 8 MiB aren't UTF-8, and otherwise it's over the limit.
- A file's size is checked after a run of changes on one line, and not after each of them.
- A question that takes 30 s of processor time, or takes its connection over 1 GiB, gets an internal
  error. An analysis that does ends the connection, with a message.
- A connection is dropped if it takes 60 s of processor time without a pause for the editor, as thousands
  of changes that each have a huge line parsed again can.
