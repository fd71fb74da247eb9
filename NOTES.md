# Notes

## Rules that must always hold
1. A rename changes every reference to my setting, and nothing else, even if another setting has
   the same name.
2. A rename never changes what my files mean. If it would, it's refused.
3. Each answer comes from one version of my files. If an edit overtakes my question, I'm told that
   it's out of date, and never get the old answer.
4. Each of my questions gets exactly one reply, and a slow one doesn't hold up the quick ones.
5. However I typed my way to a text, I see the same mistakes as if I had just opened it.
6. Every missing reference and every circle of inheritance is reported, and nothing sound is. That's
   in the unopened files as they were last read.
7. Nothing that another editor sends changes my files or my answers.
8. Adding a byte-order mark to the front of a file that had none doesn't change what it means.
9. No rename goes ahead while my files have a syntax mistake, a duplicate section or a missing
   parent, and I'm never told to fix one that isn't there.
10. I get the same mistakes, definitions, uses and renames whether a file is only on disk or is open
    with the same text. The one exception is rule 15.
11. A rename that goes ahead is right for my unopened files as they were on disk at some time after I
    asked, even if nobody reported a change. It misses none of them, even after one move of a file or
    a subfolder, or a replaced folder. README.md gives the limit, for a disk that keeps changing.
12. The server writes no file, and nothing that an editor sends makes it read outside `--root`.
13. An environment variable is never reported as missing, and is never a use of anything in my files.
14. A mistake that a rename tells me to fix in an unopened file was on disk at some time after I asked.
15. No rename edits the first line of an unopened file that begins with a byte-order mark.
16. I can apply any rename that I'm given, and go on working. README.md gives the limit, for an unopened
    file that's too large to open.

## Other rules that a user would notice
- Each connection has its own files: those that it has open, and the rest of its folder's. Without a
  folder, a rename misses the uses in a closed file.
- Values that refer to each other in a circle, as in `a = ${b}` and `b = ${a}`, aren't reported.
- Each section in a circle of inheritance is reported, at its parent's name. Sections that only
  inherit from a circle aren't. Names are still looked up once round the circle.
- If the section in `${a.b}` is missing, only `a` is reported.
- Of two sections with one name, the first counts, in order of URI and then of line. The other is
  reported, and its settings can't be reached from outside it. Of two keys in a section, the first
  counts. Renaming a key changes its duplicates too.
- Two sections that set the same name have unrelated settings, unless one inherits from the other
  or both inherit that setting.
- A line has at most one syntax mistake, which covers one character, or a whole run of those that
  aren't ASCII. The names before it still count, and so do a setting's later references.
- `${env.NAME}` counts as two of the 500,000 names. In `${env.${n}}`, the inner `${n}` is a reference of
  its own.
- A rename is refused if the new name would collide with, override or be overridden by another, if
  it would give a missing reference a meaning, or if the files would go over their size limit.
- A section can't be renamed to `env` while a `${section.name}` uses it, since that would become an
  environment variable (rule 2). It's refused as a name that's in use. Any other section can be.
- A rename to a name that isn't allowed is never checked against the disk, wherever it's asked. On
  `${env.NAME}` it gets -32602, as on any other name. Nor is a rename checked if it's turned away
  because too many questions are waiting.
- A rename's refusal for a mistake in the files comes before those for a name in use or for size. It
  comes after the refusals of a new name that isn't allowed, and of a place with nothing to rename, as
  in an unknown file.
- A name that refers to nothing has no definition and no uses, and can't be renamed.
- An open file's diagnostics are sent after it's edited, or when they change. Edits that come faster
  than the analysis get just one report, for the last. Closing a file clears its diagnostics, unless
  it stays as one of the folder's. Then they're sent with no version, unless it had none and has none.
- When a file's URI changes its spelling, any diagnostics under the old spelling are cleared first.
- An edit's position past the end of a line or a file means that end. An edit is refused if its file
  isn't open, its version isn't later, or its range runs backwards or splits a character. Opening a
  file again replaces it. Without a folder, URIs are compared exactly as they're spelled.
- A message that isn't JSON-RPC ends the connection, since it may have been an edit. So does a reply
  to a request that the server didn't make.
- After `exit`, or closing its sending side, an editor still gets the answers that it's owed.
- Edits and cancels before `initialize` or after `shutdown` are ignored, as the protocol has none
  then. So they don't make a question out of date.
- A question that takes 30 s of processor time, or takes its connection over 1 GiB, gets an internal
  error. An analysis that does ends the connection, with a message.
- When the server is stopped, questions have a few seconds to finish. The rest get no reply, and the
  editor is told that the server is stopping.
- Half a UTF-16 character is read as U+FFFD, in a text, a URI or a request's id.
- An initialized editor may be silent for any time. Any other connection has 60 s.
- A message may be 32 MiB, a URI 4,096 bytes, a new name 1,024 and a request's id 256. A list of
  uses is refused at about 128 MiB. A connection is dropped if it takes 60 s of processor time
  without a pause for the editor, as thousands of changes that each have a huge line parsed again can.
- A rename's refusal for being too much to send back comes after those for a name in use or for size.
- A byte-order mark's three bytes count toward the files' size limit.
- A `rootUri` may spell `--root` as its real path, or as it was given if that's absolute.
- A `--root` of only dots, such as `.` or `..`, stands for its real path when the server starts. Any
  other is followed afresh for each reading, and from the working folder if it's relative.
- With a folder, a `%` that doesn't begin an escape stands for itself, and `%2F` is a slash.
- Closing a file reads only that file. An editor's later messages wait until it has been read, as they
  do for the whole folder. They don't wait for a rename's check, unless that finds a change.
- If a connection's folder is removed or replaced by a link, its files are gone. If it can't be listed,
  it's `unreadable`, as a subfolder is. So it is while `--root` doesn't lead to it, whether or not it's
  still there, since the server may not look (rule 12).
- An unreadable file or subfolder counts toward the limits as an empty file. A file of over 8 MiB is
  `unreadable` if its first 8 MiB aren't UTF-8, and otherwise it's over the limit.
- While an editor has the URI of an unreadable subfolder open as a file, a rename gets -32801,
  even one that would be refused, unless its new name isn't allowed.
