# Reviews

## 2027-01-07, of 276b580
I drove the built server over TCP, on four processors, with a client of my own and no real editor.

- 1,500 random sessions mixed edits, closes, two spellings of a URI, and changes on disk that were or
  weren't reported. Their diagnostics matched those of opening the final texts. At 12,454 names, the
  definition, uses and rename matched a model of my own.
- Odd file names, links, a pipe, a file cut short, a folder removed and put back, odd spellings of
  `--root`, ways out of it, broken `${env.…}`, and odd but allowed messages.
- A chain and a circle of 124,000 sections, 500,000 names on a line, 750,000 mistakes, 100 editors,
  500 canceled renames, `exit` and a stop during a rename, and running out of memory.
- Not tried: a file or subfolder that the server has no permission to read.

### Bugs
W is the folder's URI, and places are line:column, both from 0.

**1. A rename silently misses a new file that's moved while the disk is checked (rules 11 and 14).**
The folder has `base.conf`, which is `[base]\nport = 80\n`, the empty subfolders `a` and `z`, and 5,000
files `m/sN.conf`, each `[sN]\n`. Initialize. Write `z/prod.conf` as `[prod : base]\nport = 443\n`, and
tell the server nothing. Ask for the rename at `base.conf` 1:0, to `p`, and 0.1 s later move
`z/prod.conf` to `a/prod.conf`.
- Right: -32801. Prod's file was in the folder at every moment after the question, so no state of the
  disk makes a rename without it right.
- Seen, 5 times of 5: the rename goes ahead, and edits only `base.conf`. Prod's `port` then overrides
  nothing, and no diagnostic would say so.
- If the folder also has `x.conf`, as `[x : prod]\n`, the rename gets `Fix the mistake at W/x.conf:1
  before renaming.`, 5 times of 5. That parent wasn't missing at any time after the question.

It takes bad luck: a file that the server hasn't heard of has to move during the check. With 500 files,
I saw both by moving it after 0.01 s.

**2. A burst of reported changes leaves an editor without answers for minutes.**
The folder has that `base.conf`, and 9,990 files `dM/sN.conf`, each `[sN : base]\nu = ${port}\n`, in
100 subfolders. Do as an editor does that applies a rename of `port` a file at a time: for each file,
send `didOpen`, `didChange`, `didChangeWatchedFiles` and `didClose`, without pausing. Then ask for the
definition at `base.conf` 1:0.
- Right: an answer in seconds. The same messages without the reports take 4 s, and reading the whole
  folder takes 0.6 s.
- Seen: 149 s, and 152 s when no file was changed on disk at all. The 9,990 reports alone take 31 s.
  With 1,000 files, it all takes 2 s.

### For the owner to decide
Each is as README.md or NOTES.md says, and I saw each happen.

- **A byte-order mark in an unopened file.** With U+FEFF and then `[base]` on disk, renaming `base` to
  `root` edits 0:2-6. An editor that drops the mark when it loads the file would make that `[broot`.
  Should such a rename be refused until the file is open?
- **A rename misses some files, with no warning.** It misses a `prod.conf` that's a link, even to a
  hidden file in the same folder, and `X.CONF`. An editor that sends `workspaceFolders` and a null
  `rootUri` gets no folder, so only its open files count.
- **A rename leaves behind a reference that was already missing.** With `url = ${host}` in `base`, and
  `host` set only in `[prod : base]`, renaming `host` leaves `${host}`. So does `${bsae.port}` for `port`.
- **A sound folder can have every rename stopped,** by another program's `.conf` file, such as
  `nginx/nginx.conf`. So can a second view of a file: opening a link to it, its `git:` URI, or its
  `file:/` URI with one slash, gives a duplicate section.
- **A stranger can learn more than names.** A `.conf` file that holds only `hunter2` is reported as
  `'hunter2' needs a [section] header above it.` A `rootUri` may also name a hidden folder under `--root`.
- **A team slows itself down.** When editors of those 9,991 files all report a change at once, as after
  a pull, 40 wait 38 s each for their next answer, and 100 wait 100 s.
- **A rename can be given that the server can't take back in.** Sending 40,001 edits on one line as one
  `didChange` resets the connection after 60 s, with no message.
- **A stop leaves questions with no reply:** 30 of 40 waiting renames. The editor is told of the stop.

## 2027-01-07, of 1ef4471, looking where the review above didn't
I drove the built server over TCP in the same way, and didn't repeat that review's cases.

- Files and folders that the server may not read, list or enter, before and after opening and closing
  the files in them. A `--root` that's replaced while in use. Names that aren't UTF-8, or resemble escapes.
- About 50,000 renames while a file was being saved, touched or moved, a subfolder swapped, or a build
  folder made and removed.
- 9,000 waiting renames, `exit` with 2,500 waiting, 40 editors renaming in 9,991 files at once, and typing
  at three speeds in files of about 250,000 lines. Messages that are cut in two by a long reply, or come
  after a burst of about 256 others. A file on disk at the limits of bytes and lines, and one over.
- 3,000 rounds of changes and renames in one session, in which neither memory nor open files grew.
  `STET_MEMORY=1G`. A limit of 1,024 open files, which leaves room for 45 editors.
- Not tried: a real editor, or a network disk.

### Bugs
**3. Once `--root` leads somewhere else, every rename silently misses the unopened files (rules 1, 11
and 14).** The folder has `base.conf`, which is `[base]\nport = 80\n`, and `prod.conf`, which is
`[prod : base]\nport = 443\n`. Start the server in that folder with `--root .`. Initialize with W, and open
`base.conf`. Replace the folder with a copy of itself, as a fresh clone would, by either removing the old
one or moving it aside. Ask for the rename at `base.conf` 1:0, to `p`, and after -32801 ask again.
- Right: edits to both files, which is what an absolute `--root` gives. If the server may no longer read
  W, then a refusal, as when it has no permission to. NOTES.md says that a folder's files are gone if it's
  removed or replaced by a link, but W is a real folder, with both files in it.
- Seen, 6 times of 6: the rename goes ahead, and edits only `base.conf`, as does the one after it. There's
  no diagnostic, message or log line. If the editor has reported the change, there's no -32801 either.
- With `prod.conf` open instead, the rename at its 1:0 gets `Fix the mistake at W/prod.conf:1 before
  renaming.` That parent isn't missing.
- It also happens with the folder untouched, 5 times of 5. Let `--root` be a link, `current`, to that
  folder, and let W be the folder's real path, as NOTES.md allows. Then point the link at another folder.

It needs no luck with timing. A new connection with W gets -32602, so only those already there are misled.

**More on bug 1: the file needn't be new, or leave its subfolder.** The folder has that `base.conf`, and
that `prod.conf` in `sub`, from before `initialize`. Ask for the same rename over and over, for 6 s.
- Right: edits to both files, or -32801. Prod's file is in the folder at every moment.
- Seen while a loop moved `sub/prod.conf` to `sub/a.conf` and back: 1,082 of 6,505 edited only `base.conf`.
- Seen while a loop swapped `sub` for a copy in one step (`RENAME_EXCHANGE`), and removed the old one: 10
  of 6,744 edited only `base.conf`, and one got `Fix the mistake at W/sub:1 before renaming.`

That's far busier than a real disk, but it may be of use in testing a fix. Saving the file by renaming a
temporary one over it never gave a wrong answer.

### For the owner to decide
Each is as README.md or NOTES.md says, and I saw each happen.

- **One subfolder that the server may not list stops every rename,** even with no settings in it, as
  `lost+found` would. The refusal is `Fix the mistake at W/docs:1`, and there's no way to leave it out.
- **A rename's reach depends on what the editor has open, with no warning.** With only the subfolder
  `common` opened, it misses `prod.conf` beside that, though both are under `--root`. It misses a hidden
  `.local.conf`. It does edit an open file from another project, if that has `${base.port}`.
- **A shell's forms of a variable stop every rename.** `${env.PORT:-80}` is a syntax mistake.
  `${env.${n}}` is too, and also gets `missing_setting` for `n`, though the ticket gives a broken variable
  no other mistake. Is the inner one a reference of its own?
- **Moving a large file can end the connection.** If a 5 MiB file is moved, and opened under its new name
  before that's reported, it counts twice toward the 8 MiB.
- **Other files slow every rename and every reported save.** With one settings file beside a
  `node_modules` of 210,000 files, each takes 1.3 s, and a definition asked after the save waits for it.
