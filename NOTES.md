# Notes

## Open questions about the spec
- **Do a team's editors share one set of files?** Here they don't: each connection has its own. Two
  people's unsaved copies of a file differ, and an editor can only apply a rename to text that it
  holds itself.
- **Which files are there?** Those that the editor has opened, and not closed. The server may be on
  another machine, so it reads no disk. An editor has to keep all of the team's files open with the
  server, or a rename misses the uses in the others.
- **Is an override the same setting as the one that it overrides?** Here it is, so they're renamed
  together. Otherwise a rename would silently turn the override off.
- **Which protocol and syntax?** The spec names neither. The protocol is the Language Server
  Protocol, which editors already speak, and the syntax is like an INI file's.

## Rules that must always hold
1. A rename changes every reference to my setting, and nothing else, even if another setting has
   the same name.
2. A rename never changes what my files mean. If it would, it's refused.
3. Each answer comes from one version of my files. If an edit overtakes my question, I'm told that
   it's out of date, and never get the old answer.
4. Each of my questions gets exactly one reply, and a slow one doesn't hold up the others.
5. However I typed my way to a text, I see the same mistakes as if I had just opened it.
6. Every missing reference and every circle of inheritance is reported, and nothing sound is.
7. Nothing that another editor sends changes my files or my answers.
