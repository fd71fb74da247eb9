// Workspaces for tests.
import ./analysis { Analysis }
import ./workspace { Uri, Workspace }

// Analyzes some files, whose URIs are "0", "1" and so on.
pub fn analyze(texts: [Text]) -> Analysis {
  var workspace = Workspace()
  for n, text in texts { workspace.apply(:open(Uri("{n}"), 1, text)) }
  Analysis.of(workspace)
}

// Writes a file on one line, with `;` for each line break.
pub fn file(lines: Str) -> Text { lines.replace("; ", "\n") }
