import ./document { quota }

test "only an open file can be changed, and only to a later version" {
  var workspace = Workspace()
  expect workspace.apply(:change("a", 2, [])) fails BadEdit.not_open
  workspace.apply(:open("a", 2, ""))
  expect workspace.apply(:change("a", 2, [])) fails BadEdit.old_version
  workspace.apply(:change("a", 5, []))
  workspace.apply(:close("a"))
  expect workspace.apply(:change("a", 6, [])) fails BadEdit.not_open
}

test "the quota covers all files, and closing or replacing one makes room" {
  var workspace = Workspace()
  half = "#".repeat(quota.bytes / 2)
  for uri in ["a", "b", "b"] { workspace.apply(:open(Uri(uri), 1, half)) }
  expect workspace.apply(:open("c", 1, "#")) fails BadChange.too_large
  workspace.apply(:close("a"))
  workspace.apply(:open("c", 1, half))
}

test "there's a limit on the number of files" {
  var workspace = Workspace()
  for n in 0..max_files { workspace.apply(:open(Uri("{n}"), 1, "")) }
  workspace.apply(:open("0", 1, ""))
  expect workspace.apply(:open("more", 1, "")) fails BadEdit.too_many_files
}
