import ./samples

// `files` has " | " between files.
fn mistakes(files: Str) -> Text {
  var lines = List<Text>()
  for file, found in find(
    samples.analyze(files.split_text(" | ").map(text => samples.file(text)))
  ) {
    for Diagnostic { range, code, .. } in found {
      lines.push("{file}:{range.start.line}:{range.start.character} {code.name}")
    }
  }

  lines.join(", ")
}

test mistakes {
  `[b : a]; y = ${x} ${a.x} ${b.x} | [a]; x = 1` => ""
  `[a]; y = ${x}; [b : a]; x = 1`                => "0:1:6 missing_setting"
  `[a]; y = ${a.x} ${b.x}`                       => "0:1:8 missing_setting, 0:1:13 missing_section"
  `[a : b]`                                      => "0:0:5 missing_section"
  `[a : a]`                                      => "0:0:5 circular_inheritance"
  `[a : b]; x = ${y}; [c : a]; z = ${y} | [b : a]; y = ${x}` => "0:0:5 circular_inheritance, 1:0:5 circular_inheritance"
  `[a]; x = 1; x = 2 | [a]; x = 3`               => "0:2:0 duplicate_setting, 1:0:1 duplicate_section"
  `[a]; x = 1 | y = ${x}`                        => "1:0:0 outside_section, 1:0:6 missing_setting"
  `[a]; x = 1; [; y = ${x}; []`                  => "0:2:1 syntax, 0:3:6 missing_setting, 0:4:1 syntax"
  `[a]; x ${y}`                                  => "0:1:2 syntax, 0:1:4 missing_setting"
  `[a : A]; x = ${X}`                            => "0:0:5 missing_section, 0:1:6 missing_setting"
  `[a; x 1; y = ${x`                             => "0:0:2 syntax, 0:1:2 syntax, 0:2:7 syntax"
}

test "an unreadable file has one mistake, and an empty one has none" {
  [[], [Diagnostic { range, code: :unreadable, .. }]] =
    find(samples.analyze_unopened(["", none])) else panic("not just that mistake")
  expect range.start == Position { line: 0, character: 0 } and range.end == range.start
}
