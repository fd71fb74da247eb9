fn describe(line: Str) -> Text {
  statement = parse(line, is_first: false)
  var parts = statement.names.map(name => "{name.role.name} {name.text}@{name.columns.start}")
  if statement.slip is some(slip) {
    parts.push("no {slip.expected.name}@{slip.columns.start}-{slip.columns.end}")
  }

  parts.join(", ")
}

test describe {
  ""                             => ""
  " \t\r\n"                      => ""
  `  # a = ${b}`                 => ""
  "[base]\r"                     => "section base@1"
  " [ prod : base ] # live\n"    => "section prod@3, parent base@10"
  "max-size_2="                  => "key max-size_2@0"
  `url = ${host}:${db.port}`     => "key url@0, reference host@8, qualifier db@16, member port@19"
  `color = #${red}`              => "key color@0, reference red@11"
  `price = $5 $${no} $$${yes} $` => "key price@0, reference yes@22"
  `a = é😀${b}`                  => "key a@0, reference b@9"
  "["                            => "section @1, no section_name@1-1"
  "[:base]"                      => "section @1, parent base@2, no section_name@1-2"
  "[a : ]"                       => "section a@1, no parent_name@5-6"
  "[a : b, c]"                   => "section a@1, parent b@5, no bracket@6-7"
  "[a] b"                        => "section a@1, no line_end@4-5"
  `😀 = ${a}`                    => "reference a@7, no setting_name@0-2"
  "größe = 1"                    => "key gr@0, no equals@2-4"
  `port ${a}`                    => "key port@0, reference a@7, no equals@5-6"
  `a = ${b ${c}`                 => "key a@0, reference b@6, reference c@10, no brace@7-8"
  `a = ${}`                      => "key a@0, no setting_name@6-7"
  `a = ${.b}`                    => "key a@0, no setting_name@6-7"
  `a = ${b.}`                    => "key a@0, qualifier b@6, no setting_name@8-9"
  `a = ${b.c.d}`                 => "key a@0, qualifier b@6, member c@8, no brace@9-10"
  `a = ${env.B}${c.env}`         => "key a@0, variable env@6, variable B@10, qualifier c@14, member env@16"
  `env = ${env}${envs.b}`        => "key env@0, reference env@8, qualifier envs@14, member b@19"
  `a = ${env.${b}}`              => "key a@0, variable env@6, reference b@12, no setting_name@10-11"
  `a = ${env .b}`                => "key a@0, reference env@6, no brace@9-10"
}

const pieces: List<Text> = [
  "[",
  "]",
  ":",
  " ",
  "=",
  "$",
  `${`,
  "}",
  ".",
  "a",
  "bc",
  "env",
  "#",
  "é",
  "😀",
]

type Piece = Int where 0 <= it < pieces.size

test "each name is at its columns, whatever is on the line" (start: Text, chosen: List<Piece>) {
  line = each("", "[", "\u{feff}[", "a = ", start[..]) + chosen.map(piece => pieces[piece]).join("")
  units = line.to_utf16()
  names = parse(line, is_first: each(false, true)).names
  for at, name in names {
    expect units[name.columns.start..name.columns.end] == name.text.to_utf16()
    expect at == 0 or names[at - 1].columns.end < name.columns.start
    expect name.role is not :member or names[at - 1].role is :qualifier
  }
}

test "a name may have just ASCII letters, digits, '_' and '-'" {
  allowed = "abcdefghijklmnopqrstuvwxyzABCDEFGHIJKLMNOPQRSTUVWXYZ0123456789_-"
  for code in 0..0x180 {
    char = "{Char.of(u32(code)) else panic("not a character")}"
    is_allowed = allowed.contains(char)
    expect is_name("x{char}") == is_allowed
    expect (parse("x{char} = 1", is_first: false).names[0].text == "x{char}") == is_allowed
  }
}
