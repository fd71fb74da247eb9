test canonical {
  "file:///w/base%2econf"  => "file:///w/base.conf"
  "file:///w/prod eu.conf" => "file:///w/prod%20eu.conf"
  "file:///%c3%a9/é"       => "file:///%C3%A9/%C3%A9"
  "file:///a%2fb%7E+:?#"   => "file:///a/b~%2B%3A%3F%23"
  "file:///%ff%2541"       => "file:///%FF%2541"
  "file:///%zz%%41%4"      => "file:///%25zz%25A%254"
  "untitled:a b%2e"        => "untitled:a b%2e"
}

test "a path has one spelling, however it's escaped, and that names it" (path: List<(u8, Bool)>) {
  name = system.decode_file_name(path.map(((byte, _)) => byte))
  spelled = path.map(((byte, is_plain)) => {
    if is_plain and byte < 0x80 and byte != '%' { "{Char(byte)}" } else { "%{Int(byte).hex(2)}" }
  })

  uri = "file:///" + encode_path(name)
  expect canonical("file:///" + spelled.join("")) == uri
  expect canonical(uri) == uri
  expect decode_path(encode_path(name)) == name
}
