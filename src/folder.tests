fn folder_uri(root_uri: Str) -> Text? { Folder.of(root_uri)?.uri }

test folder_uri {
  "file:///d/w"          => "file:///d/w"
  "file:///d/%77 x/"     => "file:///d/w%20x"
  "file:///d/.w/..."     => "file:///d/.w/..."
  "file:///"             => "file://"
  "file:///d/w/.."       => none
  "file:///d/./w"        => none
  "file:///d/w/%2E%2e/x" => none
  "file:///d/w%2F..%2Fx" => none
  "file:///d//w"         => none
  "file:///d/w//"        => none
  "file:///d/w%00"       => none
  "file://host/d/w"      => none
  "file:/d/w"            => none
  "/d/w"                 => none
  ""                     => none
}

fn path_in_w(uri: Str) -> Text? { (try Folder.of("file:///w")).path_of(uri) }

test path_in_w {
  "file:///w/env/prod%20eu.conf" => "env/prod eu.conf"
  "file:///%77/a%2econf"         => "a.conf"
  "file:///w2/a.conf"            => none
  "file:///w/../a.conf"          => none
  "file:///w/%2e%2e%2fa.conf"    => none
  "file:///w//a.conf"            => none
  "file:///w/.git/a.conf"        => none
  "file:///w/.conf"              => none
  "file:///w"                    => ""
}
