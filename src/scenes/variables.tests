// `${env.NAME}` stands for an environment variable, and for nothing in the files.
import server/scenarios
import /test/editor { definition, open, references, rename }
import ../main { with_server }
import ./client { a_conf, ask, rename_at, start }

test "an environment variable isn't missing, and has nothing to find or rename" with scenarios {
  at: (Int, Int) = (1, each(9, 13))
  with_server(() => {
    start("a")
    expect ask("a", [open(a_conf, "[db]\npass = $\{env.DB_PASS}$\{gone}\n")])
      == ["{a_conf} v1: [1:23-27 missing_setting]"]
    questions = [
      definition(1, a_conf, at),
      references(2, a_conf, at, true),
      editor.prepare_rename(3, a_conf, at),
    ]
    expect ask("a", questions).sorted() == ["1: null", "2: null", "3: null"]
    expect rename_at("a", a_conf, at, "x")
      == ["-32803 There's no setting or section here to rename."]
    expect ask("a", [rename(1, a_conf, at, "no good")]) == ["1: error -32602"]
  })
}

test "it takes a small env and a dot to name a variable" with scenarios {
  with_server(() => {
    start("a")
    expect ask("a", [open("f", "[a]\nx = $\{env}$\{Env.X}$$\{env.}\n")])
      == ["f v1: [1:6-9 missing_setting, 1:12-15 missing_section]"]
  })
}

test "a broken variable has its syntax mistake, and no other" with scenarios {
  with_server(() => {
    start("a")
    expect ask("a", [open("f", "[a]\nx = $\{env.}\ny = $\{env.A.B}\nz = $\{env.A\n")])
      == ["f v1: [1:10-11 syntax, 2:11-12 syntax, 3:11-11 syntax]"]
  })
}

test "a variable is no use of a section named env, or of its settings" with scenarios {
  with_server(() => {
    start("a")
    expect ask("a", [open(a_conf, "[env]\nport = 1\n[b : env]\nu = $\{port}$\{env.port}\n")])
      == ["{a_conf} v1: []"]
    expect ask("a", [definition(1, a_conf, (3, 17))]) == ["1: null"]
    expect rename_at("a", a_conf, (1, 0)) == ["{a_conf} 1:0-4", "{a_conf} 3:6-10"]
    expect ask("a", [references(1, a_conf, (0, 1), true)])
      == ["1: [{a_conf} 0:1-4, {a_conf} 2:5-8]"]
  })
}
