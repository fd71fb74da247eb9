// settings-server --listen HOST:PORT [--root DIR]
//
// A language server for settings files. Each editor connects over TCP, and speaks the Language
// Server Protocol.

import cli
import net
import tasks
import server/listener
import ./disk { Root }
import ./talk

data Options {
  listen: net.Address,  // where editors connect
  root: cli.File?,      // the folder in which editors' settings files may be read
}

Options is cli.Cli { root as "--root DIR" }

// The exit code is 2 for a bad option, and 1 for any other failure.
fn main() {
  Options { listen: address, root: given } = cli.read<Options>("settings-server")
  root = if given is some(dir) { Root.of(dir.path(), dir.text()) } else { none }
  if given is not none and root is none {
    fail cli.invalid("settings-server", "--root isn't a folder")
  }

  has_listened = listener.serve(
    address.host,
    address.port,
    talk.options_for(root),
    port => Console.line("listening on {address.line_with_port(port)}"),
    connection => talk.handle_connection(edit connection, root),
    talk.send_goodbye,
  )
  if not has_listened { tasks.quit(1) }
}
