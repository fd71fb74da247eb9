// Handles one editor's connection: it passes each message to the session, and sends its output.
import net
import serving
import tasks
import server/listener
import ./frame
import ./rpc
import ./session { Session }

pub const options: listener.Options = listener.Options {
  shutdown_timeout: 4s,
  read_timeout: 60s,
  files_per_connection: 0,
  memory_per_connection: 1 << 20,
  limits: tasks.Limits { cpu: :between_waits(60s), memory: 1 << 30 },
}

pub fn handle_connection(edit connection: listener.Connection) {
  var session = Session()
  while not session.has_ended() {
    connection.mark_idle()
    connection.fill_buffer()

    // A large message takes a while, so other editors get their turns during it.
    consumed = serving.yielding(() => receive_frames(edit session, connection.buffered()))
    connection.skip(consumed)
    send(edit connection, session.take_output())
  }
}

// Passes the whole frames that the input begins with to the session, and returns their size.
fn receive_frames(edit session: Session, input: [u8]) -> Size {
  var rest = input
  while not session.has_ended() {
    found = frame.first(rest) catch problem {
      session.abandon(match problem {
        :bad_header => "A message doesn't begin with a Content-Length header."
        :too_large => "A message is over {frame.max_body_size >> 20} MiB."
      })

      break
    }

    next = found else break
    session.receive(rest[next.start..next.end])
    rest = rest[next.end..]
  }

  input.size - rest.size
}

// An editor may send many edits before it reads anything, so this goes on reading as it sends.
fn send(edit connection: listener.Connection, messages: [Text]) {
  if messages.is_empty() { return }
  connection.send_while_reading(
    messages.map(body => frame.around(body)).join(""),
    frame.max_body_size,
  )
}

// The listener calls this whenever a connection ends, unless handle_connection returned normally.
pub fn send_goodbye(socket: net.Conn, reason: listener.EndReason) {
  message = match reason {
    :full => "The settings server is full."
    :draining => "The settings server is stopping."
    :idle | :too_long | :stopped(_) | :closed | :aborted => return
  }

  _ = Net.write(socket, frame.around(rpc.show_error(message)))
}
