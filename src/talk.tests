import server/scenarios
import /test/editor

const output_size = 4 << 20

// Sends these to whoever connects, with too little memory for a copy of them.
fn serve_messages(messages: [Text]) -> u8 {
  has_listened = listener.serve(
    "127.0.0.1",
    8090,
    listener.Options { ..options, limits: tasks.Limits { memory: output_size / 2 } },
    _ => {},
    connection => {
      _ = connection.read_exact(1)
      send(edit connection, messages)
    },
    send_goodbye,
  )
  if has_listened { 0 } else { 1 }
}

test "messages of any size are sent whole and in order, with little memory" with scenarios {
  set_time_limit(120s)
  count = each(1, 7, 64, 65, 4000)
  large = List.filled_by(count, n => "{n}".pad_end(output_size / count))
  messages = large.flat_map(body => [copy "small", copy body])
  scenarios.run(
    () => serve_messages(messages),
    () => {
      received = editor.unframe(scenarios.write_bytes("a", "?", 10s).bytes())
      expect received.size == messages.size and received == messages
    },
  )
}
