// Passes an editor's messages to its session, and lets one reading of the folder do for a burst of
// reports that files have changed.
//
// An editor makes a change before it reports it. So a reading that begins once the whole report has
// arrived finds that change, and is said to cover the report. No report is lost, because:
// - Only input that's already buffered as a reading is about to begin counts as covered.
// - A report that ends any later asks for a reading of its own.
// - A session takes no message while it's reading, so the reading is in before what it covers.
import serving
import tasks
import server/listener
import ./frame
import ./session { Session }

// Replies go out between turns, so a flood of messages doesn't pile them up.
const max_frames_per_turn = 256

pub type Inbox {
  covered: Size = 0,     // how many bytes at the front of the connection's buffer are covered
  frames_left: Int = 0,  // in this turn
}

pub fn Inbox.new() -> Inbox { Inbox {} }

pub fn Inbox.start_turn(edit self) { @frames_left = max_frames_per_turn }

// Passes on the messages that have arrived, until the turn is over or the session needs the disk.
pub fn Inbox.deliver(edit self, edit connection: listener.Connection, edit session: Session) {
  // A large message takes a while, so other editors get their turns during it.
  consumed = serving.yielding(() => @pass_frames(connection.buffered(), edit session))
  if session.is_refreshing() {
    skip_and_read_ahead(edit connection, consumed)
    @covered = connection.buffered_size()
  } else {
    connection.skip(consumed)
    @covered = max(@covered - consumed, 0)
  }
}

// Returns the size of the frames that it passed to the session.
fn Inbox.pass_frames(edit self, input: [u8], edit session: Session) -> Size {
  claim if (old session).has_sent_its_answers() { session.has_sent_its_answers() }

  var consumed: Size = 0
  while @frames_left > 0 and not session.has_ended() and not session.is_reading() {
    @frames_left -= 1
    rest = input[consumed..]
    found = frame.first(rest) catch problem {
      session.abandon(match problem {
        :bad_header => "A message doesn't begin with a Content-Length header."
        :too_large => "A message is over {frame.max_body_size >> 20} MiB."
      })

      break
    }

    next = found else break
    consumed += next.end
    session.receive(rest[next.start..next.end], is_covered: consumed <= @covered)
  }

  consumed
}

// Consumes some input, and buffers what has arrived behind it. The skip comes last, since the
// listener takes what's buffered for part of a frame unless some was consumed after its last wait.
fn skip_and_read_ahead(edit connection: listener.Connection, size: Size) {
  while connection.buffered_size() < frame.max_body_size and poll(edit connection) {}
  connection.skip(size)
}

// Returns whether there was more input to buffer. The listener has no read that doesn't wait, so
// this waits for no time, and for no event but input.
fn poll(edit connection: listener.Connection) -> Bool {
  {
    connection.wait_for_more_input_or(tasks.Notify.new(), 0s, () => false) is :input
  } catch :closed | :draining {
    false  // A later turn meets that again, once the buffered messages have been dealt with.
  }
}
