// Handles one editor's connection: it passes each message to the session, has the session's jobs
// run beside it, and sends its output.
import net
import serving
import tasks
import server/config
import server/listener
import ./board { Board, JobBoard }
import ./disk { Root }
import ./frame
import ./inbox { Inbox }
import ./rpc
import ./session { Session }

// Small messages are joined into one write. A turn's whole output can be too large to copy.
const max_batch_size = 64 << 10

const options: listener.Options = listener.Options {
  shutdown_timeout: 4s,
  read_timeout: 60s,
  files_per_connection: 0,
  memory_per_connection: 1 << 20,
  limits: tasks.Limits { cpu: :between_waits(60s), memory: 1 << 30 },
}

// A connection may have three readings under way, and each holds the folders that it's inside.
pub fn options_for(root: Root?) -> listener.Options {
  if root is none { options } else { listener.Options { ..options, files_per_connection: 16 } }
}

pub fn handle_connection(edit connection: listener.Connection, root: Root?) {
  claim never uses Session.receive except [receive]

  changed = tasks.Notify.new()
  with Board = JobBoard(changed) {
    tasks.cancel_when(
      () => converse(edit connection, changed, root),
      () => board.work(changed, root),
    )
  }
}

fn converse(edit connection: listener.Connection, changed: tasks.Notify, root: Root?) {
  var session = Session(can_read: root is not none), inbox = Inbox()
  while not session.has_ended() {
    // Each turn ends by sending, so no answer is held over to the next turn's input.
    invariant session.has_sent_its_answers()

    if not session.is_busy() { connection.mark_idle() }

    // An editor may be left alone for hours. TCP keepalive drops one that's gone.
    timeout = if session.has_started() { forever } else { options.idle_timeout }
    event = connection.wait_for_more_input_or(
      changed,
      timeout,
      () => Board.has_outcomes(),
    ) catch :closed {
      break
    }

    // Input comes first, so that an edit overtakes any outcome that hasn't been sent yet.
    match event {
      :input => receive(edit connection, edit inbox, edit session, root)
      :condition_met => {}
      :timed_out => fail listener.EndReason.idle
    }

    advance(edit connection, edit session, root)
  }

  // An editor that has said `exit`, or closed its sending side, still gets what it's owed.
  while session.is_busy() {
    if not changed.wait_until(() => Board.has_outcomes()) { fail listener.EndReason.aborted }
    advance(edit connection, edit session, root)
  }
}

// Takes a turn's worth of messages, and reads the disk for each that needs it.
fn receive(
  edit connection: listener.Connection,
  edit inbox: Inbox,
  edit session: Session,
  root: Root?,
) {
  // The input may have an edit, which would make an answer that's still here out of date.
  proved require session.has_sent_its_answers()

  size_before = session.text_size()
  inbox.start_turn()
  loop {
    invariant session.has_sent_its_answers()

    inbox.deliver(edit connection, edit session)
    if not session.is_reading() { break }
    read_disk(edit session, root)
  }

  check_growth(session, size_before)
}

fn check_growth(session: Session, size_before: Int) {
  if session.text_size() > size_before and not config.has_memory_for_growth() {
    fail listener.EndReason.full
  }
}

fn read_disk(edit session: Session, root: Root?) {
  proved require session.has_sent_its_answers()
  claim session.has_sent_its_answers()

  request = session.wanted_reading() else return
  dir = root else panic("a session with no root wants to read")
  reading = dir.read(request) else fail listener.EndReason.aborted
  size_before = session.text_size()
  serving.yielding(() => session.finish_reading(reading))
  check_growth(session, size_before)
}

// Takes in the jobs that have finished, starts those that are due, and sends what there is to send.
fn advance(edit connection: listener.Connection, edit session: Session, root: Root?) {
  proved require session.has_sent_its_answers()
  claim if succeeds { session.has_sent_its_answers() }

  // A change on disk is an edit, so it comes first, and overtakes the other outcomes.
  outcomes = Board.take_outcomes()
  for outcome in outcomes {
    if outcome is :stale(_) { session.finish_job(outcome.value) }
  }

  read_disk(edit session, root)
  for outcome in outcomes {
    if outcome is not :stale(_) { session.finish_job(outcome.value) }
  }

  started = session.start_jobs().map(job => Frozen.of(job))
  Board.post(started, session.wanted_jobs())
  send(edit connection, session.take_output())
}

// An editor may send many edits before it reads anything, so this goes on reading as it sends.
fn send(edit connection: listener.Connection, messages: [Text]) {
  var batch = ""
  for body in messages {
    batch.add(frame.header_for(body))
    if batch.size + body.size <= max_batch_size {
      batch.add(body)
    } else {
      connection.send_while_reading(batch, frame.max_body_size)
      connection.send_while_reading(body, frame.max_body_size)
      batch.clear()
    }
  }

  if not batch.is_empty() { connection.send_while_reading(batch, frame.max_body_size) }
}

// The listener calls this whenever a connection ends, unless handle_connection returned normally.
pub fn send_goodbye(socket: net.Conn, reason: listener.EndReason) {
  message = match reason {
    :full => "The settings server is full."
    :draining => "The settings server is stopping."
    :idle | :too_long | :stopped(_) | :closed | :aborted => return
  }

  _ = Net.write(socket, frame.around(rpc.show_error(message)))
}
