// All that the server knows about one editor, and what it does with each message. Nothing here
// waits or uses a port: talk.stet feeds it and sends its output.
import json
import ./analysis { Analysis }
import ./document { BadChange, quota }
import ./jobs { Job, JobId, Outcome }
import ./lsp
import ./rpc { Id, Refusal }
import ./workspace { BadEdit, Edit, Workspace }

type Phase = starting | running | shut_down | ended

// How far the analysis of the current revision has got.
type Progress = due | started | done(Frozen<Analysis>)

pub type Session {
  phase: Phase = :starting,
  files: Workspace = Workspace(),
  progress: Progress = :done(Frozen.of(Analysis.of(Workspace()))),
  published: Map<Text, Frozen<Text>> = Map(),  // the last diagnostics that were sent for each file
  outbox: List<Text> = [],
}
  // The analysis is never of an older revision.
  claim if @progress is :done(analyzed) { analyzed.revision == @files.revision }

pub fn Session.new() -> Session { Session {} }

pub fn Session.has_started(self) -> Bool { @phase is not :starting }

pub fn Session.has_ended(self) -> Bool { @phase is :ended }

// Whether there's more to send, even if the editor says nothing more.
pub fn Session.is_busy(self) -> Bool { @progress is not :done(_) }

pub fn Session.text_size(self) -> Int { @files.usage.bytes }

// Returns the messages to send, in order.
pub fn Session.take_output(edit self) -> List<Text> { @outbox.take() }

// Returns the jobs that should begin now.
pub fn Session.start_jobs(edit self) -> List<Job> {
  if @progress is not :due { return [] }
  @progress = :started
  [:analyze(@files)]
}

// The jobs that have begun, and whose outcomes still matter.
pub fn Session.wanted_jobs(self) -> List<JobId> {
  if @progress is :started { [:analysis(@files.revision)] } else { [] }
}

pub fn Session.finish_job(edit self, outcome: Outcome) {
  if @has_ended() { return }
  match outcome {
    :analyzed(analyzed, notices) => if analyzed.revision == @files.revision {
      @progress = :done(analyzed)
      for at, notice in notices { @publish(analyzed.files[at].uri, notice) }
    }
    :stopped(:analysis(revision)) => if revision == @files.revision {
      @abandon("The settings server couldn't analyze these files.")
    }
  }
}

// A notice has the file's version in it, so one is sent after each edit of that file, and otherwise
// only when its mistakes change.
fn Session.publish(edit self, uri: Str, notice: Frozen<Text>) {
  if @published.put(uri, notice) != notice { @outbox.push(notice.value) }
}

pub fn Session.receive(edit self, body: [u8]) {
  message = json.parse(body) catch e {
    return @reject(Refusal { code: :parse_error, message: "A message isn't JSON: {e}" })
  }

  envelope = rpc.read_envelope(message.root()) else return @reject(Refusal {
    code: :invalid_request,
    message: "A message isn't JSON-RPC 2.0.",
  })

  params = message.at("params")
  if envelope.id is some(id) {
    @handle_request(id, envelope.method) catch refusal {
      @outbox.push(rpc.error_response(id, refusal))
    }
  } else if envelope.method == "exit" {
    @phase = :ended
  } else if @phase is :running {
    @handle_notification(envelope.method, params)
  }
}

// Ends the session, and tells the editor's user why.
pub fn Session.abandon(edit self, reason: Str) {
  @outbox.push(rpc.show_error(reason))
  @phase = :ended
}

// A message that can't be read may have been an edit, so no later answer could be trusted.
fn Session.reject(edit self, refusal: Refusal) {
  @outbox.push(rpc.error_response(rpc.no_id, refusal))
  @abandon(refusal.message)
}

fn Session.handle_request(edit self, id: Id, method: Str) {
  match (@phase, method) {
    (:starting, "initialize") => {
      @phase = :running
      @outbox.push(rpc.response(id, lsp.initialize_result))
    }
    (:starting, _) => fail Refusal { code: :not_initialized, message: "Send initialize first." }
    (:running, "initialize") => {
      fail Refusal { code: :invalid_request, message: "The session is already initialized." }
    }
    (:running, "shutdown") => {
      @phase = :shut_down
      @outbox.push(rpc.response(id, "null"))
    }
    (:running, _) => fail Refusal { code: :method_not_found, message: "There's no such method." }
    (:shut_down | :ended, _) => {
      fail Refusal { code: :invalid_request, message: "The session has been shut down." }
    }
  }
}

// After an edit is refused, the server's text isn't the editor's. A notification has no reply that
// could say so, so the session ends, and the editor sends its files again when it reconnects.
fn Session.handle_notification(edit self, method: Str, params: json.Node) {
  next = lsp.read_edit(method, params) catch e { return @abandon("An edit is malformed: {e}") }
  @apply(next else return) catch e {
    reason = match e {
      BadEdit(:not_open) => "its file isn't open"
      BadEdit(:old_version) => "its version isn't later than the last"
      BadEdit(:too_many_files) => "over {workspace.max_files} files would be open"
      BadChange(:backwards) => "its range ends before it starts"
      BadChange(:splits_character) => "its range splits a character"
      BadChange(:too_large) => {
        "the files would have over {quota.bytes} bytes, {quota.lines} lines or {quota.names} names"
      }
    }

    @abandon("An edit was refused, because {reason}.")
  }
}

fn Session.apply(edit self, take next: Edit) {
  match next {
    :open(uri, _, _) => @published.swap_remove(uri)
    :change(_, _, _) => {}
    :close(uri) => {
      @published.swap_remove(uri)
      @outbox.push(lsp.publish_diagnostics(uri, none, []))
    }
  }

  @files.apply(next)
  @progress = :due
}
