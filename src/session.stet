// All that the server knows about one editor, and what it does with each message. Nothing here
// waits or uses a port: talk.stet feeds it and sends its output.
import json
import ./rpc { Id, Refusal }

const capabilities = `{"capabilities":{},"serverInfo":{"name":"settings-server"}}`

type Phase = starting | running | shut_down | ended

pub type Session { phase: Phase = :starting, outbox: List<Text> = [] }

pub fn Session.new() -> Session { Session {} }

pub fn Session.has_ended(self) -> Bool { @phase is :ended }

// Returns the messages to send, in order.
pub fn Session.take_output(edit self) -> List<Text> { @outbox.take() }

pub fn Session.receive(edit self, body: [u8]) {
  message = json.parse(body) catch e {
    return @reject(Refusal { code: :parse_error, message: "A message isn't JSON: {e}" })
  }

  envelope = rpc.read_envelope(message.root()) else return @reject(Refusal {
    code: :invalid_request,
    message: "A message isn't JSON-RPC 2.0.",
  })

  if envelope.id is some(id) {
    @handle_request(id, envelope.method) catch refusal {
      @outbox.push(rpc.error_response(id, refusal))
    }
  } else if envelope.method == "exit" {
    @phase = :ended
  }
}

// Ends the session, and tells the editor's user why.
pub fn Session.abandon(edit self, reason: Str) {
  @outbox.push(rpc.show_error(reason))
  @phase = :ended
}

// A message that can't be read may have been an edit, so no later answer could be trusted.
fn Session.reject(edit self, refusal: Refusal) {
  @outbox.push(rpc.error_response(rpc.no_id, refusal))
  @abandon(refusal.message)
}

fn Session.handle_request(edit self, id: Id, method: Str) {
  match (@phase, method) {
    (:starting, "initialize") => {
      @phase = :running
      @outbox.push(rpc.response(id, capabilities))
    }
    (:starting, _) => fail Refusal { code: :not_initialized, message: "Send initialize first." }
    (:running, "initialize") => {
      fail Refusal { code: :invalid_request, message: "The session is already initialized." }
    }
    (:running, "shutdown") => {
      @phase = :shut_down
      @outbox.push(rpc.response(id, "null"))
    }
    (:running, _) => fail Refusal { code: :method_not_found, message: "There's no such method." }
    (:shut_down | :ended, _) => {
      fail Refusal { code: :invalid_request, message: "The session has been shut down." }
    }
  }
}
