// All that the server knows about one editor, and what it does with each message. Nothing here
// waits or uses a port: talk.stet feeds it, reads the disk for it and sends its output.
part session_files, session_rules

import json
import ./analysis { Analysis }
import ./display { Display }
import ./document { BadChange, quota_in_words }
import ./folder { Folder, Reading, Request }
import ./jobs { Job, JobId, Outcome }
import ./ledger { Ledger, Ticket, Verdict }
import ./lsp
import ./question { Question }
import ./rpc { Id, Refusal }
import ./schedule { Lane, Schedule, lane_of }
import ./workspace { BadEdit, Edit, Uri, Workspace }

type Phase = starting | running | shut_down | exited | abandoned

// How far the analysis of the current revision has got.
type Progress = due | started | done(Frozen<Analysis>)

// Whether the editor can be asked to watch its folder, and whether it has been.
type Watching = unable | offered | asked

// What's left to do once the disk has been read.
type Awaited = initialize(Id, Folder) | close(Uri, Folder, path: Text) | refresh(Folder)

// It doesn't give the cause, which could tell a stranger what's on the disk.
const bad_root: Refusal = Refusal {
  code: :invalid_params,
  message: "rootUri isn't a folder that this server may read.",
}

pub type Session {
  can_read: Bool,
  awaited: Awaited? = none,
  phase: Phase = :starting,
  takes_versions: Bool = false,
  watching: Watching = :unable,
  files: Workspace = Workspace(),
  progress: Progress = :done(Frozen.of(Analysis.of(Workspace()))),
  display: Display = Display(),
  questions: Ledger = Ledger(Workspace().revision),
  schedule: Schedule = Schedule(),
  outbox: List<Text> = [],
  handed_out: ProofOnly<List<Job>> = proof_only([]),
  has_only_own_outcomes: ProofOnly<Bool> = proof_only(true),
}
  // The ledger hears of every edit.
  claim @questions.revision == @files.revision

  claim if @awaited is some(:refresh(within)) { @files.folder == within }

  // The analysis is never of an older revision.
  claim if @progress is :done(analyzed) { analyzed.revision == @files.revision }

  // No open question is forgotten: each is waiting or running, in the lane for its kind.
  claim is_scheduled(@questions, @schedule)

  // A quick question is answered as soon as it starts.
  claim every ticket in @schedule.running_in(:quick) { not @questions.open.has(ticket) }

  // Questions only run once there's an analysis.
  claim @progress is :done(_) or every lane: Lane { @schedule.running_in(lane).is_empty() }

  // Nothing counts as under way unless `start_jobs` has given out its job.
  claim every method except [start_jobs] {
    (@progress is not :started or (old @progress is :started and identical(@files, old @files)))
      and every lane: Lane {
        every ticket in @schedule.running_in(lane) { (old @schedule).running_in(lane).has(ticket) }
      }
  }

  // A revision names one version of the files. When they change, each open question is told that
  // it's out of date.
  claim every method {
    identical(@files, old @files)
      or (@files.revision > old @files.revision and is_overtaken(old @questions, @questions))
  }

  // Taking in a message never makes an answer.
  claim every method except [start_jobs, finish_job] {
    if (old self).has_sent_its_answers() { @has_sent_its_answers() }
  }

  // The claims below suppose that the workers hand back only outcomes of this session's own jobs,
  // though they may do so late, twice or in any order.
  claim every method except [finish_job] { @has_only_own_outcomes == old @has_only_own_outcomes }
  claim every method except [start_jobs] { identical(@handed_out, old @handed_out) }
  claim if @has_only_own_outcomes {
    every job in @handed_out { is_stale_or_current(job, @files, @questions) }
  }

  // The analysis, and the last diagnostics that were sent, are those of the current files.
  claim if @has_only_own_outcomes and @progress is :done(analyzed) {
    analyzed.is_of(@files) and @display.shows(analyzed.value)
  }

  // An answer is the right one for its question, from the current files.
  claim every method {
    if @has_only_own_outcomes { answers_rightly(old @questions, @questions, @files) }
  }

pub fn Session.new(can_read: Bool = false) -> Session {
  claim result.has_only_own_outcomes and result.has_sent_its_answers()

  Session { can_read }
}

pub fn Session.has_started(self) -> Bool { @phase is not :starting }

// Whether it takes no more messages. It may still be busy.
pub fn Session.has_ended(self) -> Bool { @phase is :exited | :abandoned }

// Whether there's more to send, even if the editor says nothing more.
pub fn Session.is_busy(self) -> Bool {
  @phase is not :abandoned and (@progress is not :done(_) or not @questions.open.is_empty())
}

pub fn Session.text_size(self) -> Int { @files.usage.bytes }

// Returns the messages to send, in order.
pub fn Session.take_output(edit self) -> List<Text> uses nothing {
  // Every reply is in it, once.
  claim result == old @outbox + (old @questions.replies).map(reply => lsp.response(reply))
  claim @outbox.is_empty() and @questions.replies.is_empty() and @has_sent_its_answers()

  @outbox.take() + @questions.take_replies().map(reply => lsp.response(reply))
}

// Returns the jobs that should begin now, and answers the questions that are too quick to need one.
pub fn Session.start_jobs(edit self) -> List<Job> uses nothing {
  // A question is only left waiting for the analysis, or for slow questions of its own kind.
  claim @progress is not :due
  claim if @progress is :done(_) {
    every ticket, asked in @questions.open {
      lane = lane_of(asked.question.topic)
      running = @schedule.running_in(lane)
      lane is not :quick
        and (running.has(ticket) or running.size == lane.width)
        and every other in running { @questions.open.has(other) }
    }
  }

  // Whatever is now under way was so before, or has its job in the result.
  claim if @progress is :started and old @progress is not :started {
    result.any(job => job.id() == :analysis(@files.revision))
  }

  claim every lane: Lane {
    every ticket in @schedule.running_in(lane) {
      if @questions.open.has(ticket) and not (old @schedule).running_in(lane).has(ticket) {
        result.any(job => job.id() == :question(ticket))
      }
    }
  }

  claim identical(@handed_out, old @handed_out + result)

  analyzed = match @progress {
    :due => {
      @progress = :started
      @handed_out = proof_only(@handed_out + [Job.analyze(@files)])
      return [:analyze(@files)]
    }
    :started => return []
    :done(current) => copy current
  }

  var started = List<Job>()
  tickets = @schedule.start(@questions.open)
  for at, ticket in tickets {
    invariant @questions.revision == @files.revision
    invariant @questions.next_ticket >= old @questions.next_ticket
    invariant every other: Ticket {
      was = (old @questions.open).get(other)
      is_answered =
        tickets[..at].has(other) and was is some(asked) and schedule.is_quick(asked.question.topic)
      @questions.open.get(other) == if is_answered { none } else { was }
    }

    invariant every other in tickets[..at] {
      if @questions.open.has(other) { started.any(job => job.id() == :question(other)) }
    }

    invariant if @has_only_own_outcomes {
      answers_rightly(old @questions, @questions, @files) and every job in started {
        job is :answer(other, asked, used)
          and identical(used, analyzed)
          and (old @questions.open).get(other)?.question == asked
      }
    }

    question = @questions.open[ticket].question
    if schedule.is_quick(question.topic) {
      @questions.settle(ticket, jobs.verdict_on(question, analyzed.value))
    } else {
      started.push(:answer(ticket, question, analyzed))
    }
  }

  @handed_out = proof_only(@handed_out + started)
  started
}

// The jobs that have begun, and whose outcomes still matter.
pub fn Session.wanted_jobs(self) -> List<JobId> {
  // No job that's still needed is canceled.
  claim if @progress is :started { result.has(:analysis(@files.revision)) }
  claim every lane: Lane {
    every ticket in @schedule.running_in(lane) {
      if @questions.open.has(ticket) { result.has(:question(ticket)) }
    }
  }

  if @progress is :started { return [:analysis(@files.revision)] }
  @schedule.running()
    .filter(ticket => @questions.open.has(ticket))
    .map(ticket => JobId.question(ticket))
}

pub fn Session.finish_job(edit self, outcome: Outcome) uses nothing {
  // However a question's job ends, the question gets its reply, which frees its place.
  claim if @phase is not :abandoned
      and outcome is :answered(ticket, _) | :stale(ticket) | :stopped(:question(ticket)) {
    not @questions.open.has(ticket)
  }

  claim if outcome is :stale(_) and (old self).has_sent_its_answers() { @has_sent_its_answers() }

  // However the analysis ends, the session stops waiting for it.
  claim if outcome.job_id() == :analysis(@files.revision) {
    @progress is :done(_) or @phase is :abandoned
  }

  claim @has_only_own_outcomes
    == (old @has_only_own_outcomes and @handed_out.any(job => job.may_end_with(outcome)))

  // An analysis sends each of its notices that the editor doesn't have yet, unless it's stale.
  claim if outcome is :analyzed(analyzed, notices) {
    if analyzed.revision == @files.revision and @phase is not :abandoned {
      (old @display).sends_changes(old @outbox, @outbox, analyzed.value, notices)
    } else {
      @outbox == old @outbox
    }
  }

  @has_only_own_outcomes =
    proof_only(@has_only_own_outcomes and @handed_out.any(job => job.may_end_with(outcome)))
  if @phase is :abandoned { return }
  match outcome {
    :analyzed(analyzed, notices) => if analyzed.revision == @files.revision {
      @display.publish(edit @outbox, analyzed.value, notices)
      @progress = :done(analyzed)
    }
    :answered(ticket, verdict) => @questions.settle(ticket, verdict)

    // The folder is read again, since the job's reading may be older than one that's been taken in.
    :stale(ticket) => if @questions.open.has(ticket) {
      @questions.settle(ticket, :out_of_date)
      @awaited = :refresh(@files.folder else return)
    }
    :stopped(:question(ticket)) => @questions.settle(ticket, :failed)
    :stopped(:analysis(revision)) => if revision == @files.revision {
      @abandon("The settings server couldn't analyze these files.")
    }
  }
}

// A message is covered if the whole folder has been read since it arrived, which inbox.stet tracks.
pub fn Session.receive(edit self, body: [u8], is_covered: Bool = false) uses nothing {
  require not @is_reading()

  message = json.parse(body) catch e {
    return @reject(Refusal { code: :parse_error, message: "A message isn't JSON: {e}" })
  }

  if @watching is :asked and rpc.is_response_to(message.root(), lsp.watch_id) { return }
  envelope = rpc.read_envelope(message.root()) else return @reject(Refusal {
    code: :invalid_request,
    message: "A message isn't JSON-RPC 2.0.",
  })

  params = message.at("params")
  if envelope.id is some(id) {
    @handle_request(id, envelope.method, params)
  } else if envelope.method == "exit" {
    @phase = :exited
  } else if @phase is :running {
    @handle_notification(envelope.method, params, is_covered)
  }
}

// Ends the session, and tells the editor's user why.
pub fn Session.abandon(edit self, reason: Str) {
  @questions.overtake(@files.revision)
  @outbox.push(rpc.show_error(reason))
  @phase = :abandoned
}

// A message that can't be read may have been an edit, so no later answer could be trusted.
fn Session.reject(edit self, refusal: Refusal) {
  @outbox.push(rpc.error_response(rpc.no_id, refusal))
  @abandon(refusal.message)
}

fn Session.handle_request(edit self, id: Id, method: Str, params: json.Node) {
  proved require not @is_reading()

  // A request gets one reply at once, or becomes an open question, or waits for the disk, and only
  // one of those.
  claim if @questions.open.get(old @questions.next_ticket) is some(asked) {
    asked.id == id and @outbox == old @outbox and @awaited == old @awaited
  } else if @awaited != old @awaited {
    @awaited is some(:initialize(waiting, _))
      and waiting == id
      and @outbox == old @outbox
      and identical(@questions, old @questions)
  } else {
    @outbox.size == old @outbox.size + 1 and identical(@questions, old @questions)
  }

  {
    match (@phase, method) {
      (:starting, "initialize") => @initialize(id, params)
      (:starting, _) => fail Refusal { code: :not_initialized, message: "Send initialize first." }
      (:running, "initialize") => {
        fail Refusal { code: :invalid_request, message: "The session is already initialized." }
      }
      (:running, "shutdown") => {
        @phase = :shut_down
        @outbox.push(rpc.response(id, "null"))
      }
      (:running, _) => @ask(id, method, params)
      (:shut_down | :exited | :abandoned, _) => {
        fail Refusal { code: :invalid_request, message: "The session has been shut down." }
      }
    }
  } catch refusal {
    @outbox.push(rpc.error_response(id, refusal))
  }
}

fn Session.initialize(edit self, id: Id, params: json.Node) {
  @takes_versions = lsp.takes_versions(params)
  @watching = if lsp.can_watch(params) { :offered } else { :unable }
  if not @can_read { return @start(id) }
  root_uri = params.at("rootUri").opt_text() catch _ { fail bad_root }
  within = Folder.of(root_uri else return @start(id)) else fail bad_root
  @awaited = :initialize(id, within)
}

fn Session.start(edit self, id: Id) {
  @phase = :running
  @outbox.push(rpc.response(id, lsp.initialize_result))
}

fn Session.ask(edit self, id: Id, method: Str, params: json.Node) {
  found = lsp.read_question(method, params, @takes_versions) catch e {
    fail Refusal { code: :invalid_params, message: "{e}" }
  }

  question = found else fail Refusal { code: :method_not_found, message: "There's no such method." }
  ticket = @questions.ask(id, question)
    else fail Refusal { code: :request_failed, message: "Too many questions are waiting." }

  @schedule.add(question.topic, ticket)
}

fn Session.handle_notification(edit self, method: Str, params: json.Node, is_covered: Bool) {
  match method {
    "$/cancelRequest" => @questions.cancel(rpc.read_id(params.at("id")) else return)
    "initialized" => if @watching is :offered and @files.folder is not none {
      @watching = :asked
      @outbox.push(lsp.watch_request())
    }
    "workspace/didChangeWatchedFiles" => if not is_covered {
      @awaited = :refresh(@files.folder else return)
    }
    else => {
      next = lsp.read_edit(method, params) catch e { return @abandon("An edit is malformed: {e}") }
      @apply_or_await_disk(next else return)
    }
  }
}
