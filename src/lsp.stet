// The Language Server Protocol's messages, as far as this server uses them.
import json { Json }
import ./diagnostics { Diagnostic }
import ./document { Change, Position }
import ./ledger { Reply }
import ./question { NewName, Question, Topic }
import ./rpc { Id, Refusal }
import ./workspace { Edit, Uri }

// A `change` of 2 asks for edits, in place of whole files.
pub const initialize_result = """
  \{"capabilities":\{
    "positionEncoding":"utf-16",
    "textDocumentSync":\{"openClose":true,"change":2},
    "definitionProvider":true,
    "referencesProvider":true,
    "renameProvider":\{"prepareProvider":true}
  },"serverInfo":\{"name":"settings-server"}}
  """

data NamedFile is Json { uri: Uri }
data VersionedFile is Json { uri: Uri, version: Int }
data OpenedFile is Json { uri: Uri, version: Int, text: Text }

data RenameParams { new_name: NewName }

RenameParams is Json { casing = :camel }

// Whether an editor's `initialize` says that it takes edits for a given version of a file.
pub fn takes_versions(params: json.Node) -> Bool {
  params.at("capabilities").at("workspace").at("workspaceEdit").at("documentChanges").as_bool()
    == true
}

// Whether an editor's `initialize` says that it can be asked to watch files.
pub fn can_watch(params: json.Node) -> Bool {
  watching = params.at("capabilities").at("workspace").at("didChangeWatchedFiles")
  watching.at("dynamicRegistration").as_bool() == true
}

pub const watch_id: Id = `"watch"`

pub fn watch_request() -> Text {
  rpc.request(
    watch_id,
    "client/registerCapability",
    `{"registrations":[{"id":"settings-files","method":"workspace/didChangeWatchedFiles",`
      + `"registerOptions":{"watchers":[{"globPattern":"**/*.conf"}]}}]}`,
  )
}

// Returns none if the method isn't an edit.
pub fn read_edit(method: Str, params: json.Node) -> Edit? {
  file = params.at("textDocument")
  match method {
    "textDocument/didOpen" => {
      OpenedFile { uri, version, text } = file.decode<OpenedFile>()
      :open(uri, version, text)
    }
    "textDocument/didChange" => {
      VersionedFile { uri, version } = file.decode<VersionedFile>()
      :change(uri, version, params.at("contentChanges").decode<List<Change>>())
    }
    "textDocument/didClose" => :close(file.decode<NamedFile>().uri)
    else => none
  }
}

// Returns none if the method isn't a question.
pub fn read_question(method: Str, params: json.Node, with_versions: Bool) -> Question? {
  topic: Topic = match method {
    "textDocument/definition" => :definition
    "textDocument/references" => {
      :uses(params.at("context").at("includeDeclaration").opt_bool() else true)
    }
    "textDocument/prepareRename" => :rename_range
    "textDocument/rename" => :rename(params.decode<RenameParams>().new_name, with_versions)
    else => return none
  }

  uri = params.at("textDocument").decode<NamedFile>().uri
  Question { uri, position: params.at("position").decode<Position>(), topic }
}

pub fn response(reply: Reply) -> Text {
  refusal = match reply.verdict {
    :answered(_, :result(result)) => return rpc.response(reply.id, result)
    :answered(_, :refused(reason)) => reason
    :out_of_date => Refusal {
      code: :content_modified,
      message: "Out of date: the files have changed.",
    }
    :canceled => Refusal { code: :request_canceled, message: "The question was canceled." }
    :failed => Refusal {
      code: :internal_error,
      message: "The server couldn't work out the answer.",
    }
  }

  rpc.error_response(reply.id, refusal)
}

data PublishNotification is Json {
  jsonrpc: Str = "2.0",
  method: Str = "textDocument/publishDiagnostics",
  params: Published,
}

// Only an open file has a version. An unopened one has none, and nor has one that's closed or gone.
data Published is Json { uri: Str, version: Int?, diagnostics: List<Diagnostic> }

// Whether a text is the message that gives a file these diagnostics.
pub spec fn is_notice(text: [u8], uri: Str, version: Int?, found: List<Diagnostic>) -> Bool {
  json.spells(text, PublishNotification { params: Published { uri, version, diagnostics: found } })
}

pub fn publish_diagnostics(uri: Str, version: Int?, take found: List<Diagnostic>) -> Text {
  claim is_notice(result, uri, version, old found)

  json.encode(PublishNotification { params: Published { uri, version, diagnostics: found } })
}

expect publish_diagnostics("f", none, [])
  == `{"jsonrpc":"2.0","method":"textDocument/publishDiagnostics","params":{"uri":"f","diagnostics":[]}}`
