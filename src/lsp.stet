// The Language Server Protocol's messages, as far as this server uses them.
import json { Json }
import ./diagnostics { Diagnostic }
import ./document { Change }
import ./rpc
import ./workspace { Edit, Uri }

// A `change` of 2 asks for edits, in place of whole files.
pub const initialize_result = """
  \{"capabilities":\{
    "positionEncoding":"utf-16",
    "textDocumentSync":\{"openClose":true,"change":2}
  },"serverInfo":\{"name":"settings-server"}}
  """

data NamedFile is Json { uri: Uri }
data VersionedFile is Json { uri: Uri, version: Int }
data OpenedFile is Json { uri: Uri, version: Int, text: Text }

// Returns none if the method isn't an edit.
pub fn read_edit(method: Str, params: json.Node) -> Edit? {
  file = params.at("textDocument")
  match method {
    "textDocument/didOpen" => {
      OpenedFile { uri, version, text } = file.decode<OpenedFile>()
      :open(uri, version, text)
    }
    "textDocument/didChange" => {
      VersionedFile { uri, version } = file.decode<VersionedFile>()
      :change(uri, version, params.at("contentChanges").decode<List<Change>>())
    }
    "textDocument/didClose" => :close(file.decode<NamedFile>().uri)
    else => none
  }
}

// A file that has been closed has no version.
pub fn publish_diagnostics(uri: Str, version: Int?, found: List<Diagnostic>) -> Text {
  var params = json.object().text("uri", uri)
  if version is some(number) { params = params.put("version", number) }
  rpc.notification("textDocument/publishDiagnostics", params.put("diagnostics", found))
}
