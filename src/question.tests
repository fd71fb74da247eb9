import /test/editor
import ./samples

const files: List<Text> = [
  samples.file(`[base]; port = 80; url = :${port}; [prod : base]; port = 443; tag = ${url}`),
  samples.file(`[db]; port = 5432; all = ${port} ${prod.port} ${base.port} ${nope}`),
]

fn ask(uri: Uri, line: Size, character: Size, topic: Topic) -> Text {
  match Question { uri, position: Position { line, character }, topic }.answer(
    samples.analyze(files)
  ) {
    :result(text) => editor.result_summary(json.parse(text).root())
    :refused(refusal) => refusal.message
  }
}

test ask {
  "0", 2, 8, :definition          => "null"
  "0", 2, 9, :definition          => "0 1:0-4"
  "0", 2, 13, :definition         => "0 1:0-4"
  "0", 2, 14, :definition         => "null"
  "0", 5, 8, :definition          => "0 2:0-3"
  "0", 3, 9, :definition          => "0 0:1-5"
  "0", 6, 0, :definition          => "null"
  "1", 2, 8, :definition          => "1 1:0-4"
  "1", 2, 16, :definition         => "0 3:1-5"
  "1", 2, 21, :definition         => "0 4:0-4"
  "1", 2, 42, :definition         => "null"
  "1", 2, 42, :uses(true)         => "null"
  "1", 2, 42, :rename_range       => "null"
  "1", 2, 42, :rename("a", false) => "There's no setting or section here to rename."
  "2", 0, 0, :definition          => "That file isn't open."
  "0", 4, 0, :uses(true)          => "[0 1:0-4, 0 2:9-13, 0 4:0-4, 1 2:21-25, 1 2:34-38]"
  "0", 1, 0, :uses(false)         => "[0 2:9-13, 1 2:21-25, 1 2:34-38]"
  "1", 1, 0, :uses(true)          => "[1 1:0-4, 1 2:8-12]"
  "0", 0, 1, :uses(false)         => "[0 3:8-12, 1 2:29-33]"
  "0", 5, 0, :uses(false)         => "[]"
}

test "an answer that would be too large is refused, whatever its URI takes in JSON" {
  uri = Uri(each("u", "é", `"`, `\`, "\n", "\u{1}").repeat(4096).first_bytes(4096))
  uses = max_answer_size / json.encode(uri).size + 1
  var source = workspace.Workspace()
  source.apply(:open(uri, 1, "[s]\na = " + `${a}`.repeat(uses)))
  question = Question { uri, position: Position { line: 1, character: 0 }, topic: :uses(true) }
  expect question.answer(Analysis.of(source)) is :refused(Refusal { code: :request_failed, .. })
}
