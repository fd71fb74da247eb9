// What an editor can ask, and the answer in the protocol's JSON.
import json { Json }
import ./analysis { Analysis }
import ./document { Position, Range }
import ./lookup
import ./rpc { Refusal }
import ./workspace { Uri }

const max_answer_size = 128 << 20
const range_overhead = 128  // at least the JSON around one item of an answer

pub type Topic = definition | uses(with_definitions: Bool)

pub data Question { uri: Uri, position: Position, topic: Topic }

pub type Answer = result(json: Text) | refused(Refusal)

data Location is Json { uri: Str, range: Range }

pub fn Question.answer(self, analysis: Analysis) -> Answer {
  result = @find(analysis) catch Refusal(refusal) { return :refused(refusal) }
  :result(result else "null")
}

fn Question.find(self, analysis: Analysis) -> Text? {
  found = lookup.mention_at(analysis, @uri, @position) catch _ {
    fail Refusal { code: :invalid_params, message: "That file isn't open." }
  }

  mention = try found
  match @topic {
    :definition => json.encode(location(analysis, try lookup.definition(analysis, mention)))
    :uses(with_definitions) => {
      uses = try lookup.uses(analysis, mention, with_definitions)
      check_size(uses.sum(at => location(analysis, at).uri.size + range_overhead))
      json.encode(uses.map(at => location(analysis, at)))
    }
  }
}

fn location(analysis: Analysis, mention: Size) -> Location {
  site = analysis.sites[mention]
  Location { uri: analysis.files[site.file].uri, range: site.range() }
}

// A long URI that's repeated for each use could make an answer far larger than the files.
fn check_size(size: Int) {
  if size > max_answer_size {
    fail Refusal { code: :request_failed, message: "The answer is too large to send." }
  }
}
