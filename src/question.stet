// What an editor can ask, and the answer in the protocol's JSON.
part question_rules

import json { Json }
import ./analysis { Analysis }
import ./blockers
import ./document { Position, Range }
import ./edits { FileEdits }
import ./lookup
import ./rename
import ./resolve
import ./rpc { Refusal }
import ./workspace { Uri, max_uri_size }

const max_answer_size = 128 << 20
const range_overhead = 128  // at least the JSON around one item of an answer

pub type NewName = Text where it.size <= 1024

// Only some editors take edits that say which version of each file they're for.
pub type Topic =
  | definition
  | uses(with_definitions: Bool)
  | rename_range
  | rename(new_name: NewName, with_versions: Bool)

pub data Question { uri: Uri, position: Position, topic: Topic }

pub type Answer = result(json: Text) | refused(Refusal)

data Location is Json { uri: Str, range: Range }

pub fn Question.answer(self, analysis: Analysis) -> Answer {
  claim @is_answered_by(result, analysis)

  result = @find(analysis) catch Refusal(refusal) { return :refused(refusal) }
  :result(result else "null")
}

fn Question.find(self, analysis: Analysis) -> Text? {
  claim if fails { @may_be_refused(analysis) }
  claim if succeeds {
    if result is some(text) { @is_found(text, analysis) } else { @has_no_result(analysis) }
  }

  found = lookup.mention_at(analysis, @uri, @position) catch _ {
    fail Refusal { code: :invalid_params, message: "That file isn't open." }
  }

  mention = found else {
    if @topic is :rename(_, _) { fail refusal_for(:refers_to_nothing, analysis) }
    return none
  }

  tell(@topic, analysis, mention)
}

fn tell(topic: Topic, analysis: Analysis, mention: Size) -> Text? {
  claim if fails { topic is :uses(_) | :rename(_, _) }
  claim if succeeds {
    if result is some(text) {
      tells(text, topic, analysis, mention)
    } else {
      topic is not :rename(_, _) and resolve.is_missing(analysis.outline.mentions, mention)
    }
  }

  match topic {
    :definition => json.encode(location(analysis, try lookup.definition(analysis, mention)))
    :uses(with_definitions) => {
      uses = try lookup.uses(analysis, mention, with_definitions)
      uri_sizes = analysis.files.map(file => json.encode(file.uri).size)
      check_size(uses.sum(at => uri_sizes[analysis.sites[at].file] + range_overhead))
      json.encode(uses.map(at => location(analysis, at)))
    }
    :rename_range => {
      if lookup.definition(analysis, mention) is none { return none }
      json.encode(analysis.sites[mention].range())
    }
    :rename(new_name, with_versions) => {
      mentions = rename.plan(analysis, mention, new_name) catch e { fail refusal_for(e, analysis) }
      edits.encode(edits.group(analysis, mentions, new_name), with_versions)
    }
  }
}

fn location(analysis: Analysis, mention: Size) -> Location {
  site = analysis.sites[mention]
  Location { uri: analysis.files[site.file].uri, range: site.range() }
}

fn refusal_for(obstacle: rename.Obstacle, analysis: Analysis) -> Refusal {
  message = match obstacle {
    :not_a_name => "A name can only have ASCII letters, digits, '_' and '-'."
    :refers_to_nothing => "There's no setting or section here to rename."
    :blocked(at) =>
      "Fix the mistake at {analysis.files[at.file].uri}:{at.line + 1} before renaming."
    :changes_meaning => "That name is already in use here, so the files would mean something else."
    :over_quota => "The files would be too large."
    :too_many_on_a_line =>
      "The rename would make over {rename.max_edits_per_line} edits on one line."
    :too_many_in_a_file =>
      "The rename would make over {rename.max_edits_per_file} edits in one file."
    :long_uri => "The rename would edit a file whose URI is over {max_uri_size} bytes."
    :behind_byte_order_mark(file) => "Open {analysis.files[file].uri} before renaming."
  }

  Refusal { code: if obstacle is :not_a_name { :invalid_params } else { :request_failed }, message }
}

// A long URI that's repeated for each use could make an answer far larger than the files.
fn check_size(size: Int) {
  if size > max_answer_size {
    fail Refusal { code: :request_failed, message: "The answer is too large to send." }
  }
}
