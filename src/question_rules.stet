// What the right answer to each question is, down to its JSON.
part of question

// This lets any rename or search be refused. That those are refused only with cause is just tested.
pub spec fn Question.is_answered_by(self, answer: Answer, analysis: Analysis) -> Bool {
  opaque

  match answer {
    :result(text) => @is_found(text, analysis) or (text == "null" and @has_no_result(analysis))
    :refused(_) => @may_be_refused(analysis)
  }
}

spec fn Question.may_be_refused(self, analysis: Analysis) -> Bool {
  @topic is :uses(_) | :rename(_, _)
    or not analysis.files.any(file => file.key == analysis.source.key_of(@uri))
}

spec fn Question.has_no_result(self, analysis: Analysis) -> Bool {
  mentions = analysis.outline.mentions
  @topic is not :rename(_, _)
    and ((every at in 0..mentions.size { not lookup.is_at(analysis, at, @uri, @position) })
      or any at in 0..mentions.size {
        lookup.is_at(analysis, at, @uri, @position) and resolve.is_missing(mentions, at)
      })
}

spec fn Question.is_found(self, text: [u8], analysis: Analysis) -> Bool {
  any at in 0..analysis.sites.size {
    lookup.is_at(analysis, at, @uri, @position) and tells(text, @topic, analysis, at)
  }
}

spec fn tells(text: [u8], topic: Topic, analysis: Analysis, mention: Int) -> Bool {
  opaque

  mentions = analysis.outline.mentions
  match topic {
    :definition => any at in 0..mentions.size {
      resolve.is_nearest(mentions, mention, at) and any found: Location {
        is_location_of(found, analysis, at) and json.spells(text, found)
      }
    }
    :uses(with_definitions) => any listed: List<Size> {
      lookup.lists_uses(listed, mentions, mention, with_definitions) and any found: List<Location> {
        json.spells(text, found)
          and found.size == listed.size
          and every i, at in listed { is_location_of(found[i], analysis, at) }
      }
    }
    :rename_range => analysis.sites.get(mention) is some(site) and json.spells(text, site.range())
    :rename(new_name, with_versions) => any listed: List<Size> {
      blockers.are_absent(analysis)
        and rename.lists_same_thing(listed, mentions, mention)
        and rename.keeps_meaning(analysis, listed, new_name)
        and (every at in listed { not rename.is_behind_byte_order_mark(analysis, at) })
        and any files: List<FileEdits> {
          edits.are_for(files, analysis, listed, new_name)
            and edits.is_written(text, files, with_versions)
        }
    }
  }
}

spec fn is_location_of(found: Location, analysis: Analysis, mention: Int) -> Bool {
  analysis.sites.get(mention) is some(site)
    and found.uri == analysis.files[site.file].uri
    and found.range == site.range()
}
