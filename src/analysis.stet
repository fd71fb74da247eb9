// Every name in one revision of the files, where it is and what it refers to. An analysis never
// changes, and each answer is worked out from just one.
import ./document { Position, Range }
import ./resolve { Mention, Outline, Resolution }
import ./syntax { Columns }
import ./workspace { File, Workspace }

// `file` is an index in the analysis's files.
pub data Site { file: Size, line: Size, columns: Columns }

pub fn Site.range(self) -> Range {
  Range {
    start: Position { line: @line, character: @columns.start },
    end: Position { line: @line, character: @columns.end },
  }
}

pub type Analysis {
  pub readonly revision: Int,
  pub readonly files: List<Frozen<File>>,  // in order of their URIs
  pub readonly top_sections: List<Size>,   // for each file, the section above its first header
  pub readonly names: Map<Text, Size>,     // each name's number, which is also its position here
  pub readonly sites: List<Site>,          // for each mention
  pub readonly outline: Outline,
  pub readonly resolution: Resolution,
}

pub fn Analysis.of(workspace: Workspace) -> Analysis {
  claim result.revision == workspace.revision

  files = workspace.sorted_files()
  var names = Map<Text, Size>(), mentions = List<Mention>(), sites = List<Site>()
  var top_sections = List<Size>(), section_count: Size = 0
  for file_index, file in files {
    top_sections.push(section_count)
    section_count += 1
    for line_index, line in file.document.lines {
      for name in line.statement.names {
        if name.role is :section { section_count += 1 }
        if name.text.is_empty() { continue }
        number = names.get_or_insert(name.text, names.size)
        mentions.push(Mention { role: name.role, name: number, section: section_count - 1 })
        sites.push(Site { file: file_index, line: line_index, columns: name.columns })
      }
    }
  }

  outline = Outline { mentions, name_count: names.size, section_count }
  resolution = resolve.resolve(outline)
  Analysis { revision: workspace.revision, files, top_sections, names, sites, outline, resolution }
}

pub fn Analysis.name_of(self, mention: Size) -> Str {
  @names.key_at(@outline.mentions[mention].name)
}

// Whether a header or a key has the same name as an earlier one that it can't be told apart from.
pub fn Analysis.is_duplicate(self, mention: Size) -> Bool {
  @outline.mentions[mention].role is :section | :key
    and @resolution.bindings[mention]?.definition != mention
}
