// Every name in one revision of the files, where it is and what it refers to. An analysis never
// changes, and each answer is worked out from just one.
import ./document { Line }
import ./index { Index, Site }
import ./resolve { Outline, Resolution }
import ./workspace { File, Workspace }

pub type Analysis {
  pub readonly revision: Int,
  pub readonly files: List<Frozen<File>>,  // in order of their URIs
  pub readonly top_sections: List<Size>,   // for each file, the section above its first header
  pub readonly names: Map<Text, Size>,     // each name's number, which is also its position here
  pub readonly sites: List<Site>,          // for each mention
  pub readonly outline: Outline,
  pub readonly resolution: Resolution,
}
  claim workspace.are_in_order(@files)

  // The mentions are just the names that are written in the files.
  claim index.lists(index.written_in(lines_of(@files)), @names, @sites, @outline.mentions)
  claim @outline.name_count == @names.size and @top_sections.size == @files.size
  claim every file, top in @top_sections { top == index.sections_in(lines_of(@files)[..file]) }

  // Each refers to what the language's rules say.
  claim resolve.is_resolution_of(@resolution, @outline)

pub spec fn lines_of(files: [Frozen<File>]) -> [[Frozen<Line>]] {
  files.map(file => file.document.lines[..])
}

pub fn Analysis.of(open: Workspace) -> Analysis {
  claim result.revision == open.revision and result.files == open.sorted_files()

  files = open.sorted_files()
  Index { top_sections, names, sites, outline } =
    Index.of(files.map(file => file.document.lines[..]))
  resolution = resolve.resolve(outline)
  Analysis { revision: open.revision, files, top_sections, names, sites, outline, resolution }
}

pub fn Analysis.name_of(self, mention: Size) -> Str {
  @names.key_at(@outline.mentions[mention].name)
}

// Whether a header or a key has the same name as an earlier one that it can't be told apart from.
pub fn Analysis.is_duplicate(self, mention: Size) -> Bool {
  @outline.mentions[mention].role is :section | :key
    and @resolution.bindings[mention]?.definition != mention
}
