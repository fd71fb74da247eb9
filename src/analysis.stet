// Every name in one revision of the files, where it is and what it refers to. An analysis never
// changes, and each answer is worked out from just one.
import ./document { Line }
import ./index { Index, Site }
import ./resolve { Mention, Outline, Resolution }
import ./syntax
import ./workspace { File, Workspace }

pub type Analysis {
  pub readonly revision: Int,
  pub readonly source: Workspace,
  pub readonly files: List<Frozen<File>>,  // in order of their keys
  pub readonly top_sections: List<Size>,   // for each file, the section above its first header
  pub readonly names: Map<Text, Size>,     // each name's number, which is also its position here
  pub readonly sites: List<Site>,          // for each mention
  pub readonly outline: Outline,
  pub readonly resolution: Resolution,
}
  claim workspace.are_in_order(@files)

  // The mentions are just the names that are written in the files.
  claim index.lists(index.written_in(lines_of(@files)), @names, @sites, @outline.mentions)
  claim @outline.name_count == @names.size and @top_sections.size == @files.size
  claim every file, top in @top_sections { top == index.sections_in(lines_of(@files)[..file]) }

  // A mention's site covers just its name, in the text of its line, and no two overlap.
  claim every site in @sites {
    site.file < @files.size and site.columns.start < site.columns.end
  }
  claim every j in 0..@sites.size {
    every i in 0..j { @sites[i].is_before(@sites[j]) }
  }
  claim every at, site in @sites { is_name_at(@files, site, @names, @outline.mentions.get(at)) }

  // Each refers to what the language's rules say.
  claim resolve.is_resolution_of(@resolution, @outline)

pub spec fn lines_of(files: [Frozen<File>]) -> [[Frozen<Line>]] {
  files.map(file => file.document.lines.items())
}

spec fn is_name_at(
  files: [Frozen<File>],
  site: Site,
  names: Map<Text, Size>,
  mention: Mention?,
) -> Bool {
  opaque

  line = files.get(site.file)?.document.lines.items().get(site.line) else return false
  any name in line.statement.names {
    name.columns == site.columns
      and names.get(name.text) == mention?.name
      and syntax.is_at_columns(name, utf16_of_utf8(syntax.content(line.text)))
  }
}

// Whether it was made from just these files.
pub spec fn Analysis.is_of(self, source: Workspace) -> Bool {
  @revision == source.revision and identical(@source, source) and source.has_just(@files)
}

pub fn Analysis.of(source: Workspace) -> Analysis {
  claim result.is_of(source)
  claim result.files == source.sorted_files()

  files = source.sorted_files()
  lines = files.map(file => file.document.lines.list())
  Index { top_sections, names, sites, outline } = Index.of(lines.map(each => each[..]))
  proof index.names_are_placed(lines_of(files))
  resolution = resolve.resolve(outline)
  Analysis {
    revision: source.revision,
    source,
    files,
    top_sections,
    names,
    sites,
    outline,
    resolution,
  }
}

pub fn Analysis.name_of(self, mention: Size) -> Str {
  @names.key_at(@outline.mentions[mention].name)
}

// Whether a header or a key has the same name as an earlier one that it can't be told apart from.
pub fn Analysis.is_duplicate(self, mention: Size) -> Bool {
  spec mentions = @outline.mentions
  spec each = mentions[mention]
  claim result == match each.role {
    :section => resolve.first_header(mentions, each.name) != mention
    :key => resolve.first_key(mentions, each.section, each.name) != mention
    :parent | :reference | :qualifier | :member | :variable => false
  }

  // A header or a key always has a binding.
  proof if mentions.get(mention)?.role is some(:section | :key) {
    resolve.sees_itself(mentions, mention)
  }

  proof if @resolution.bindings.get(mention) is some(some(binding)) {
    resolve.own_key_is_nearest(mentions, mention, binding.definition)
  }

  @outline.mentions[mention].role is :section | :key
    and @resolution.bindings[mention]?.definition != mention
}
