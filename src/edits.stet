// Turns the mentions that a rename has to rewrite into the protocol's edits.
import json { Json }
import ./analysis { Analysis }
import ./document { Range }

pub data TextEdit { range: Range, new_text: Str }
pub data FileEdits { text_document: FileVersion, edits: List<TextEdit> }
pub data FileVersion { uri: Str, version: Int? }  // An unopened file has no version.

data VersionedEdit { document_changes: List<FileEdits> }
data PlainEdit is Json { changes: Map<Text, List<TextEdit>> }

TextEdit is Json { casing = :camel }
FileEdits is Json { casing = :camel }
FileVersion is Json { writes_null = true }
VersionedEdit is Json { casing = :camel }

// Whether an edit puts the new name in place of a mention, in the version that was analyzed.
spec fn rewrites(
  file: FileVersion,
  change: TextEdit,
  analysis: Analysis,
  mention: Int,
  new_name: Str,
) -> Bool {
  analysis.sites.get(mention) is some(site)
    and file.uri == analysis.files[site.file].uri
    and file.version == analysis.files[site.file].version()
    and change.range == site.range()
    and change.new_text == new_name
}

spec fn flatten(files: [FileEdits]) -> [(FileVersion, TextEdit)] {
  files.flat_map(file => file.edits.map(change => (file.text_document, change)))
}

// Whether there's one edit for each of these mentions, and no other.
pub spec fn are_for(
  files: [FileEdits],
  analysis: Analysis,
  mentions: [Size],
  new_name: Str,
) -> Bool {
  flatten(files).size == mentions.size and every i, each in flatten(files) {
    rewrites(each.0, each.1, analysis, mentions[i], new_name)
  }
}

spec fn lists_each_once(files: [FileEdits]) -> Bool {
  every j in 0..files.size {
    every i in 0..j { files[i].text_document.uri != files[j].text_document.uri }
  }
}

pub fn group(analysis: Analysis, mentions: [Size], new_name: Str) -> List<FileEdits> {
  proved require every i in 1..mentions.size { mentions[i - 1] < mentions[i] }
  claim are_for(result, analysis, mentions, new_name) and lists_each_once(result)

  var files = List<FileEdits>()
  for i, at in mentions {
    invariant are_for(files, analysis, mentions[..i], new_name) and lists_each_once(files)
    invariant if i == 0 {
      files.is_empty()
    } else {
      analysis.sites.get(mentions[i - 1]) is some(last)
        and files.last() is some(current)
        and current.text_document.uri == analysis.files[last.file].uri
        and current.text_document.version == analysis.files[last.file].version()
    }

    invariant every listed in files {
      any earlier in 0..=analysis.sites[mentions[i - 1]].file {
        listed.text_document.uri == analysis.files[earlier].uri
      }
    }

    site = analysis.sites[at]
    spec before = files
    if i == 0 or analysis.sites[mentions[i - 1]].file != site.file {
      file = analysis.files[site.file]
      files.push(FileEdits {
        text_document: FileVersion { uri: file.uri, version: file.version() },
        edits: [],
      })
    }

    prove flatten(files) == flatten(before)
    spec middle = files
    change = TextEdit { range: site.range(), new_text: new_name }
    files[files.size - 1].edits.push(change)
    proof adds_one(middle, files, change)
  }

  files
}

proof fn adds_one(before: [FileEdits], after: [FileEdits], change: TextEdit) {
  spec last = before.size - 1

  require before.size == after.size, last >= 0, before[..last] == after[..last]
  require after[last].text_document == before[last].text_document,
    after[last].edits == before[last].edits + [change]

  claim flatten(after) == flatten(before) + [(after[last].text_document, change)]
}

// Whether a text is the JSON for just these edits.
pub spec fn is_written(text: [u8], files: List<FileEdits>, with_versions: Bool) -> Bool {
  if with_versions {
    return json.spells(text, VersionedEdit { document_changes: files })
  }

  any plain: PlainEdit {
    json.spells(text, plain)
      and plain.changes.size == files.size
      and every file in files { plain.changes.get(file.text_document.uri) == file.edits }
  }
}

pub fn encode(take files: List<FileEdits>, with_versions: Bool) -> Text {
  proved require lists_each_once(files)
  claim is_written(result, old files, with_versions)

  if with_versions {
    return json.encode(VersionedEdit { document_changes: files })
  }

  var changes = Map<Text, List<TextEdit>>()
  for at, file in take files {
    invariant changes.size == at
    invariant every other, each in old files {
      changes.get(each.text_document.uri) == if other < at { each.edits } else { none }
    }

    changes[file.text_document.uri] = file.edits
  }

  json.encode(PlainEdit { changes })
}
