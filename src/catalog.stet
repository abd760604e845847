// The music lists as they stood at one revision.
import server/store
import ./music { MusicList }
import ./uploads { Upload }

// `uploads` has every version of every list, by program and revision.
pub data Catalog { uploads: read store.Table<(Text, Int), Upload<MusicList>>, revision: Int }

// What `list` has to find.
pub spec fn Catalog.listed(self, program: Str) -> Frozen<MusicList>? {
  opaque

  @look_back(program, @revision)
}

pub spec fn Catalog.look_back(self, program: Str, revision: Int) -> Frozen<MusicList>? {
  decreases revision

  if not 0 < revision <= Int.max_value() { return none }
  @uploads.row((program, revision))?.content else @look_back(program, revision - 1)
}

// The program's latest upload, with the revision that it was given.
pub fn Catalog.upload(self, program: Str) -> (Int, Upload<MusicList>)? {
  claim if result is some((given, upload)) {
    0 < given <= @revision and @uploads.row((program, given)) == upload
  }

  claim every later: Int {
    if (result?.0 else 0) < later <= @revision { @uploads.row((program, later)) is none }
  }

  versions = @uploads.all().under(program).after((program, 0)).through((program, @revision))
  ((_, given), upload) = try versions.reversed().limit(1).to_list().first()
  (given, upload)
}

pub fn Catalog.list(self, program: Str) -> Frozen<MusicList>? {
  claim result == @listed(program)

  found = @upload(program)
  proof @looks_past_gaps(program, found?.0 else 0, @revision)
  (try found).1.content
}

proof fn Catalog.looks_past_gaps(self, program: Str, given: Int, revision: Int) {
  require 0 <= given <= max(revision, 0), revision <= Int.max_value()
  require every later: Int {
    if given < later <= revision { @uploads.row((program, later)) is none }
  }

  claim @look_back(program, revision) == @look_back(program, given)

  if given < revision { @looks_past_gaps(program, given, revision - 1) }
}

// Later uploads make no difference to a catalog.
pub proof fn Catalog.has_same_lists(self, other: Catalog, revision: Int) {
  require every key: (Text, Int) {
    key.1 > revision or @uploads.row(key) == other.uploads.row(key)
  }

  claim every program: Text {
    @look_back(program, revision) == other.look_back(program, revision)
  }

  if revision > 0 { @has_same_lists(other, revision - 1) }
}
