// The music lists as they stood at one revision.
import server/store
import ./histories { History, last_row, same_past, Version }
import ./music { MusicList }
import ./uploads { Upload }

// `uploads` has every version of every list, by program and revision.
pub data Catalog { uploads: read store.Table<(Text, Int), Upload<MusicList>>, revision: Int }

data ListHistory { uploads: read store.Table<(Text, Int), Upload<MusicList>>, program: Str }

ListHistory is History {
  Content = MusicList

  spec fn row(self, revision: Int) -> Upload<MusicList>? {
    if not 0 < revision <= Int.max_value() { return none }
    @uploads.row((@program, revision))
  }

  fn latest(self, revision: Int) -> Version<MusicList>? {
    versions = @uploads.all().under(@program)
    ((_, given), upload) = try last_row(versions, (@program, 0), (@program, revision))
    Version { revision: given, upload }
  }
}

fn Catalog.history(self, program: Str) -> ListHistory { ListHistory { uploads: @uploads, program } }

pub fn Catalog.version(self, program: Str) -> Version<MusicList>? {
  claim @history(program).is_latest(result, @revision)

  @history(program).latest(@revision)
}

// What `list` has to find.
pub spec fn Catalog.listed(self, program: Str) -> Frozen<MusicList>? {
  opaque

  @history(program).look_back(@revision)
}

pub fn Catalog.list(self, program: Str) -> Frozen<MusicList>? {
  claim result == @listed(program)

  @history(program).content_at(@revision)
}

// Later uploads make no difference to a catalog.
pub proof fn Catalog.has_same_lists(self, other: Catalog) {
  require @revision == other.revision
  require every key: (Text, Int) {
    key.1 > @revision or @uploads.row(key) == other.uploads.row(key)
  }

  claim every program: Text { @listed(program) == other.listed(program) } by {
    // The program's two histories have the same rows up to this revision.
    same_past(@history(program), other.history(program), @revision)
  }
}
