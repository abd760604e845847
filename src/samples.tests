// Data that several modules' tests share.
import server/store
import ./music { MusicList }
import ./uploads { Upload }

// An upload by nobody, at the start of 1970.
pub fn upload_of<T: Owned>(take content: T) -> Upload<T> {
  Upload { content: Frozen.of(content), by: "", at: Moment.epoch() }
}

// Uploads these as the lists of p/0, p/1 and so on, at revision 1.
pub fn numbered(lists: [MusicList]) -> store.Table<(Text, Int), Upload<MusicList>> {
  var uploads = store.Table<(Text, Int), Upload<MusicList>>()
  for number, list in lists { uploads.insert(("p/{number}", 1), upload_of(list)) }

  uploads
}
