// Data that several modules' tests share.
import server/store
import ./music { MusicList }
import ./state { Upload }

// Uploads these as the lists of p/0, p/1 and so on, at revision 1.
pub fn numbered(lists: [MusicList]) -> store.Table<(Text, Int), Upload<MusicList>> {
  var uploads = store.Table<(Text, Int), Upload<MusicList>>()
  for number, list in lists {
    uploads.insert(("p/{number}", 1), Upload {
      content: Frozen.of(list),
      by: "",
      at: Moment.epoch(),
    })
  }

  uploads
}
