// Data that several modules' tests share.
import ./music { MusicList }
import ./state { State, Upload }

// The lists are those of p/0, p/1 and so on.
pub fn numbered(lists: [MusicList]) -> State {
  var state = State { revision: 1 }
  for number, list in lists {
    upload = Upload { content: Frozen.of(list), by: "", at: Moment.epoch() }
    state.lists.insert(("p/{number}", 1), upload)
  }

  state
}
