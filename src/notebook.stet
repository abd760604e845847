// Where the plays that were heard are noted: one by one, or just as each piece's total.
import json { Json }
import ./calendar { Instant }
import ./music { Piece }
import ./names { ProgramId }
import ./tally { Unit, Usage }

// One playing of a piece, however often it was interrupted. `cued_at` is where its cue begins,
// even if the station joined later than that.
pub data Play { cued_at: Instant, program: ProgramId, piece: Frozen<Piece>, seconds: Int }
pub Play is Json

pub spec fn Play.amount(self, piece: Frozen<Piece>, unit: Unit) -> Int {
  if @piece != piece { 0 } else if unit is :plays { 1 } else { @seconds }
}

pub trait Notebook: Owned + Copy {
  spec amount(self, piece: Frozen<Piece>, unit: Unit) -> Int

  blank() -> Self
    claim every piece: Frozen<Piece>, unit: Unit { result.amount(piece, unit) == 0 }

  note(edit self, take play: Play)
    claim every piece: Frozen<Piece>, unit: Unit {
      @amount(piece, unit) == (old self).amount(piece, unit) + play.amount(piece, unit)
    }
}

pub data Playlist { plays: List<Play> }

pub Playlist is Notebook {
  spec fn amount(self, piece: Frozen<Piece>, unit: Unit) -> Int {
    @plays.sum(play => play.amount(piece, unit))
  }

  fn blank() -> Playlist { Playlist { plays: [] } }
  fn note(edit self, take play: Play) { @plays.push(play) }
}

// Unlike a playlist, it doesn't grow when a piece is played again.
pub data Totals { pieces: Map<Frozen<Piece>, Usage> }

pub Totals is Notebook {
  spec fn amount(self, piece: Frozen<Piece>, unit: Unit) -> Int {
    usage = @pieces.get(piece) else return 0
    if unit is :plays { usage.plays } else { usage.seconds }
  }

  fn blank() -> Totals { Totals { pieces: Map() } }

  fn note(edit self, take play: Play) {
    edit usage = @pieces.get_or_insert(play.piece, Usage {})
    usage.plays += 1
    usage.seconds += play.seconds
  }
}
