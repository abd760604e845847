// Lists and logs as they're sent. They differ from the stored ones only in that an optional text
// may be blank, which is how a spreadsheet exports an empty cell. That's taken as left out.
import json { Json }
import ./airtime { Airings, DayLog, Interruption }
import ./calendar { Instant }
import ./music { Composer, Cue, Label, Length, MusicList, Piece, Position, Segments }
import ./shares { Share }

type Cell = Text where it.size <= 300, "must be at most 300 bytes"

type ShareCell = Cell
  where it.is_blank() or Share.read(it) is not none, "must be 0 to 100, with up to two decimals"

data SentComposer { name: Cell? = none, society: Cell? = none, share: ShareCell? = none }
type SentComposers = List<SentComposer> where it.size <= 50
data SentPiece { title: Label, performer: Cell? = none, composers: SentComposers = [] }
data SentCue { at: Position, seconds: Length, piece: SentPiece }
type SentCues = List<SentCue> where it.size <= 1_000

pub type SentList { seconds: Length, music: SentCues, segments: Segments = [] }
pub SentList is Json

data SentInterruption { starts_at: Instant, seconds: Length, reason: Cell? = none }
type SentInterruptions = List<SentInterruption> where it.size <= 1_000

// An upload replaces the day's log, so neither list has a default: leaving one out by mistake would
// erase it.
pub type SentLog { airings: Airings, interruptions: SentInterruptions }
pub SentLog is Json

pub fn SentList.without_blanks(self) -> MusicList {
  cues = @music.map(cue => Cue {
    at: cue.at,
    seconds: cue.seconds,
    piece: Frozen.of(cue.piece.without_blanks()),
  })

  MusicList { seconds: @seconds, music: cues, segments: @segments }
}

fn SentPiece.without_blanks(self) -> Piece {
  composers = @composers.map(composer => Composer {
    name: label_in(composer.name),
    society: label_in(composer.society),
    share: share_in(composer.share),
  })

  Piece { title: @title, performer: label_in(@performer), composers }
}

pub fn SentLog.without_blanks(self) -> DayLog {
  interruptions = @interruptions.map(cut => Interruption {
    starts_at: cut.starts_at,
    seconds: cut.seconds,
    reason: label_in(cut.reason),
  })

  DayLog { airings: @airings, interruptions }
}

fn label_in(cell: Cell?) -> Label? {
  claim if cell is some(text) and not text.is_blank() { result == text } else { result is none }

  Label.of(try cell)
}

// The only cell that isn't a share is a blank one.
fn share_in(cell: ShareCell?) -> Share? { Share.read(try cell) }
