// What a producer says went into a program. All positions are seconds from the program's start.
import json { Json }
import ./calendar { seconds_per_day }
import ./names { ProgramId }
import ./shares { Share }
import ./timeline { Span }

pub type Position = Int where 0 <= it < seconds_per_day
pub type Length = Int where 1 <= it <= seconds_per_day

pub type Label = Text
  where not it.is_blank() and it.size <= 300, "must be 1 to 300 bytes, and not blank"

// `society` is the rights society that collects for them, and `share` is only what was sent.
pub data Composer { name: Label? = none, society: Label? = none, share: Share? = none }
pub type Composers = List<Composer> where it.size <= 50

// Two cues are of the same piece if all of these are equal.
pub data Piece { title: Label, performer: Label? = none, composers: Composers = [] }
pub Piece is Json

pub data Cue { at: Position, seconds: Length, piece: Frozen<Piece> }

// A stretch that's borrowed from another program, beginning at that program's position `from`.
pub data Segment { at: Position, seconds: Length, program: ProgramId, from: Position = 0 }

pub type Cues = List<Cue> where it.size <= 1_000
pub type Segments = List<Segment> where it.size <= 1_000

// Cues and segments may overlap, as in a crossfade or a bed under a borrowed interview.
pub data MusicList { seconds: Length, music: Cues, segments: Segments = [] }
pub MusicList is Json

pub fn Cue.span(self) -> Span { Span { start: @at, end: @at + @seconds } }
pub fn Segment.span(self) -> Span { Span { start: @at, end: @at + @seconds } }
