// A program as it's heard: where each piece plays, and where something is missing from the lists.
import json { Json }
import ./expansion { Stretch }
import ./music { Piece }
import ./names { ProgramId }
import ./timeline { Span, Timeline }

pub type Problem = no_composer | no_composer_name | no_composer_society | no_music_list
pub Problem is Json

// `program` is the one whose list needs correcting.
pub data Flag { problem: Problem, program: ProgramId, piece: Frozen<Piece>? }
pub Flag is Json

pub data Timed<T> { span: Span, what: T }

// Both lists are in order of time.
pub data Rundown { pieces: List<Timed<Frozen<Piece>>>, flags: List<Timed<Flag>> }

pub fn Rundown.of(stretches: [Stretch]) -> Rundown {
  var pieces = Map<Frozen<Piece>, List<Span>>(), flags = Map<Flag, List<Span>>()
  for stretch in stretches {
    if stretch.sound is :music(piece) { pieces.get_or_insert(piece, []).push(stretch.span) }
    if flag_for(stretch) is some(flag) { flags.get_or_insert(flag, []).push(stretch.span) }
  }

  Rundown { pieces: joined(pieces), flags: joined(flags) }
}

// A piece can be listed twice for the same seconds, as by its producer and in a borrowed segment.
// It's still heard only once.
fn joined<T: Key + Copy + Owned>(groups: Map<T, List<Span>>) -> List<Timed<T>> {
  var items = List<Timed<T>>()
  for what, spans in groups {
    for span in Timeline.of(spans).spans { items.push(Timed { span, what }) }
  }

  items.sort_by(item => item.span.start)
  items
}

fn flag_for(stretch: Stretch) -> Flag? {
  program = stretch.source
  match stretch.sound {
    :music(piece) => Flag { problem: try missing_detail(piece), program, piece }
    :unlisted(_) => Flag { problem: :no_music_list, program, piece: none }
  }
}

pub fn missing_detail(piece: Piece) -> Problem? {
  claim (result is none)
    == (piece.composers.size > 0 and every composer in piece.composers {
      composer.name is not none and composer.society is not none
    })

  if piece.composers.is_empty() { return :no_composer }
  if piece.composers.any(composer => composer.name is none) { return :no_composer_name }
  if piece.composers.any(composer => composer.society is none) { return :no_composer_society }
  none
}
