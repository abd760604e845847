// What can be missing or wrong in a music list, and the flag that says so.
import json { Json }
import ./division { are_good_shares, divide }
import ./expansion { Sound, Stretch }
import ./music { Label, Piece }
import ./names { ProgramId }
import ./placeholders { is_placeholder, names_nobody }

pub type Problem = no_composer | no_composer_name | no_composer_society | bad_shares | no_music_list
pub Problem is Json

// `program` is the one whose list needs correcting.
pub data Flag { problem: Problem, program: ProgramId, piece: Frozen<Piece>? }
pub Flag is Json

// It has a composer, and each of its composers has a name and a society.
pub spec fn has_full_details(piece: Piece) -> Bool {
  piece.composers.size > 0
    and every composer in piece.composers { is_given(composer.name) and is_given(composer.society) }
}

pub spec fn is_given(detail: Label?) -> Bool {
  detail is some(text) and not names_nobody(text.chars.remaining())
}

pub fn problem_of(piece: Piece) -> Problem? {
  claim (result is none) == (has_full_details(piece) and are_good_shares(piece.composers))
  claim (result is some(:bad_shares))
    == (has_full_details(piece) and not are_good_shares(piece.composers))
  claim (result is some(:no_composer)) == piece.composers.is_empty()
  claim (result is some(:no_composer_name))
    == any composer in piece.composers { not is_given(composer.name) }
  claim result is not some(:no_music_list)

  if piece.composers.is_empty() { return :no_composer }
  if piece.composers.any(composer => is_missing(composer.name)) { return :no_composer_name }
  if piece.composers.any(composer => is_missing(composer.society)) { return :no_composer_society }
  if divide(piece.composers) is none { return :bad_shares }
  none
}

fn is_missing(detail: Label?) -> Bool { is_placeholder(detail else return true) }

pub spec fn needs_flag(sound: Sound) -> Bool {
  opaque

  match sound {
    :music(piece) => not has_full_details(piece) or not are_good_shares(piece.composers)
    :unlisted(_) => true
  }
}

pub spec fn Flag.is_about(self, sound: Sound) -> Bool {
  match sound {
    :music(piece) => @piece == piece
    :unlisted(program) => @problem is :no_music_list and @program == program
  }
}

pub fn flag_for(stretch: Stretch) -> Flag? {
  claim (result is not none) == needs_flag(stretch.sound)
  claim if result is some(flag) { flag.is_about(stretch.sound) }

  match stretch.sound {
    :music(piece) => Flag { problem: try problem_of(piece), program: stretch.source, piece }
    :unlisted(program) => Flag { problem: :no_music_list, program, piece: none }
  }
}
