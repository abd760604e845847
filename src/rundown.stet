// A program as it's heard: where each piece plays, and where something is missing from the lists.
import json { Json }
import ./catalog { Catalog }
import ./division { are_good_shares, divide }
import ./expansion { expand, has_sound, is_in_program, Sound, Stretch }
import ./music { Label, Piece }
import ./names { ProgramId }
import ./placeholders { is_placeholder, names_nobody }
import ./schedule { is_by_start, Schedule, Timed }
import ./timeline { Age, holds, Span, Timeline }

pub type Problem = no_composer | no_composer_name | no_composer_society | bad_shares | no_music_list
pub Problem is Json

// `program` is the one whose list needs correcting.
pub data Flag { problem: Problem, program: ProgramId, piece: Frozen<Piece>? }
pub Flag is Json

pub data Rundown { pieces: Schedule<Frozen<Piece>>, flags: Schedule<Flag> }

pub spec fn has_item<T: Key + Copy + Owned>(
  items: [Timed<T>],
  what: T,
  second: Int,
  age: Age,
) -> Bool {
  any item in items {
    item.what == what and item.span.start + age <= second < item.span.end
  }
}

// No second is in two items for the same thing.
pub spec fn are_apart<T: Key + Copy + Owned>(items: [Timed<T>]) -> Bool {
  every i, first in items {
    every j, other in items {
      i == j
        or first.what != other.what
        or first.span.end <= other.span.start
        or other.span.end <= first.span.start
    }
  }
}

pub spec fn needs_flag(sound: Sound) -> Bool {
  opaque

  match sound {
    :music(piece) => not is_credited(piece) or not are_good_shares(piece.composers)
    :unlisted(_) => true
  }
}

pub spec fn is_credited(piece: Piece) -> Bool {
  piece.composers.size > 0
    and every composer in piece.composers { is_given(composer.name) and is_given(composer.society) }
}

pub spec fn is_given(detail: Label?) -> Bool {
  detail is some(text) and not names_nobody(text.chars.remaining())
}

pub spec fn Flag.is_about(self, sound: Sound) -> Bool {
  match sound {
    :music(piece) => @piece == piece
    :unlisted(program) => @problem is :no_music_list and @program == program
  }
}

pub spec fn Rundown.is_flagged(self, sound: Sound, second: Int) -> Bool {
  any item in @flags.items {
    item.what.is_about(sound) and item.span.start <= second < item.span.end
  }
}

// It has each piece just where the lists do, with one item for each unbroken run of its cues, and
// has every flag that's needed.
pub spec fn Rundown.follows(self, catalog: Catalog, program: Str) -> Bool {
  opaque

  are_apart(@pieces.items)
    and (every piece: Frozen<Piece>, second: Int, age: Age {
      has_item(@pieces.items, piece, second, age)
        == is_in_program(catalog, program, second, age, :music(piece))
    })
    and every sound: Sound, second: Int {
      if needs_flag(sound) and is_in_program(catalog, program, second, 0, sound) {
        @is_flagged(sound, second)
      }
    }
}

pub fn Rundown.of_program(program: ProgramId, catalog: Catalog) -> Rundown {
  claim if succeeds { result.follows(catalog, program) }

  Rundown.of(expand(program, catalog))
}

fn Rundown.of(stretches: [Stretch]) -> Rundown {
  claim are_apart(result.pieces.items)
  claim every piece: Frozen<Piece>, second: Int, age: Age {
    has_item(result.pieces.items, piece, second, age)
      == has_sound(stretches, second, age, :music(piece))
  }

  claim every sound: Sound, second: Int {
    if needs_flag(sound) and has_sound(stretches, second, 0, sound) {
      result.is_flagged(sound, second)
    }
  }

  var pieces = List<Timed<Frozen<Piece>>>(), flags = List<Timed<Flag>>()
  for stretch in stretches {
    span = stretch.span
    if stretch.sound is :music(piece) { pieces.push(Timed { span, what: piece }) }
    if flag_for(stretch) is some(flag) { flags.push(Timed { span, what: flag }) }
  }

  prove every sound: Sound, second: Int {
    if needs_flag(sound) and has_sound(stretches, second, 0, sound) {
      any item in flags {
        item.what.is_about(sound) and has_item(flags, item.what, second, 0)
      }
    }
  }

  Rundown { pieces: Schedule.of(joined(pieces)), flags: Schedule.of(joined(flags)) }
}

// A piece can be listed twice for the same seconds, as by its producer and in a borrowed segment.
// It's still heard only once.
fn joined<T: Key + Copy + Owned>(listed: [Timed<T>]) -> List<Timed<T>> {
  claim are_apart(result), is_by_start(result)
  claim every what: T, second: Int, age: Age {
    has_item(result, what, second, age) == has_item(listed, what, second, age)
  }

  groups = grouped(listed)
  var items = List<Timed<T>>()
  for what, spans in groups {
    invariant are_apart(items), every item in items { not _rest.has(item.what) }
    invariant every other: T, second: Int, age: Age {
      has_item(items, other, second, age)
        == (not _rest.has(other) and has_item(listed, other, second, age))
    }

    add_all(edit items, what, Timeline.of(spans))
  }

  items.sort_by(item => item.span.start)
  items
}

fn grouped<T: Key + Copy + Owned>(items: [Timed<T>]) -> Map<T, List<Span>> {
  claim every what: T, second: Int, age: Age {
    (result.get(what) is some(spans) and holds(spans, second, age))
      == has_item(items, what, second, age)
  }

  var groups = Map<T, List<Span>>()
  for done, item in items {
    invariant every what: T, second: Int, age: Age {
      (groups.get(what) is some(spans) and holds(spans, second, age))
        == has_item(items[..done], what, second, age)
    }

    groups.get_or_insert(item.what, []).push(item.span)
  }

  groups
}

fn add_all<T: Key + Copy + Owned>(edit items: List<Timed<T>>, what: T, timeline: Timeline) {
  proved require are_apart(items), every item in items { item.what != what }
  claim are_apart(items), every item in items { item.what == what or (old items).has(item) }
  claim every other: T, second: Int, age: Age {
    has_item(items, other, second, age)
      == (has_item(old items, other, second, age)
        or (other == what and holds(timeline.spans, second, age)))
  }

  items.append(timeline.spans.map(span => Timed { span, what }))
}

fn flag_for(stretch: Stretch) -> Flag? {
  claim (result is not none) == needs_flag(stretch.sound)
  claim if result is some(flag) { flag.is_about(stretch.sound) }

  match stretch.sound {
    :music(piece) => Flag { problem: try problem_of(piece), program: stretch.source, piece }
    :unlisted(program) => Flag { problem: :no_music_list, program, piece: none }
  }
}

pub fn problem_of(piece: Piece) -> Problem? {
  claim (result is none) == (is_credited(piece) and are_good_shares(piece.composers))
  claim (result is some(:bad_shares))
    == (is_credited(piece) and not are_good_shares(piece.composers))
  claim (result is some(:no_composer)) == piece.composers.is_empty()
  claim (result is some(:no_composer_name))
    == any composer in piece.composers { not is_given(composer.name) }
  claim result is not some(:no_music_list)

  if piece.composers.is_empty() { return :no_composer }
  if piece.composers.any(composer => is_missing(composer.name)) { return :no_composer_name }
  if piece.composers.any(composer => is_missing(composer.society)) { return :no_composer_society }
  if divide(piece.composers) is none { return :bad_shares }
  none
}

fn is_missing(detail: Label?) -> Bool { is_placeholder(detail else return true) }
