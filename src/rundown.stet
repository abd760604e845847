// A program as it's heard: where each piece plays, and where something is missing from the lists.
import ./catalog { Catalog }
import ./expansion { expand, has_sound, is_in_program, Sound, Stretch }
import ./music { Piece }
import ./names { ProgramId }
import ./problems { Flag, flag_for, needs_flag }
import ./schedule { is_by_start, Schedule, Timed }
import ./timeline { Age, holds, Span, Timeline }

pub data Rundown { pieces: Schedule<Frozen<Piece>>, flags: Schedule<Flag> }

pub spec fn has_item<T: Key + Copy + Owned>(
  items: [Timed<T>],
  what: T,
  second: Int,
  age: Age,
) -> Bool {
  any item in items {
    item.what == what and item.span.start + age <= second < item.span.end
  }
}

// No second is in two items for the same thing.
pub spec fn are_apart<T: Key + Copy + Owned>(items: [Timed<T>]) -> Bool {
  every i, first in items {
    every j, other in items {
      i == j
        or first.what != other.what
        or first.span.end <= other.span.start
        or other.span.end <= first.span.start
    }
  }
}

pub spec fn Rundown.is_flagged(self, sound: Sound, second: Int) -> Bool {
  any item in @flags.items {
    item.what.is_about(sound) and item.span.start <= second < item.span.end
  }
}

// It has each piece just where the lists do, with one item for each unbroken run of its cues, and
// has every flag that's needed.
pub spec fn Rundown.follows(self, catalog: Catalog, program: Str) -> Bool {
  opaque

  are_apart(@pieces.items)
    and (every piece: Frozen<Piece>, second: Int, age: Age {
      has_item(@pieces.items, piece, second, age)
        == is_in_program(catalog, program, second, age, :music(piece))
    })
    and every sound: Sound, second: Int {
      if needs_flag(sound) and is_in_program(catalog, program, second, 0, sound) {
        @is_flagged(sound, second)
      }
    }
}

pub fn Rundown.of_program(program: ProgramId, catalog: Catalog) -> Rundown {
  claim if succeeds { result.follows(catalog, program) }

  Rundown.of(expand(program, catalog))
}

fn Rundown.of(stretches: [Stretch]) -> Rundown {
  claim are_apart(result.pieces.items)
  claim every piece: Frozen<Piece>, second: Int, age: Age {
    has_item(result.pieces.items, piece, second, age)
      == has_sound(stretches, second, age, :music(piece))
  }

  claim every sound: Sound, second: Int {
    if needs_flag(sound) and has_sound(stretches, second, 0, sound) {
      result.is_flagged(sound, second)
    }
  }

  var pieces = List<Timed<Frozen<Piece>>>(), flags = List<Timed<Flag>>()
  for stretch in stretches {
    span = stretch.span
    if stretch.sound is :music(piece) { pieces.push(Timed { span, what: piece }) }
    if flag_for(stretch) is some(flag) { flags.push(Timed { span, what: flag }) }
  }

  prove every sound: Sound, second: Int {
    if needs_flag(sound) and has_sound(stretches, second, 0, sound) {
      any item in flags {
        item.what.is_about(sound) and has_item(flags, item.what, second, 0)
      }
    }
  }

  Rundown { pieces: Schedule.of(joined(pieces)), flags: Schedule.of(joined(flags)) }
}

// A piece can be listed twice for the same seconds, as by its producer and in a borrowed segment.
// It's still heard only once.
fn joined<T: Key + Copy + Owned>(listed: [Timed<T>]) -> List<Timed<T>> {
  claim are_apart(result), is_by_start(result)
  claim every what: T, second: Int, age: Age {
    has_item(result, what, second, age) == has_item(listed, what, second, age)
  }

  groups = grouped(listed)
  var items = List<Timed<T>>()
  for what, spans in groups {
    invariant are_apart(items), every item in items { not _rest.has(item.what) }
    invariant every other: T, second: Int, age: Age {
      has_item(items, other, second, age)
        == (not _rest.has(other) and has_item(listed, other, second, age))
    }

    add_all(edit items, what, Timeline.of(spans))
  }

  items.sort_by(item => item.span.start)
  items
}

fn grouped<T: Key + Copy + Owned>(items: [Timed<T>]) -> Map<T, List<Span>> {
  claim every what: T, second: Int, age: Age {
    (result.get(what) is some(spans) and holds(spans, second, age))
      == has_item(items, what, second, age)
  }

  var groups = Map<T, List<Span>>()
  for done, item in items {
    invariant every what: T, second: Int, age: Age {
      (groups.get(what) is some(spans) and holds(spans, second, age))
        == has_item(items[..done], what, second, age)
    }

    groups.get_or_insert(item.what, []).push(item.span)
  }

  groups
}

fn add_all<T: Key + Copy + Owned>(edit items: List<Timed<T>>, what: T, timeline: Timeline) {
  proved require are_apart(items), every item in items { item.what != what }
  claim are_apart(items), every item in items { item.what == what or (old items).has(item) }
  claim every other: T, second: Int, age: Age {
    has_item(items, other, second, age)
      == (has_item(old items, other, second, age)
        or (other == what and holds(timeline.spans, second, age)))
  }

  items.append(timeline.spans.map(span => Timed { span, what }))
}
