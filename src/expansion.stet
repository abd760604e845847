// Expands a program's borrowed segments, and theirs in turn, into what sounds at each second.
import ./airtime { Airing }
import ./calendar { seconds_per_day }
import ./catalog { Catalog }
import ./music { Cue, MusicList, Piece }
import ./names { ProgramId }
import ./timeline { Age, Span }

// Programs may borrow from each other, and even from themselves, as long as the expansion ends.
// These limits stop a segment that contains itself, and one that multiplies at every level.
const max_nesting = 32
const max_parts = 5_000

// `unlisted` is a part of a program that has no music list, or that's past the end of its list.
pub type Sound = music(Frozen<Piece>) | unlisted(ProgramId)

// `source` is the innermost program, whose list is the one to correct.
pub data Stretch { span: Span, sound: Sound, source: ProgramId }

pub data TooNested { program: ProgramId }

// An airing may begin at any position and last a day, so it can't reach past this.
const reach = Span { start: 0, end: 2 * seconds_per_day }

// Whether the lists put `sound` in `program` at `second`. With an age of 1, the same cue has to
// hold the second before too, through the same segments.
pub spec fn is_in_program(
  catalog: Catalog,
  program: Str,
  second: Int,
  age: Age,
  sound: Sound,
) -> Bool {
  opaque

  reach.start + age <= second < reach.end
    and sounds(catalog, program, second, age, sound, max_nesting)
}

// The same, through at most `depth` levels of segments.
pub spec fn sounds(
  catalog: Catalog,
  program: Str,
  second: Int,
  age: Age,
  sound: Sound,
  depth: Int,
) -> Bool {
  decreases depth

  list = catalog.listed(program) else return sound is :unlisted(id) and id == program
  is_own_sound(program, list, second, age, sound)
    or (depth > 0 and any segment in list.segments {
      segment.at + age <= second < segment.at + segment.seconds
        and sounds(
          catalog,
          segment.program,
          second - segment.at + segment.from,
          age,
          sound,
          depth - 1,
        )
    })
}

spec fn is_own_sound(program: Str, list: MusicList, second: Int, age: Age, sound: Sound) -> Bool {
  match sound {
    :music(piece) => is_cued(list.music, second, age, piece)
    :unlisted(id) => id == program and second >= list.seconds + age
  }
}

spec fn is_cued(cues: [Cue], second: Int, age: Age, piece: Frozen<Piece>) -> Bool {
  any cue in cues {
    cue.piece == piece and cue.at + age <= second < cue.at + cue.seconds
  }
}

pub spec fn has_sound(stretches: [Stretch], second: Int, age: Age, sound: Sound) -> Bool {
  any stretch in stretches {
    stretch.sound == sound and stretch.span.start + age <= second < stretch.span.end
  }
}

pub fn expand(program: ProgramId, catalog: Catalog) -> List<Stretch> {
  claim if succeeds {
    every second: Int, age: Age, sound: Sound {
      has_sound(result, second, age, sound) == is_in_program(catalog, program, second, age, sound)
    }
  }

  // `is_in_program` shares `reach` and `max_nesting` with this code. Neither hides anything: this
  // holds as far as any airing can go, and however many more levels are followed.
  claim if succeeds {
    every airing: Airing, second: Int, age: Age, sound: Sound, more: Size {
      if age <= second < airing.from + airing.seconds {
        has_sound(result, second, age, sound)
          == sounds(catalog, program, second, age, sound, max_nesting + more)
      }
    }
  }

  // Every expansion has a stretch for the time after the program ends, which isn't a part of it.
  var parts_left = max_parts + 1
  expand_within(program, reach, catalog, max_nesting, edit parts_left)
    else fail TooNested { program }
}

// Only follows what's inside the window. Returns none if that passes one of the limits.
fn expand_within(
  program: ProgramId,
  window: Span,
  catalog: Catalog,
  depth: Size,
  edit parts_left: Int,
) -> List<Stretch>? {
  claim if result is some(stretches) {
    every second: Int, age: Age, sound: Sound, more: Size {
      has_sound(stretches, second, age, sound)
        == (window.start + age <= second < window.end
          and sounds(catalog, program, second, age, sound, depth + more))
    }
  }

  list = catalog.list(program) else return [unlisted(program, window)]
  var found = own_stretches(program, list, window)
  parts_left -= found.size
  if parts_left < 0 { return none }

  for done, segment in list.segments {
    invariant every second: Int, age: Age, sound: Sound, more: Size {
      has_sound(found, second, age, sound)
        == (window.start + age <= second < window.end
          and (is_own_sound(program, list, second, age, sound)
            or any inner in list.segments[..done] {
              inner.at + age <= second < inner.at + inner.seconds
                and sounds(
                  catalog,
                  inner.program,
                  second - inner.at + inner.from,
                  age,
                  sound,
                  depth - 1 + more,
                )
            }))
    }

    invariant depth > 0
      or every inner in list.segments[..done] { inner.span().overlap(window).is_empty() }

    part = segment.span().overlap(window)
    if part.is_empty() { continue }
    if depth == 0 or parts_left == 0 { return none }

    parts_left -= 1
    lead = segment.at - segment.from

    // allow(may-not-terminate): `depth` falls at each level, and no call is made once it is 0.
    borrowed =
      try expand_within(segment.program, part.shifted(-lead), catalog, depth - 1, edit parts_left)
    add_shifted(edit found, borrowed, lead)
  }

  found
}

fn own_stretches(program: ProgramId, list: MusicList, window: Span) -> List<Stretch> {
  claim every second: Int, age: Age, sound: Sound {
    has_sound(result, second, age, sound)
      == (window.start + age <= second < window.end
        and is_own_sound(program, list, second, age, sound))
  }

  var found = List<Stretch>()
  for done, cue in list.music {
    invariant every second: Int, age: Age, sound: Sound {
      has_sound(found, second, age, sound)
        == (window.start + age <= second < window.end
          and sound is :music(piece)
          and is_cued(list.music[..done], second, age, piece))
    }

    span = cue.span().overlap(window)
    if not span.is_empty() {
      found.push(Stretch { span, sound: :music(cue.piece), source: program })
    }
  }

  overrun = Span { start: max(window.start, list.seconds), end: window.end }
  if not overrun.is_empty() { found.push(unlisted(program, overrun)) }
  found
}

fn unlisted(program: ProgramId, span: Span) -> Stretch {
  Stretch { span, sound: :unlisted(program), source: program }
}

fn add_shifted(edit found: List<Stretch>, borrowed: [Stretch], by: Int) {
  claim every second: Int, age: Age, sound: Sound {
    has_sound(found, second, age, sound)
      == (has_sound(old found, second, age, sound) or has_sound(borrowed, second - by, age, sound))
  }

  for stretch in borrowed {
    found.push(Stretch { ..stretch, span: stretch.span.shifted(by) })
  }
}

pub proof fn same_programs(catalog: Catalog, other: Catalog) {
  require every id: Text { catalog.listed(id) == other.listed(id) }
  claim every program: Text, second: Int, age: Age, sound: Sound {
    is_in_program(catalog, program, second, age, sound)
      == is_in_program(other, program, second, age, sound)
  } by {
    same_sounds(catalog, other, program, second, age, sound, max_nesting)
  }
}

proof fn same_sounds(
  catalog: Catalog,
  other: Catalog,
  program: Str,
  second: Int,
  age: Age,
  sound: Sound,
  depth: Int,
) {
  require every id: Text { catalog.listed(id) == other.listed(id) }
  decreases depth
  claim sounds(catalog, program, second, age, sound, depth)
    == sounds(other, program, second, age, sound, depth)

  if depth > 0 and catalog.listed(program) is some(list) {
    prove every segment in list.segments {
      inner = second - segment.at + segment.from
      sounds(catalog, segment.program, inner, age, sound, depth - 1)
        == sounds(other, segment.program, inner, age, sound, depth - 1)
    } by {
      same_sounds(
        catalog,
        other,
        segment.program,
        second - segment.at + segment.from,
        age,
        sound,
        depth - 1,
      )
    }
  }
}
