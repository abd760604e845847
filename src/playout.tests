// Compares the calculation with a listener, who looks up what's playing in each single second.
import random
import ./airtime { Airing, Interruption }
import ./music { Cue, Segment }
import ./notebook { Playlist }
import ./samples

// The lists are those of p/0 to p/2. Each borrows from later ones, and p/3 has none.
fn random_lists(edit rng: random.Rng) -> List<MusicList> {
  var lists = List<MusicList>()
  for number in 0..3 {
    var list = MusicList { seconds: 30, music: [] }
    for _ in 0..rng.below(8) {
      at = rng.below(30)
      seconds = 1 + rng.below(min(30 - at, 15))
      if rng.below(3) > 0 {
        list.music.push(Cue { at, seconds, piece: Frozen.of(Piece { title: "{rng.below(3)}" }) })
      } else {
        program = "p/{number + 1 + rng.below(3 - number)}"
        list.segments.push(Segment { at, seconds, program, from: rng.below(25) })
      }
    }

    lists.push(list)
  }

  lists
}

// Broadcasts begin at only a few times, so that entries often duplicate or overlap each other.
fn random_log(edit rng: random.Rng) -> DayLog {
  var log = DayLog { airings: [], interruptions: [] }
  for _ in 0..rng.below(6) {
    (slot, from) = (rng.below(6), rng.below(20))
    starts_at = Instant { second: slot * 40 + from }
    log.airings.push(Airing {
      program: "p/{slot % 4}",
      starts_at,
      seconds: 1 + rng.below(40 - from),
      from,
    })
  }

  for _ in 0..rng.below(8) {
    starts_at = Instant { second: rng.below(240) }
    log.interruptions.push(Interruption { starts_at, seconds: 1 + rng.below(12) })
  }

  log
}

// A title is "" where there's no list. A note `continues` if its cue also held the second before.
data Note { title: Text, source: Text, continues: Bool }

fn notes_at(lists: [MusicList], program: Str, position: Int) -> List<Note> {
  number = program[2..].to_int() else panic("programs are numbered")
  if number >= lists.size or position >= lists[number].seconds {
    return [Note { title: "", source: program, continues: false }]
  }

  var notes = List<Note>()
  for cue in lists[number].music {
    if cue.at <= position < cue.at + cue.seconds {
      notes.push(Note { title: cue.piece.title, source: program, continues: position > cue.at })
    }
  }

  for segment in lists[number].segments {
    if not segment.at <= position < segment.at + segment.seconds { continue }
    for note in notes_at(lists, segment.program, segment.from + position - segment.at) {
      notes.push(Note { ..note, continues: note.continues and position > segment.at })
    }
  }

  notes
}

// The seconds of each play, by its cue's time and its title, and of each flag, by program and
// title.
data Diary { plays: Map<(Int, Text), Int> = Map(), flags: Map<(Text, Text), Int> = Map() }

fn listen(lists: [MusicList], logs: [DayLog], first: Int, end: Int) -> Diary {
  var diary = Diary {}
  (airings, cuts) = (logs.flat_map(log => log.airings), logs.flat_map(log => log.interruptions))
  for now in first..end {
    if cuts.any(cut => 0 <= now - cut.starts_at.second < cut.seconds) { continue }
    on_air =
      airings.first_where(entry => 0 <= now - entry.starts_at.second < entry.seconds) else continue
    position = on_air.from + now - on_air.starts_at.second
    notes = notes_at(lists, on_air.program, position)
    for flag in Set.of(notes.map(note => (note.source, note.title))) { diary.flags.increment(flag) }
    for title in Set.of(notes.map(note => note.title)) {
      if title == "" { continue }
      var age = 0
      while notes_at(lists, on_air.program, position - age)
          .any(note => note.title == title and note.continues) {
        age += 1
      }

      diary.plays.increment((now - age, title))
    }
  }

  diary
}

test "the calculation agrees with a listener" (seed: u64) {
  var rng = random.new(seed)
  lists = random_lists(edit rng)
  repeated = random_log(edit rng)
  logs = [repeated, random_log(edit rng), repeated]
  period = Span { start: rng.below(30), end: 170 + rng.below(70) }

  var rundowns = Rundowns(), found = Diary {}
  heard = heard_during<Playlist>(period, logs.map(log => Frozen.of(log)), edit rundowns, Catalog {
    uploads: samples.numbered(lists),
    revision: 1,
  })

  for play in heard.notebook.plays {
    found.plays[(play.cued_at.second, play.piece.title)] = play.seconds
  }

  for flag, seconds in heard.flags {
    found.flags[(flag.program, flag.piece?.title else "")] = seconds
  }

  expect found.plays.size == heard.notebook.plays.size
  expect found == listen(lists, logs, period.start, period.end)
}
