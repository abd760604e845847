import tasks
import ./airtime { Airing, DayLog }
import ./calendar { days, Instant, seconds_per_day }
import ./music { Composer, Cue, MusicList, Segment }
import ./samples { upload_of }

// Has wxyz air p/0 this many times a day, for 80 seconds each.
fn airing(lists: [MusicList], day_count: Size, times: Size) -> State {
  var state = State()
  state.revision = 1
  state.lists = samples.numbered(lists)
  for day in 0..day_count {
    airings = List.filled_by(times, index => Airing {
      program: "p/0",
      starts_at: Instant { second: day * seconds_per_day + index * 80 },
      seconds: 80,
    })

    state.logs.insert((day, "wxyz", 1), upload_of(DayLog { airings, interruptions: [] }))
  }

  state
}

// All of its pieces are in its first second.
fn collage(pieces: Size) -> MusicList {
  MusicList {
    seconds: 80,
    music: List.filled_by(pieces, index => Cue {
      at: 0,
      seconds: 1,
      piece: Frozen.of(Piece { title: "{index}" }),
    }),
  }
}

fn total_in_little_memory(state: State) -> Usage {
  tasks.isolated(limits: tasks.Limits { memory: 4 << 20 }, () => {
    for_network(state, days(0, 92), state.revision).tally.total()
  })
}

test "a station's many plays don't use up the memory for the network's return" {
  state = airing([collage(1_000)], day_count: 1, times: 400)
  expect total_in_little_memory(state) == Usage { plays: 400_000, seconds: 400_000 }
}

type Borrowings = Int where 1 <= it <= 80
type DayCount = Int where 1 <= it <= 92

test "memory doesn't grow with the plays, whether segments, airings or days repeat them" (
  borrowings: Borrowings,
  day_count: DayCount,
) {
  set_time_limit(120s)
  pieces = 400 / borrowings
  times = 150_000.ceil_div(pieces * borrowings * day_count)
  segments = List.filled_by(borrowings, at => Segment { at, seconds: 1, program: "p/1" })
  state =
    airing([MusicList { seconds: 80, music: [], segments }, collage(pieces)], day_count, times)

  plays = pieces * borrowings * times * day_count
  expect total_in_little_memory(state) == Usage { plays, seconds: plays }
}

// It has 4,000 tracks of 20 seconds, and may have a bed under them all.
fn library(has_bed: Bool, is_flagged: Bool) -> List<MusicList> {
  composers: List<Composer> = if is_flagged {
    []
  } else {
    [Composer { name: "Di", society: "BMI" }]
  }

  tracks = List.filled_by(1_000, index => Cue {
    at: index * 20,
    seconds: 20,
    piece: Frozen.of(Piece { title: "{index}", composers }),
  })

  bed = Cue { at: 0, seconds: 80_000, piece: Frozen.of(Piece { title: "Bed", composers }) }
  segments =
    List.filled_by(4, index => Segment { at: index * 20_000, seconds: 20_000, program: "p/1" })
  [
    MusicList { seconds: 80_000, music: if has_bed { [bed] } else { [] }, segments },
    MusicList { seconds: 20_000, music: tracks },
  ]
}

type Stride = Int where 0 <= it < 2_000

// With `is_resumed`, each broadcast is joined again half a program later, so most of it lies
// between two excerpts.
test "an excerpt's time doesn't grow with the cues and flags that it leaves out" (
  stride: Stride,
  has_bed: Bool,
  is_flagged: Bool,
  is_resumed: Bool,
) {
  set_time_limit(120s)
  var state = airing(library(has_bed, is_flagged), day_count: 0, times: 0)
  for day in 0..20 {
    airings = List.filled_by(1_000, index => {
      slot = if is_resumed { index % 500 } else { index }
      from = 20 * ((stride * slot + 13 * day) % 2_000) + 40_000 * (index / 500)
      Airing {
        program: "p/0",
        starts_at: Instant { second: day * seconds_per_day + index * 80 },
        seconds: 20,
        from,
      }
    })

    state.logs.insert((day, "wxyz", 1), upload_of(DayLog { airings, interruptions: [] }))
  }

  found = tasks.isolated(
    limits: tasks.Limits { cpu: :total(1s) },
    () => for_network(state, days(0, 92), 1),
  )
  seconds = 20_000 * 20 * if has_bed { 2 } else { 1 }
  expect found.tally.total().seconds == seconds
  expect found.flags.values().sum() == if is_flagged { seconds } else { 0 }
}
