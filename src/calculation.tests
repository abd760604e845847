import tasks
import ./airtime { Airing, DayLog }
import ./calendar { days, Instant, seconds_per_day }
import ./music { Cue, MusicList, Segment }
import ./samples
import ./state { Upload }

// Has wxyz air p/0 this many times a day, for 80 seconds each.
fn airing(lists: [MusicList], day_count: Size, times: Size) -> State {
  var state = State()
  state.revision = 1
  state.lists = samples.numbered(lists)
  for day in 0..day_count {
    airings = List.filled_by(times, index => Airing {
      program: "p/0",
      starts_at: Instant { second: day * seconds_per_day + index * 80 },
      seconds: 80,
    })

    log = Frozen.of(DayLog { airings, interruptions: [] })
    state.logs.insert((day, "wxyz", 1), Upload { content: log, by: "", at: Moment.epoch() })
  }

  state
}

// All of its pieces are in its first second.
fn collage(pieces: Size) -> MusicList {
  MusicList {
    seconds: 80,
    music: List.filled_by(pieces, index => Cue {
      at: 0,
      seconds: 1,
      piece: Frozen.of(Piece { title: "{index}" }),
    }),
  }
}

fn total_in_little_memory(state: State) -> Usage {
  tasks.isolated(limits: tasks.Limits { memory: 4 << 20 }, () => {
    for_network(state, days(0, 92), state.revision).tally.total()
  })
}

test "a station's many plays don't use up the memory for the network's return" {
  state = airing([collage(1_000)], day_count: 1, times: 400)
  expect total_in_little_memory(state) == Usage { plays: 400_000, seconds: 400_000 }
}

type Borrowings = Int where 1 <= it <= 80
type DayCount = Int where 1 <= it <= 92

test "memory doesn't grow with the plays, whether segments, airings or days repeat them" (
  borrowings: Borrowings,
  day_count: DayCount,
) {
  set_time_limit(120s)
  pieces = 400 / borrowings
  times = 150_000.ceil_div(pieces * borrowings * day_count)
  segments = List.filled_by(borrowings, at => Segment { at, seconds: 1, program: "p/1" })
  state =
    airing([MusicList { seconds: 80, music: [], segments }, collage(pieces)], day_count, times)

  plays = pieces * borrowings * times * day_count
  expect total_in_little_memory(state) == Usage { plays, seconds: plays }
}
