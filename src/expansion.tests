import ./music { Length, Position, Segment }
import ./samples

fn cue(title: Str, at: Position, seconds: Length) -> Cue {
  Cue { at, seconds, piece: Frozen.of(Piece { title }) }
}

fn borrow(program: Int, at: Position, seconds: Length, from: Position = 0) -> Segment {
  Segment { at, seconds, program: "p/{program}", from }
}

fn list(cues: [Cue], segments: [Segment]) -> MusicList {
  MusicList { seconds: 100, music: copy cues, segments: copy segments }
}

// Describes the first list's expansion. The lists are those of p/0, p/1 and so on.
fn expanded(lists: [MusicList]) -> List<Text> {
  stretches = expand("p/0", Catalog { uploads: samples.numbered(lists), revision: 1 })
  stretches.filter(stretch => stretch.span.start < 100).map(stretch => {
    what = match stretch.sound {
      :music(piece) => "{piece.title}"
      :unlisted(_) => "unlisted"
    }

    "{stretch.span.start}-{stretch.span.end} {what} in {stretch.source}"
  })
}

test "a nested excerpt is clipped and moved at each level" {
  expect expanded([
    list([cue("theme", 0, 10)], [borrow(1, 50, 20, from: 10)]),
    list([cue("left out", 30, 5)], [borrow(2, 5, 10, from: 60)]),
    list([cue("aria", 0, 100)], []),
  ]) == ["0-10 theme in p/0", "50-55 aria in p/2"]
}

test "a segment with no list, or past the end of one, is unlisted" {
  expect expanded([list([], [borrow(7, 0, 10), borrow(1, 20, 30, from: 90)]), list([], [])])
    == ["0-10 unlisted in p/7", "30-50 unlisted in p/1"]
}

test "two programs may borrow from each other, but a segment can't contain itself" {
  first = list([cue("theme", 0, 10)], [borrow(1, 50, 10)])
  expect expanded([first, list([], [borrow(0, 0, 10)])])
    == ["0-10 theme in p/0", "50-60 theme in p/0"]
  expect expanded([first, list([], [borrow(0, 0, 10, from: 50)])]) fails TooNested { .. }
}

fn chain(levels: Size, copies: Size) -> List<MusicList> {
  List.filled_by(levels, level => list([], List.filled(copies, borrow(level + 1, 0, 100))))
    + [list([cue("deep", 0, 1)], [])]
}

test "segments nest 32 deep, and can't multiply without limit" {
  expect expanded(chain(32, 1)) == ["0-1 deep in p/32"]
  expect expanded(chain(33, 1)) fails TooNested { .. }
  expect expanded(chain(10, 2)).size == 1_024
  expect expanded(chain(30, 2)) fails TooNested { .. }
}

// Five segments of 999 cues each make 5,000 parts, and the caller's come on top of those.
fn five_thousand_parts(cues: [Cue], first: [Segment], last: [Segment]) -> List<MusicList> {
  [
    list(cues, first + List.filled(5, borrow(1, 0, 100)) + last),
    list(List.filled(999, cue("study", 0, 1)), []),
    list([], []),
  ]
}

test "a program may expand to 5,000 cues and segments, and not to one more" {
  expect expanded(five_thousand_parts([], [], [])).size == 4_995
  expect expanded(five_thousand_parts([cue("theme", 0, 1)], [], [])) fails TooNested { .. }

  // p/2 has no music, and p/3 has no list.
  extra = borrow(each(2, 3), 0, 1)
  expect expanded(five_thousand_parts([], [extra], [])) fails TooNested { .. }
  expect expanded(five_thousand_parts([], [], [extra])) fails TooNested { .. }
}
