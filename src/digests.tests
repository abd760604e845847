import ./music { Composer, Piece }
import ./shares { Share }
import ./tally { Usage }

const autumn = Quarter { year: 2026, number: 4 }

// Most have the same title, which is all that a draft's lines are sorted by.
const pieces: List<Piece> = [
  Piece { title: "Air" },
  Piece { title: "Aria" },
  Piece { title: "Aria", performer: "X" },
  Piece { title: "Aria", composers: [Composer { name: "X" }] },
  Piece { title: "Aria", composers: [Composer { society: "X" }] },
  Piece { title: "Aria", composers: [Composer { society: "X", share: Share { hundredths: 0 } }] },
]

type Choice = Int where 0 <= it < 6
type Amount = Int where -2 <= it <= 2
data Line { piece: Choice, station: Choice, plays: Amount, seconds: Amount }

fn tally_of(lines: [Line]) -> Tally {
  var tally = Tally()
  for line in lines {
    usage = Usage { plays: line.plays, seconds: line.seconds }
    tally.add(Frozen.of(pieces[line.piece]), "s{line.station}", usage)
  }

  tally
}

fn digest(lines: [Line]) -> Text { digest_of(autumn, 0, 1, tally_of(lines)) }

test "a digest is 64 letters and digits, whatever order its lines come in" (lines: List<Line>) {
  found = digest(lines)
  expect found.size == 64 and found.bytes.all(byte => byte.is_letter() or byte.is_digit())
  expect digest(lines.reversed()) == found
  expect digest(lines.sorted_by(line => line.station)) == found
}

test "a change to any part of a line changes the digest" (rest: List<Line>, line: Line, to: Line) {
  for changed in [
    Line { ..line, piece: to.piece },
    Line { ..line, station: to.station },
    Line { ..line, plays: to.plays },
    Line { ..line, seconds: to.seconds },
  ] {
    (first, second) = (rest + [line], rest + [changed])
    expect (digest(first) == digest(second)) == (tally_of(first) == tally_of(second))
  }
}

test "each quarter, number and revision has its own digest, even with no lines" {
  var seen = Set<Text>()
  for quarter in [autumn, Quarter { ..autumn, number: 3 }, Quarter { ..autumn, year: 2025 }] {
    for number in 0..13 {
      for revision in 0..13 {
        expect seen.add(digest_of(quarter, number, revision, Tally()))
      }
    }
  }
}
