import csv
import ./aliases { Aliases }
import ./music { Label, Piece }
import ./piece_aliases { PieceAliases }
import ./societies { Society }
import ./tally { Tally, Usage }

// The rows after the header, if a supplement takes back 3 seconds of this piece.
fn rows_for(piece: Piece, society: Str) -> Text {
  var tally = Tally()
  tally.add(Frozen.of(piece), "wxyz", Usage { plays: -1, seconds: -3 })
  statement = Statement.of(Society.named(society), [Frozen.of(tally)], PieceAliases.of(Aliases()))
  csv_of(Quarter { year: 2026, number: 3 }, 1, statement).trim_prefix("{header}\r\n")
}

test "a name or society that's left out is a question mark" {
  composers = [Composer { name: "Ann" }, Composer { society: "BMI" }]
  expect rows_for(Piece { title: "Bed", composers }, "BMI")
    == "2026-Q3,1,BMI,Bed,,Ann (?); ? (BMI),50.00,wxyz,-1,-3,-1.5000\r\n"
  expect rows_for(Piece { title: "Bed" }, "UNKNOWN")
    == "2026-Q3,1,UNKNOWN,Bed,,,100.00,wxyz,-1,-3,-3.0000\r\n"
}

test "a field is quoted only if it holds a comma, a quote, CR or LF" {
  for plain in ["", " a ", "\u{feff}a", "=1+1", "a;b\t'c'", "坂本"] { expect field(plain) == plain }
  for special in [",", "\r", "\n"] { expect field("a{special}b") == "\"a{special}b\"" }
  expect field(`"a"`) == `"""a"""`
}

type Pick = Int where 0 <= it < 6
type Picks = List<Pick> where it.size <= 20

fn awkward(picks: Picks) -> Label {
  "X" + picks.map(pick => [",", "\"", "\r", "\n", " ", "é"][pick]).join("") + "X"
}

test "a CSV reader gets each text back as it was sent" (picks: [Picks; 4]) {
  (title, performer) = (awkward(picks[0]), awkward(picks[1]))
  (name, society) = (awkward(picks[2]), awkward(picks[3]))
  piece = Piece { title, performer, composers: [Composer { name, society }] }
  rows = csv.rows(rows_for(piece, society), ',')
  expect rows.size == 1 and rows[0].size == 11
  expect rows[0][2..6] == [society, title, performer, "{name} ({society})"]
}
