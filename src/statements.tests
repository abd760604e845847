import ./aliases { Aliases }
import ./music { Composer }
import ./tally { Usage }

// Each of these is a title, its composers' societies, a station, and the plays and seconds there.
fn page(lines: [(Str, Str, Str, Int, Int)]) -> Frozen<Tally> {
  var tally = Tally()
  for (title, societies, station, plays, seconds) in lines {
    composers = societies.words().map(society => Composer { name: "X", society })
    tally.add(Frozen.of(Piece { title, composers }), station, Usage { plays, seconds })
  }

  Frozen.of(tally)
}

fn totals(pages: [Frozen<Tally>]) -> List<Text> {
  society_totals(pages, PieceAliases.of(Aliases())).map(total => "{total.society} {total.credit}")
}

test "a statement has its society's lines in the filing's order, with exact credits" {
  pages = [
    page([("Trio", "ASCAP BMI PRS", "wxyz", 0, -1), ("Solo", "PRS", "wxyz", 1, 9)]),
    page([("Duet", "BMI PRS", "wxyz", 2, 7), ("Duet", "BMI PRS", "kabc", 1, 0)]),
  ]

  statement = Statement.of(Society.named("bmi"), pages, PieceAliases.of(Aliases()))
  expect statement.society == "BMI" and "{statement.credit}" == "3.1667"
  expect statement.pieces.map(line => "{line.piece.title} {line.share} {line.credit}")
    == ["Duet 50.00 3.5000", "Trio 33.33 -0.3333"]
  expect statement.pieces[0].stations.map(at => "{at.station} {at.plays} {at.seconds} {at.credit}")
    == ["kabc 1 0 0.0000", "wxyz 2 7 3.5000"]
}

test "a society whose lines cancel out is still listed" {
  retitled = page([("Air", "BMI", "wxyz", 1, 60), ("Aria", "BMI", "wxyz", -1, -60)])
  expect totals([retitled]) == ["BMI 0.0000"]
  expect totals([]).is_empty()
}

test "societies are listed in byte order" {
  expect totals([page([("Air", "Édition zaiks ? _x 9", "wxyz", 1, 5)])])
    == ["9 1.0000", "UNKNOWN 1.0000", "ZAIKS 1.0000", "_X 1.0000", "ÉDITION 1.0000"]
}
