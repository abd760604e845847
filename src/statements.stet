// What a filing or a draft credits to each society. Statements aren't saved, but worked out from
// its lines and its aliases.
import json { Json }
import ./music { Piece }
import ./piece_aliases { PieceAliases }
import ./problems { Problem }
import ./reports { piece_lines, PieceLine }
import ./shares { Share }
import ./societies { shares_of, Society }
import ./tally { amount_in, Tally }

type Seconds = Decimal(4)

// A share of some seconds, in ten-thousandths of a second, so that nothing is rounded.
pub data Credit { units: Int }

pub Credit is Shown {
  fn text(self) -> Text { Seconds.units(@units).text() }
}

pub Credit is FromText {
  fn read(text: Str) -> Credit? { Credit { units: (try Seconds.read(text)).units } }
}

fn Credit.of(share: Share, seconds: Int) -> Credit { Credit { units: share.hundredths * seconds } }

pub data CreditedStation { station: Text, plays: Int, seconds: Int, credit: Credit }

// A `PieceLine`, with one society's share of it.
pub data CreditedLine {
  piece: Frozen<Piece>,
  problem: Problem?,
  plays: Int,
  seconds: Int,
  stations: List<CreditedStation>,
  share: Share,
  credit: Credit,
}

spec fn CreditedLine.credit_for(self, piece: Frozen<Piece>, station: Str) -> Int {
  opaque

  if @piece != piece { return 0 }
  @stations.sum(at => if at.station == station { at.credit.units } else { 0 })
}

fn CreditedLine.of(line: PieceLine, share: Share) -> CreditedLine {
  claim result.piece == line.piece
  claim every piece: Frozen<Piece>, at: Text {
    result.credit_for(piece, at) == share.hundredths * line.seconds_of(piece, at)
  } by {
    sum_scaled(
      line.stations,
      share.hundredths,
      each => if each.station == at { each.seconds } else { 0 },
      each => if each.station == at { share.hundredths * each.seconds } else { 0 },
    )
  }

  PieceLine { piece, problem, plays, seconds, stations } = line
  CreditedLine {
    piece,
    problem,
    plays,
    seconds,
    stations: stations.map(at => CreditedStation {
      station: at.station,
      plays: at.plays,
      seconds: at.seconds,
      credit: Credit.of(share, at.seconds),
    }),
    share,
    credit: Credit.of(share, seconds),
  }
}

pub data Statement { society: Text, credit: Credit, pieces: List<CreditedLine> }
pub Statement is Json

pub fn Statement.of(society: Society, pages: [Frozen<Tally>], aliases: PieceAliases) -> Statement {
  // For each piece and station, it credits just the society's share of the seconds in the pages.
  claim every piece: Frozen<Piece>, at: Text {
    result.pieces.sum(line => line.credit_for(piece, at))
      == (shares_of(piece, aliases.for_piece(piece)).get(society)?.hundredths else 0)
        * amount_in(pages, piece, at, :seconds)
  }

  // It shows nothing that's wholly other societies'.
  claim every line in result.pieces {
    shares_of(line.piece, aliases.for_piece(line.piece)).has(society)
  }

  var pieces = List<CreditedLine>()
  lines = piece_lines(pages)
  for done, line in lines {
    invariant every piece: Frozen<Piece>, at: Text {
      pieces.sum(each => each.credit_for(piece, at))
        == (shares_of(piece, aliases.for_piece(piece)).get(society)?.hundredths else 0)
          * lines[..done].sum(each => each.seconds_of(piece, at))
    }

    share = shares_of(line.piece, aliases.for_piece(line.piece)).get(society) else continue
    pieces.push(CreditedLine.of(line, share))
  }

  credit = Credit { units: pieces.sum(line => line.credit.units) }
  Statement { society: society.name, credit, pieces }
}

pub data SocietyTotal { society: Text, credit: Credit }
pub SocietyTotal is Json

// Each society that has a line, in order of name.
pub fn society_totals(pages: [Frozen<Tally>], aliases: PieceAliases) -> List<SocietyTotal> {
  var credits = Map<Society, Int>()
  for line in piece_lines(pages) {
    for society, share in shares_of(line.piece, aliases.for_piece(line.piece)) {
      credits.get_or_insert(society, 0) += Credit.of(share, line.seconds).units
    }
  }

  totals = credits.map((society, units) => SocietyTotal {
    society: society.name,
    credit: Credit { units },
  })

  totals.sorted_by(total => total.society[..])
}
