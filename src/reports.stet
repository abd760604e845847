// How tallies and flags are shown to a client.
import json { Json }
import ./music { Piece }
import ./names { ProgramId }
import ./problems { Flag, Problem, problem_of }
import ./tally { amount_in, Tally, Usage }

pub data StationLine { station: Text, plays: Int, seconds: Int }

pub data PieceLine {
  piece: Frozen<Piece>,
  problem: Problem?,
  plays: Int,
  seconds: Int,
  stations: List<StationLine>,
}

pub PieceLine is Json

pub spec fn PieceLine.seconds_of(self, piece: Frozen<Piece>, station: Str) -> Int {
  opaque

  if @piece != piece { return 0 }
  @stations.sum(at => if at.station == station { at.seconds } else { 0 })
}

// In order of title, and then of station.
pub fn piece_lines(pages: [Frozen<Tally>]) -> List<PieceLine> {
  claim every piece: Frozen<Piece>, at: Text {
    result.sum(line => line.seconds_of(piece, at)) == amount_in(pages, piece, at, :seconds)
  }

  var lines = List<PieceLine>()
  for done, page in pages {
    invariant every piece: Frozen<Piece>, at: Text {
      lines.sum(line => line.seconds_of(piece, at)) == amount_in(pages[..done], piece, at, :seconds)
    }

    lines.append(lines_on(page))
  }

  lines.sort_by(line => line.piece.title[..])
  lines
}

fn lines_on(page: Tally) -> List<PieceLine> {
  claim every piece: Frozen<Piece>, at: Text {
    result.sum(line => line.seconds_of(piece, at)) == page.amount(piece, at, :seconds)
  }

  var lines = List<PieceLine>()
  for listed, usages in page.pieces {
    invariant every piece: Frozen<Piece>, at: Text {
      lines.sum(line => line.seconds_of(piece, at))
        == if _rest.has(piece) { 0 } else { page.amount(piece, at, :seconds) }
    }

    lines.push(PieceLine.of(listed, usages))
  }

  lines
}

pub fn PieceLine.of(piece: Frozen<Piece>, usages: Map<Text, Usage>) -> PieceLine {
  claim result.piece == piece
  claim every at: Text {
    result.seconds_of(piece, at) == (usages.get(at)?.seconds else 0)
  }

  var stations = usages.map((station, usage) => StationLine {
    station,
    plays: usage.plays,
    seconds: usage.seconds,
  })

  stations.sort_by(line => line.station[..])
  PieceLine {
    piece,
    problem: problem_of(piece),
    plays: stations.sum(line => line.plays),
    seconds: stations.sum(line => line.seconds),
    stations,
  }
}

pub data FlagLine { problem: Problem, program: ProgramId, piece: Frozen<Piece>?, seconds: Int }
pub FlagLine is Json

// The flag with the most airtime comes first.
pub fn flag_lines(flags: Map<Flag, Int>) -> List<FlagLine> {
  var lines = flags.map((flag, seconds) => FlagLine {
    problem: flag.problem,
    program: flag.program,
    piece: flag.piece,
    seconds,
  })

  lines.sort_by_int(line => -line.seconds)
  lines
}
