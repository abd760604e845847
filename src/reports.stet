// How tallies and flags are shown to a client.
import json { Json }
import ./music { Piece }
import ./names { ProgramId }
import ./rundown { Flag, Problem, problem_of }
import ./tally { Tally, Usage }

pub data StationLine { station: Text, plays: Int, seconds: Int }

pub data PieceLine {
  piece: Frozen<Piece>,
  problem: Problem?,
  plays: Int,
  seconds: Int,
  stations: List<StationLine>,
}

pub PieceLine is Json

// In order of title, and then of station.
pub fn piece_lines(pages: [Frozen<Tally>]) -> List<PieceLine> {
  var lines =
    pages.flat_map(page => page.pieces.map((piece, usages) => PieceLine.of(piece, usages)))
  lines.sort_by(line => line.piece.title[..])
  lines
}

pub fn PieceLine.of(piece: Frozen<Piece>, usages: Map<Text, Usage>) -> PieceLine {
  var stations = usages.map((station, usage) => StationLine {
    station,
    plays: usage.plays,
    seconds: usage.seconds,
  })

  stations.sort_by(line => line.station[..])
  PieceLine {
    piece,
    problem: problem_of(piece),
    plays: stations.sum(line => line.plays),
    seconds: stations.sum(line => line.seconds),
    stations,
  }
}

pub data FlagLine { problem: Problem, program: ProgramId, piece: Frozen<Piece>?, seconds: Int }
pub FlagLine is Json

// The flag with the most airtime comes first.
pub fn flag_lines(flags: Map<Flag, Int>) -> List<FlagLine> {
  var lines = flags.map((flag, seconds) => FlagLine {
    problem: flag.problem,
    program: flag.program,
    piece: flag.piece,
    seconds,
  })

  lines.sort_by_int(line => -line.seconds)
  lines
}
