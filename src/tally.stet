// How much each station used each piece. A return is a tally, and so is a supplement, whose
// amounts may be negative.
import server/store
import ./music { Piece }

pub data Usage { plays: Int = 0, seconds: Int = 0 }

pub type Unit = plays | seconds

// It's grouped by piece, so that a piece's details are stored once however many stations play it.
pub type Tally { pub readonly pieces: Map<Frozen<Piece>, Map<Text, Usage>> = Map() }
  // A tally has no empty lines, so a difference lists only what differs.
  claim every _, stations in @pieces {
    stations.size > 0 and every _, usage in stations { usage != Usage {} }
  }

pub Tally is store.Row

pub fn Tally.new() -> Tally {
  claim result.pieces.is_empty()

  Tally {}
}

pub fn Tally.usage(self, piece: Frozen<Piece>, station: Str) -> Usage {
  stations = @pieces.get(piece) else return Usage {}
  stations.get(station) else Usage {}
}

pub fn Tally.is_empty(self) -> Bool {
  claim result == every piece: Frozen<Piece>, at: Text, unit: Unit { @amount(piece, at, unit) == 0 }

  proof {
    if @pieces.entry_list().first() is some(line) and line.value.entry_list().first() is some(at) {
      prove @amount(line.key, at.key, :plays) != 0 or @amount(line.key, at.key, :seconds) != 0
    }
  }

  @pieces.is_empty()
}

// The plays and seconds of all its pieces, at all stations.
pub fn Tally.total(self) -> Usage {
  var total = Usage {}
  for _, stations in @pieces {
    for _, usage in stations {
      total.plays += usage.plays
      total.seconds += usage.seconds
    }
  }

  total
}

pub spec fn Tally.amount(self, piece: Frozen<Piece>, station: Str, unit: Unit) -> Int {
  usage = @usage(piece, station)
  if unit is :plays { usage.plays } else { usage.seconds }
}

pub spec fn amount_in(
  pages: [Frozen<Tally>],
  piece: Frozen<Piece>,
  station: Str,
  unit: Unit,
) -> Int {
  pages.sum(page => page.amount(piece, station, unit))
}

pub spec fn Tally.is_part_of(self, whole: Tally) -> Bool {
  every piece: Frozen<Piece>, at: Text {
    not @pieces.has(piece) or @usage(piece, at) == whole.usage(piece, at)
  }
}

pub spec fn is_sum(total: Usage, first: Usage, second: Usage) -> Bool {
  total.plays == first.plays + second.plays and total.seconds == first.seconds + second.seconds
}

pub fn Tally.add(edit self, piece: Frozen<Piece>, station: Str, amount: Usage) {
  claim is_sum(@usage(piece, station), (old self).usage(piece, station), amount)
  claim every other: Frozen<Piece>, at: Text {
    (other == piece and at == station) or @usage(other, at) == (old self).usage(other, at)
  }

  before = @usage(piece, station)
  after = Usage { plays: before.plays + amount.plays, seconds: before.seconds + amount.seconds }
  edit stations = @pieces.get_or_insert(piece, Map())
  if after == Usage {} { _ = stations.swap_remove(station) } else { stations[station] = after }
  if stations.is_empty() { _ = @pieces.swap_remove(piece) }
}

fn Tally.subtract(edit self, other: Tally) {
  claim every piece: Frozen<Piece>, at: Text {
    is_sum((old self).usage(piece, at), @usage(piece, at), other.usage(piece, at))
  }

  for piece, stations in other.pieces {
    invariant every each: Frozen<Piece>, at: Text {
      done = if _rest.has(each) { Usage {} } else { other.usage(each, at) }
      is_sum((old self).usage(each, at), @usage(each, at), done)
    }

    @subtract_piece(piece, stations)
  }
}

fn Tally.subtract_piece(edit self, piece: Frozen<Piece>, stations: Map<Text, Usage>) {
  claim every each: Frozen<Piece>, at: Text {
    amount = if each == piece { stations.get(at) else Usage {} } else { Usage {} }
    is_sum((old self).usage(each, at), @usage(each, at), amount)
  }

  for station, usage in stations {
    invariant every each: Frozen<Piece>, at: Text {
      done = if each == piece and not _rest.has(at) {
        stations.get(at) else Usage {}
      } else {
        Usage {}
      }

      is_sum((old self).usage(each, at), @usage(each, at), done)
    }

    @add(piece, station, Usage { plays: -usage.plays, seconds: -usage.seconds })
  }
}

// What has to be filed next, for the filings to add up to a fresh calculation.
pub fn still_to_file(take fresh: Tally, filed: [Frozen<Tally>]) -> Tally {
  claim every piece: Frozen<Piece>, at: Text, unit: Unit {
    amount_in(filed, piece, at, unit) + result.amount(piece, at, unit)
      == fresh.amount(piece, at, unit)
  }

  var left = take fresh
  for filing in filed { left.subtract(filing) }

  left
}

// Divides the pieces, in order, among tallies that have at most `size` each.
pub fn Tally.pages(self, size: Size) -> List<Frozen<Tally>> {
  require size > 0
  claim every page in result { 1 <= page.pieces.size <= size }
  claim every piece: Frozen<Piece>, at: Text, unit: Unit {
    amount_in(result, piece, at, unit) == @amount(piece, at, unit)
  }

  // No line is divided between pages, or made up of lines that cancel out.
  claim every page in result { page.is_part_of(self) }

  var pages = List<Frozen<Tally>>(), page = Tally()
  for piece, stations in @pieces {
    invariant page.pieces.size < size,
      every each: Frozen<Piece> { not (page.pieces.has(each) and _rest.has(each)) }
    invariant page.is_part_of(self),
      every full in pages { 1 <= full.pieces.size <= size and full.is_part_of(self) }
    invariant every each: Frozen<Piece>, at: Text, unit: Unit {
      amount_in(pages, each, at, unit) + page.amount(each, at, unit)
        == if _rest.has(each) { 0 } else { @amount(each, at, unit) }
    }

    page.pieces[piece] = stations
    if page.pieces.size == size { pages.push(Frozen.of(replace(edit page, Tally()))) }
  }

  if not page.pieces.is_empty() { pages.push(Frozen.of(page)) }
  pages
}
