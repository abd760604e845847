// The aliases by which each piece of a filing or a draft is divided.
import ./aliases { Aliases }
import ./music { Piece }
import ./societies { Society }
import ./tally { Tally }

// A piece that isn't in `pinned` follows `table`.
pub type PieceAliases { table: Aliases, pinned: Map<Frozen<Piece>, Frozen<Aliases>> }

pub fn PieceAliases.of(take table: Aliases) -> PieceAliases {
  PieceAliases { table, pinned: Map() }
}

pub fn PieceAliases.for_piece(self, piece: Frozen<Piece>) -> read Aliases {
  pinned = @pinned.get(piece) else return @table
  pinned.value
}

pub spec fn has_line(piece: Frozen<Piece>, pages: [Frozen<Tally>]) -> Bool {
  any page in pages { page.pieces.has(piece) }
}

// Has the pieces in these pages follow an earlier table.
pub fn PieceAliases.pin(edit self, pages: [Frozen<Tally>], take earlier: Aliases) {
  claim every piece: Frozen<Piece>, name: Society {
    @for_piece(piece).society_for(name)
      == if has_line(piece, pages) {
        earlier.society_for(name)
      } else {
        (old self).for_piece(piece).society_for(name)
      }
  }

  // Most quarters have one table throughout, so their lines needn't be read.
  if @pinned.is_empty() and earlier == @table { return }

  shared = Frozen.of(earlier)
  for page in pages {
    for piece, _ in page.pieces { @pinned[piece] = shared }
  }
}
