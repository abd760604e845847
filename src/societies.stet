// The rights societies, and the share of a piece that each collects.
import server/store
import ./aliases { Aliases }
import ./division { are_good_shares, divide }
import ./music { Composer, Piece }
import ./placeholders { is_placeholder }
import ./shares { Hundredths, Share, whole }
import ./white_space { trimmed_range }

// Its name has one spelling, so `==` compares societies.
pub type Society { pub readonly name: Text }
pub Society is store.Row

// It gets what no real society can be given. Its name is a placeholder, so none of them has it.
pub const unknown = Society { name: "UNKNOWN" }

pub fn Society.named(text: Str) -> Society {
  chars = text.char_list()
  (start, end) = trimmed_range(chars)
  Society { name: Text.from_chars(chars[start..end]).upper_ascii() }
}

fn Society.of(composer: Composer) -> Society {
  name = composer.society else return unknown
  if is_placeholder(name) { unknown } else { Society.named(name) }
}

// The society's total of the first `count` composers' parts.
spec fn collected_by(
  society: Society,
  composers: [Composer],
  parts: [Hundredths],
  aliases: Aliases,
  count: Int,
) -> Int {
  if not 0 < count <= min(composers.size, parts.size) { return 0 }
  is_member = aliases.society_for(Society.of(composers[count - 1])) == society
  collected_by(society, composers, parts, aliases, count - 1)
    + if is_member { parts[count - 1] } else { 0 }
}

// Has just the societies whose share is above zero.
pub fn shares_of(piece: Piece, aliases: Aliases) -> Map<Society, Share> {
  claim result.values().sum(share => share.hundredths) == 10_000
  claim every _, share in result { share.hundredths > 0 }

  // No society gets any of a piece unless one of its own members wrote it.
  claim every society, _ in result {
    society == unknown
      or any composer in piece.composers { aliases.society_for(Society.of(composer)) == society }
  }

  claim if piece.composers.is_empty() or not are_good_shares(piece.composers) {
    result.get(unknown)?.hundredths == 10_000
  }

  // Each composer's part goes to just the society that their own stands for.
  claim if not piece.composers.is_empty() and divide(piece.composers) is some(parts) {
    every society: Society {
      (result.get(society)?.hundredths else 0)
        == collected_by(society, piece.composers, parts, aliases, parts.size)
    }
  }

  var shares = Map<Society, Share>()
  if not piece.composers.is_empty() and divide(piece.composers) is some(parts) {
    for index, part in parts {
      invariant every each: Society {
        (shares.get(each)?.hundredths else 0)
          == collected_by(each, piece.composers, parts, aliases, index)
      }

      if part == 0 { continue }
      society = aliases.society_for(Society.of(piece.composers[index]))
      shares.get_or_insert(society, Share { hundredths: 0 }).hundredths += part
    }
  } else {
    shares[unknown] = Share { hundredths: whole }
  }

  shares
}

pub proof fn unknown_gets_the_same(piece: Piece, aliases: Aliases) {
  claim if shares_of(piece, aliases) returns moved
      and shares_of(piece, Aliases()) returns plain
      and divide(piece.composers) returns _ {
    moved.get(unknown) == plain.get(unknown)
  }

  if divide(piece.composers) is some(parts) {
    unknown_collects_the_same(piece.composers, parts, aliases, parts.size)
  }
}

proof fn unknown_collects_the_same(
  composers: [Composer],
  parts: [Hundredths],
  aliases: Aliases,
  count: Int,
) {
  claim collected_by(unknown, composers, parts, aliases, count)
    == collected_by(unknown, composers, parts, Aliases(), count)

  if count > 0 {
    unknown_collects_the_same(composers, parts, aliases, count - 1)
  }
}
