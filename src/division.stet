// How a piece is divided among its composers.
import ./music { Composer, Composers }
import ./shares { Hundredths, whole }

// How far the total of the shares that were sent may be from the whole.
const tolerance = 5

// The rule in the owner's terms. Shares are good if no composer has one, or if all do and they come
// to within 0.05 of 100.
pub spec fn are_good_shares(composers: [Composer]) -> Bool {
  (every composer in composers { composer.share is none })
    or ((every composer in composers { composer.share is not none })
      and 9_995 <= composers.sum(composer => sent_by(composer)) <= 10_005)
}

spec fn sent_by(composer: Composer) -> Int { composer.share?.hundredths else 0 }

// Returns the composers' shares in the order that they're listed, or none if they're bad.
pub fn divide(composers: Composers) -> List<Hundredths>? {
  claim (result is not none) == are_good_shares(composers)

  // Nothing is left over, and nothing is handed out twice.
  claim if result is some(parts) {
    parts.size == composers.size and (parts.is_empty() or parts.sum() == 10_000)
  }

  // Nobody gains or loses more than 0.05 by it, and a share of zero stays zero.
  claim if result is some(parts) {
    every index, composer in composers {
      if composer.share is some(sent) {
        (parts[index] - sent.hundredths).abs() <= if sent.hundredths == 0 { 0 } else { 5 }
      }
    }
  }

  // Only the first of the largest can differ from what was sent.
  claim if result is some(parts) {
    every index, composer in composers {
      if composer.share is some(sent) and parts[index] != sent.hundredths {
        every at, other in composers {
          sent_by(other) < sent.hundredths or (sent_by(other) == sent.hundredths and at >= index)
        }
      }
    }
  }

  // Without shares, nobody gets more than a hundredth over another, or less than a later one.
  claim if result is some(parts) and every composer in composers { composer.share is none } {
    every first in 0..parts.size {
      every later in first..parts.size { 0 <= parts[first] - parts[later] <= 1 }
    }
  }

  if composers.all(composer => composer.share is none) { return equal_shares(composers.size) }

  var sent = List<Hundredths>()
  for composer in composers { sent.push((try composer.share).hundredths) }
  made_whole(sent)
}

// The hundredths that are left over go one each to the first.
fn equal_shares(count: Size) -> List<Hundredths> {
  List.filled_by(count, index => whole / count + if index < whole % count { 1 } else { 0 })
}

// The first of the largest shares takes up a small difference.
fn made_whole(take shares: List<Hundredths>) -> List<Hundredths>? {
  difference = whole - shares.sum(share => Int(share))
  if difference.abs() > tolerance { return none }

  largest = shares.find_max_by(share => share) else panic("there's a share")
  shares[largest] += difference
  shares
}
