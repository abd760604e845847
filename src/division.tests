import ./shares { Share }

fn with_shares(sent: [Hundredths?]) -> Composers {
  sent.map(share => Composer { share: share.map(hundredths => Share { hundredths }) })
}

test "without shares, the hundredths left over go to those listed first" {
  expect divide(with_shares([none])) == [10_000]
  expect divide(with_shares([none; 3])) == [3_334, 3_333, 3_333]
  expect divide(with_shares([none; 7])) == [1_429, 1_429, 1_429, 1_429, 1_428, 1_428, 1_428]
}

test "the largest share takes up a difference of up to 0.05, and on a tie the first does" {
  expect divide(with_shares([9_995])) == [10_000]
  expect divide(with_shares([3_333, 3_333, 3_333])) == [3_334, 3_333, 3_333]
  expect divide(with_shares([2_000, 4_002, 4_003])) == [2_000, 4_002, 3_998]
  expect divide(with_shares([2_001, 4_002, 4_002])) == [2_001, 3_997, 4_002]
  expect divide(with_shares([0, 10_000, 5])) == [0, 9_995, 5]
}

test "shares are bad if they're further off, or if only some composers have one" {
  expect divide(with_shares([9_994])) is none
  expect divide(with_shares([2_000, 4_003, 4_003])) is none
  expect divide(with_shares([0, 0])) is none
  expect divide(with_shares([5_000, 5_000, none])) is none
  expect divide(with_shares([none, 10_000])) is none
}
