// A composer's or a society's share of a piece.

// Shares are counted in hundredths of a percent.
pub const whole = 10_000
pub type Hundredths = Int where 0 <= it <= whole

type Percent = Decimal(2)

// It's sent and shown as text, and has one value however it was written.
pub data Share { hundredths: Hundredths }

pub Share is Shown {
  fn text(self) -> Text { Percent.units(@hundredths).text() }
}

pub Share is FromText {
  fn read(text: Str) -> Share? {
    // `Percent.read` alone would take a sign, an exponent, a bare point or more zeros.
    (units, decimals) = text.cut('.')
    if not is_digits(units) { return none }
    if decimals is some(digits) and (not is_digits(digits) or digits.size > 2) { return none }
    Share { hundredths: try Hundredths.of((try Percent.read(text)).units) }
  }
}

fn is_digits(text: Str) -> Bool {
  not text.is_empty() and text.bytes.all(byte => byte.is_digit())
}
