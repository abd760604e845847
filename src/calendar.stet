// Times on the air. A span of them counts whole seconds since 1970, in UTC.
import time
import ./timeline { Span }

pub const seconds_per_day = 86_400

// It's read with any offset, so one second has one value however it was written.
pub data Instant { second: Int }

pub Instant is Shown {
  fn text(self) -> Text { "{time.Timestamp.of(Moment.from_seconds(@second))}" }
}

pub Instant is FromText {
  misfit = "must be a time in whole seconds, as in 2026-10-05T09:00:00Z"

  fn read(text: Str) -> Instant? {
    (second, nanoseconds) = (time.Timestamp.parse(text) catch _ { return none }).to_parts()
    if nanoseconds == 0 { Instant { second } } else { none }
  }
}

// The seconds from the start of one day to the start of another, which are counted from 1970.
pub fn days(first: Int, end: Int) -> Span {
  Span { start: first * seconds_per_day, end: end * seconds_per_day }
}

expect Instant.read("1970-01-01T01:01:00+01:00") == Instant { second: 60 }
expect Instant.read("2026-10-05T09:00:00.5Z") is none
expect Instant.read("2026-10-05T09:00:00") is none

pub type QuarterNumber = Int where 1 <= it <= 4
pub data Quarter { year: time.Year, number: QuarterNumber }
pub Quarter is Ordered

pub Quarter is Shown {
  fn text(self) -> Text { "{@year.zero_pad(4)}-Q{@number}" }
}

pub Quarter is FromText {
  misfit = "must be a quarter, as in 2026-Q4"

  fn read(text: Str) -> Quarter? {
    (year, number) = text.cut_text("-Q")
    if text.size != 7 or year.size != 4 { return none }
    Quarter {
      year: try time.Year.of(try year.to_u64()),
      number: try QuarterNumber.of(try (try number).to_u64()),
    }
  }
}

pub fn Quarter.span(self) -> Span {
  first = time.YearMonth { year: @year, month: 3 * @number - 2 }.first_day()
  last = time.YearMonth { year: @year, month: 3 * @number }.last_day()
  days(first.day_number(), last.day_number() + 1)
}

expect ["2026-Q0", "2026-Q5", "+026-Q1", "26-Q001", "2026"].all(text => Quarter.read(text) is none)

test "each day is in the quarter of its month, and in no other" (
  date: time.Date,
  number: QuarterNumber,
) {
  quarter = Quarter { year: date.year, number }
  day = days(date.day_number(), date.day_number() + 1)
  shared = quarter.span().overlap(day)
  expect if (date.month + 2) / 3 == number { shared == day } else { shared.is_empty() }
  expect Quarter.read("{quarter}") == quarter
}
