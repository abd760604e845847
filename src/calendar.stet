// Times on the air. A span of them counts whole seconds since 1970, in UTC.
import time
import ./timeline { Span }

pub const seconds_per_day = 86_400

// It's read with any offset, so one second has one value however it was written.
pub data Instant { second: Int }

pub Instant is Shown {
  fn text(self) -> Text { "{time.Timestamp.of(Moment.from_seconds(@second))}" }
}

pub Instant is FromText {
  misfit = "must be a time in whole seconds, as in 2026-10-05T09:00:00Z"

  fn read(text: Str) -> Instant? {
    (second, nanoseconds) = (time.Timestamp.parse(text) catch _ { return none }).to_parts()
    if nanoseconds == 0 { Instant { second } } else { none }
  }
}

// The seconds from the start of one day to the start of another, which are counted from 1970.
pub fn days(first: Int, end: Int) -> Span {
  Span { start: first * seconds_per_day, end: end * seconds_per_day }
}

expect Instant.read("1970-01-01T01:01:00+01:00") == Instant { second: 60 }
expect Instant.read("2026-10-05T09:00:00.5Z") is none
expect Instant.read("2026-10-05T09:00:00") is none
