// Sets of whole seconds, kept as spans.

// The seconds from `start` up to, but not including, `end`. It's empty unless `start < end`.
pub data Span { start: Int, end: Int }

pub fn Span.is_empty(self) -> Bool { @end <= @start }

pub fn Span.overlap(self, other: Span) -> Span {
  Span { start: max(@start, other.start), end: min(@end, other.end) }
}

pub fn Span.shifted(self, by: Int) -> Span { Span { start: @start + by, end: @end + by } }

pub spec fn covers(spans: [Span], second: Int) -> Bool {
  any span in spans { span.start <= second < span.end }
}

// How long a span must have been running by some second. An age of 1 tells one span from two that
// touch, and so one play from a play and its repeat.
pub type Age = Int where 0 <= it <= 1

pub spec fn holds(spans: [Span], second: Int, age: Age) -> Bool {
  any span in spans { span.start + age <= second < span.end }
}

spec fn is_in_order(spans: [Span]) -> Bool {
  (every span in spans { span.start < span.end }) and every j in 0..spans.size {
    every i in 0..j { spans[i].end <= spans[j].start }
  }
}

// No second is in two of a timeline's spans.
pub type Timeline { pub readonly spans: List<Span> }
  claim is_in_order(@spans)

// Joins the spans that overlap. Those that only touch stay apart, as a piece and its repeat must.
pub fn Timeline.of(spans: [Span]) -> Timeline {
  claim every second: Int { covers(result.spans, second) == covers(spans, second) }
  claim every second: Int, age: Age {
    holds(result.spans, second, age) == holds(spans, second, age)
  }

  sorted = spans.sorted_by(span => span.start)
  var joined = List<Span>()
  for at, span in sorted {
    invariant every second: Int, age: Age {
      holds(joined, second, age) == holds(sorted[..at], second, age)
    }

    add_latest(edit joined, span)
  }

  Timeline { spans: joined }
}

fn add_latest(edit spans: List<Span>, span: Span) {
  proved require is_in_order(spans), every earlier in spans { earlier.start <= span.start }
  claim is_in_order(spans), every earlier in spans { earlier.start <= span.start }
  claim every second: Int, age: Age {
    holds(spans, second, age)
      == (holds(old spans, second, age) or span.start + age <= second < span.end)
  }

  if span.is_empty() { return }
  if spans.last() is some(last) and span.start < last.end {
    spans[spans.size - 1] = Span { start: last.start, end: max(last.end, span.end) }
  } else {
    spans.push(span)
  }
}

// The spans that reach into the window, found by binary search.
fn Timeline.near(self, window: Span) -> [Span] {
  claim is_in_order(result)
  claim every span in result { window.start < span.end and span.start < window.end }
  claim every second in window.start..window.end {
    covers(result, second) == covers(@spans, second)
  }

  rest = @spans[@spans.partition_point(span => span.end <= window.start)..]
  rest[..rest.partition_point(span => span.start < window.end)]
}

// The first span that ends after this second.
pub fn Timeline.next_span(self, second: Int) -> Span? {
  claim every later: Int {
    if second <= later and covers(@spans, later) { result is some(span) and span.start <= later }
  }

  @spans.get(@spans.partition_point(span => span.end <= second))
}

fn Timeline.seconds_outside(self, window: Span) -> Int {
  proved require window.start < window.end
  claim result == count_heard(window.start, window.end, [window], @spans)

  var total = 0, reached = window.start
  nearby = @near(window)
  for at, span in nearby {
    invariant has_reached(reached, nearby, at, window)
    invariant total == count_heard(window.start, reached, [window], @spans)

    part = span.overlap(window)
    proof all_heard(window.start, reached, part.start, [window], @spans)
    total += part.start - reached
    reached = part.end
  }

  proof all_heard(window.start, reached, window.end, [window], @spans)
  total + window.end - reached
}

// The seconds from `start` to `end` that were aired and not interrupted, counted one by one.
pub spec fn count_heard(start: Int, end: Int, aired: [Span], interrupted: [Span]) -> Int {
  decreases end - start
  claim result >= 0
  claim (result > 0)
    == any second in start..end { covers(aired, second) and not covers(interrupted, second) }

  if end <= start { return 0 }
  is_heard = covers(aired, end - 1) and not covers(interrupted, end - 1)
  count_heard(start, end - 1, aired, interrupted) + Int(is_heard)
}

pub fn seconds_heard(window: Span, aired: Timeline, interrupted: Timeline) -> Int {
  claim result == count_heard(window.start, window.end, aired.spans, interrupted.spans)

  if window.is_empty() { return 0 }
  var total = 0
  spec var reached = window.start
  nearby = aired.near(window)
  for at, span in nearby {
    invariant has_reached(reached, nearby, at, window)
    invariant total == count_heard(window.start, reached, aired.spans, interrupted.spans)

    part = span.overlap(window)
    proof none_heard(window.start, reached, part.start, aired.spans, interrupted.spans)
    total += interrupted.seconds_outside(part)
    spec reached = part.end
  }

  proof none_heard(window.start, reached, window.end, aired.spans, interrupted.spans)
  total
}

// A walk along the window has passed the first `done` spans, and hasn't entered the others.
spec fn has_reached(reached: Int, spans: [Span], done: Int, window: Span) -> Bool {
  window.start <= reached <= window.end and every i, span in spans {
    if i < done {
      min(span.end, window.end) <= reached
    } else {
      reached <= max(span.start, window.start)
    }
  }
}

pub proof fn none_heard(start: Int, middle: Int, end: Int, aired: [Span], cut: [Span]) {
  require start <= middle <= end
  require every second in middle..end { not covers(aired, second) or covers(cut, second) }
  decreases end - middle
  claim count_heard(start, end, aired, cut) == count_heard(start, middle, aired, cut)

  if middle < end { none_heard(start, middle, end - 1, aired, cut) }
}

proof fn all_heard(start: Int, middle: Int, end: Int, aired: [Span], cut: [Span]) {
  require start <= middle <= end
  require every second in middle..end { covers(aired, second) and not covers(cut, second) }
  decreases end - middle
  claim count_heard(start, end, aired, cut) == count_heard(start, middle, aired, cut) + end - middle

  if middle < end { all_heard(start, middle, end - 1, aired, cut) }
}
