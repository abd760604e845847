// What happens when in a program, kept so that an excerpt can skip what it leaves out.
import ./timeline { covers, Span, Timeline }

pub data Timed<T> { span: Span, what: T }

pub spec fn is_by_start<T: Copy + Owned>(items: [Timed<T>]) -> Bool {
  every j in 0..items.size {
    every i in 0..j { items[i].span.start <= items[j].span.start }
  }
}

// Some neighboring items, up to the index `next`, which are all over by the second `end`.
data Run { next: Size, end: Int }

// Items may overlap, and one may last the whole program, so a binary search wouldn't do. Instead,
// each item begins a run, and the runs nest like a tree's branches.
pub type Schedule<T: Copy + Owned> { pub readonly items: List<Timed<T>>, runs: List<Run> }
  claim is_by_start(@items), @runs.size == @items.size
  claim every at, run in @runs {
    at < run.next <= @items.size
      and every index in at..run.next { @items[index].span.end <= run.end }
  }

pub fn Schedule.of(take items: List<Timed<T>>) -> Schedule<T> {
  proved require is_by_start(items)
  claim identical(result.items, items)

  runs = List.filled_by(items.size, at => run_from(items, at))
  Schedule { items, runs }
}

// A run's length is the largest power of two that divides its first index.
fn run_from<T: Copy + Owned>(items: [Timed<T>], at: Size) -> Run {
  require at < items.size
  claim at < result.next <= items.size
  claim every index in at..result.next { items[index].span.end <= result.end }

  next = if at == 0 { items.size } else { min(at + (1 << at.trailing_zeros()), items.size) }
  var end = items[at].span.end
  for index in at..next { end = max(end, items[index].span.end) }

  Run { next, end }
}

pub spec fn is_left_out(span: Span, origin: Int, aired: [Span]) -> Bool {
  every second: Int {
    not (span.start <= second - origin < span.end and covers(aired, second))
  }
}

// The index of the next item after this one that may have been aired, in a broadcast that begins at
// `origin`. It's the size if there's none.
pub fn Schedule.next_to_try(self, at: Size, origin: Int, aired: Timeline) -> Size {
  require at < @items.size
  claim at < result <= @items.size
  claim every index in at + 1..result { is_left_out(@items[index].span, origin, aired.spans) }

  joined = aired.next_span(@items[at].span.start + origin) else return @items.size
  @first_ending_after(at + 1, joined.start - origin)
}

fn Schedule.first_ending_after(self, from: Size, second: Int) -> Size {
  require from <= @items.size
  claim from <= result <= @items.size
  claim every index in from..result { @items[index].span.end <= second }

  var at = from
  while at < @items.size and @items[at].span.end <= second {
    run = @runs[at]
    at = if run.end <= second { run.next } else { at + 1 }
  }

  at
}
