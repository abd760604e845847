// Why adding up cues, a broadcast at a time, gives what a listener counts second by second.
part of playout

// The timelines are what the logs say of this broadcast.
spec fn is_tuned_in(listener: Listener, broadcast: Broadcast, aired: [Span], cut: [Span]) -> Bool {
  (every second: Int {
    covers(aired, second)
      == (listener.period.start <= second < listener.period.end
        and is_aired(listener.logs, broadcast, second))
  }) and every second: Int { covers(cut, second) == is_interrupted(listener.logs, second) }
}

spec fn amount(seconds: Int, unit: Unit) -> Int {
  if unit is :seconds { seconds } else { Int(seconds > 0) }
}

// The listener's count for just these broadcasts.
spec fn total_of(
  listener: Listener,
  broadcasts: [Broadcast],
  piece: Frozen<Piece>,
  unit: Unit,
) -> Int {
  opaque

  range_list(listener.period.start, listener.period.end)
    .count(second => counts_among(listener, broadcasts, piece, unit, second))
}

spec fn counts_among(
  listener: Listener,
  broadcasts: [Broadcast],
  piece: Frozen<Piece>,
  unit: Unit,
  second: Int,
) -> Bool {
  any broadcast in broadcasts { listener.counts(broadcast, piece, unit, second) }
}

// The listener's count for just these items of one broadcast, before the second `end`.
spec fn total_in(
  listener: Listener,
  broadcast: Broadcast,
  items: [Timed<Frozen<Piece>>],
  piece: Frozen<Piece>,
  unit: Unit,
  end: Int,
) -> Int {
  decreases end - listener.period.start
  claim if items.is_empty() { result == 0 }

  if end <= listener.period.start { return 0 }
  counts = listener.counts(broadcast, piece, unit, end - 1)
    and has_item(items, piece, end - 1 - broadcast.origin, 0)
  total_in(listener, broadcast, items, piece, unit, end - 1) + Int(counts)
}

// A second of an item counts by as much as it raises the item's amount.
proof fn second_of_item(
  listener: Listener,
  broadcast: Broadcast,
  rundown: Rundown,
  at: Int,
  aired: [Span],
  cut: [Span],
  unit: Unit,
  second: Int,
) {
  require rundown.follows(listener.catalog, broadcast.program), 0 <= at < rundown.pieces.items.size
  require is_tuned_in(listener, broadcast, aired, cut)
  require rundown.pieces.items[at].span.start
    <= second - broadcast.origin
    < rundown.pieces.items[at].span.end

  spec start = rundown.pieces.items[at].span.start + broadcast.origin
  claim Int(listener.counts(broadcast, rundown.pieces.items[at].what, unit, second))
    == amount(count_heard(start, second + 1, aired, cut), unit)
      - amount(count_heard(start, second, aired, cut), unit)

  piece = rundown.pieces.items[at].what
  prove every now in start..second + 1 {
    listener.hears(broadcast, :music(piece), now) == (covers(aired, now) and not covers(cut, now))
  }

  prove every earlier: Int {
    is_one_play(listener.catalog, broadcast, piece, earlier, second) == (start <= earlier)
  }
}

proof fn item_until(
  listener: Listener,
  broadcast: Broadcast,
  rundown: Rundown,
  at: Int,
  aired: [Span],
  cut: [Span],
  piece: Frozen<Piece>,
  unit: Unit,
  end: Int,
) {
  require rundown.follows(listener.catalog, broadcast.program), 0 <= at < rundown.pieces.items.size
  require is_tuned_in(listener, broadcast, aired, cut)
  decreases end - listener.period.start

  spec item = rundown.pieces.items[at]
  spec heard = count_heard(
    item.span.start + broadcast.origin,
    min(item.span.end + broadcast.origin, end),
    aired,
    cut,
  )
  claim total_in(listener, broadcast, rundown.pieces.items[..at + 1], piece, unit, end)
    == total_in(listener, broadcast, rundown.pieces.items[..at], piece, unit, end)
      + if item.what == piece { amount(heard, unit) } else { 0 }

  if end > listener.period.start {
    item_until(listener, broadcast, rundown, at, aired, cut, piece, unit, end - 1)
    position = end - 1 - broadcast.origin
    if item.what == piece and item.span.start <= position < item.span.end {
      second_of_item(listener, broadcast, rundown, at, aired, cut, unit, end - 1)
    }
  }
}

proof fn next_item(
  listener: Listener,
  broadcast: Broadcast,
  rundown: Rundown,
  at: Int,
  aired: [Span],
  cut: [Span],
) {
  require rundown.follows(listener.catalog, broadcast.program), 0 <= at < rundown.pieces.items.size
  require is_tuned_in(listener, broadcast, aired, cut)

  spec item = rundown.pieces.items[at]
  spec start = item.span.start + broadcast.origin
  spec stop = item.span.end + broadcast.origin
  spec end = listener.period.end
  claim every piece: Frozen<Piece>, unit: Unit {
    total_in(listener, broadcast, rundown.pieces.items[..at + 1], piece, unit, end)
      == total_in(listener, broadcast, rundown.pieces.items[..at], piece, unit, end)
        + if item.what == piece { amount(count_heard(start, stop, aired, cut), unit) } else { 0 }
  } by {
    item_until(listener, broadcast, rundown, at, aired, cut, piece, unit, end)
    if max(start, end) < stop { none_heard(start, max(start, end), stop, aired, cut) }
  }
}

// The items that an excerpt skips would have added nothing.
proof fn items_left_out(
  listener: Listener,
  broadcast: Broadcast,
  rundown: Rundown,
  from: Int,
  to: Int,
  aired: [Span],
  cut: [Span],
) {
  require rundown.follows(listener.catalog, broadcast.program)
  require is_tuned_in(listener, broadcast, aired, cut), 0 <= from <= to <= rundown.pieces.items.size
  require every at in from..to {
    is_left_out(rundown.pieces.items[at].span, broadcast.origin, aired)
  }

  decreases to - from

  spec end = listener.period.end
  claim every piece: Frozen<Piece>, unit: Unit {
    total_in(listener, broadcast, rundown.pieces.items[..to], piece, unit, end)
      == total_in(listener, broadcast, rundown.pieces.items[..from], piece, unit, end)
  }

  if from < to {
    items_left_out(listener, broadcast, rundown, from, to - 1, aired, cut)
    next_item(listener, broadcast, rundown, to - 1, aired, cut)
  }
}

proof fn broadcast_until(
  listener: Listener,
  done: [Broadcast],
  broadcast: Broadcast,
  rundown: Rundown,
  piece: Frozen<Piece>,
  unit: Unit,
  end: Int,
) {
  require rundown.follows(listener.catalog, broadcast.program)
  require not has_clash(listener.logs), not done.has(broadcast)
  decreases end - listener.period.start
  claim range_list(listener.period.start, end)
      .count(second => counts_among(listener, done + [broadcast], piece, unit, second))
    == range_list(listener.period.start, end)
        .count(second => counts_among(listener, done, piece, unit, second))
      + total_in(listener, broadcast, rundown.pieces.items, piece, unit, end)

  if end > listener.period.start {
    broadcast_until(listener, done, broadcast, rundown, piece, unit, end - 1)
    if listener.counts(broadcast, piece, unit, end - 1) {
      prove every other in done { not listener.counts(other, piece, unit, end - 1) } by {
        if is_aired(listener.logs, other, end - 1) {
          one_at_a_time(listener.logs, broadcast, other, end - 1)
        }
      }
    }
  }
}

proof fn next_broadcast(
  listener: Listener,
  done: [Broadcast],
  broadcast: Broadcast,
  rundown: Rundown,
) {
  require rundown.follows(listener.catalog, broadcast.program)
  require not has_clash(listener.logs), not done.has(broadcast)
  claim every piece: Frozen<Piece>, unit: Unit {
    total_of(listener, done + [broadcast], piece, unit)
      == total_of(listener, done, piece, unit)
        + total_in(listener, broadcast, rundown.pieces.items, piece, unit, listener.period.end)
  } by {
    broadcast_until(listener, done, broadcast, rundown, piece, unit, listener.period.end)
  }
}

proof fn all_broadcasts(listener: Listener, done: [Broadcast]) {
  require every broadcast: Broadcast, second: Int {
    if listener.period.start <= second < listener.period.end
        and is_aired(listener.logs, broadcast, second) {
      done.has(broadcast)
    }
  }

  claim every piece: Frozen<Piece>, unit: Unit {
    total_of(listener, done, piece, unit) == listener.total(piece, unit)
  } by {
    count_same(
      range_list(listener.period.start, listener.period.end),
      second => counts_among(listener, done, piece, unit, second),
      second => listener.counts_any(piece, unit, second),
    )
  }
}
