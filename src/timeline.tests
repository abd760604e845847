type Small = Int where 0 <= it <= 30

fn timeline(pairs: [(Small, Small)]) -> Timeline {
  Timeline.of(pairs.map(((start, end)) => Span { start, end }))
}

test "spans that overlap are joined, and spans that touch aren't" {
  joined = timeline([(9, 12), (0, 5), (3, 9), (4, 6), (20, 20), (0, 5)])
  expect joined.spans == [Span { start: 0, end: 9 }, Span { start: 9, end: 12 }]
}

test "interruptions that overlap are cut out once" {
  aired = timeline([(0, 10), (15, 30)])
  interrupted = timeline([(8, 17), (16, 18)])
  expect seconds_heard(Span { start: 5, end: 20 }, aired, interrupted) == 5
  expect seconds_heard(Span { start: 20, end: 5 }, aired, interrupted) == 0
  expect seconds_heard(Span { start: 0, end: 30 }, timeline([]), interrupted) == 0
}
