fn tally(plays: [(Str, Str, Int)]) -> Tally {
  var built = Tally()
  for (title, station, seconds) in plays {
    built.add(Frozen.of(Piece { title }), station, Usage { plays: 1, seconds })
  }

  built
}

fn lines(of: Tally) -> List<Text> {
  var found = List<Text>()
  for piece, stations in of.pieces {
    for station, usage in stations {
      found.push("{piece.title} {station} {usage.plays} {usage.seconds}")
    }
  }

  found.sorted()
}

test "a supplement has what was added, shortened or withdrawn, and nothing else" {
  original =
    Frozen.of(tally([("same", "a", 9), ("cut", "a", 60), ("cut", "b", 60), ("gone", "a", 5)]))
  fresh =
    tally([("new", "b", 7), ("new", "b", 7), ("same", "a", 9), ("cut", "a", 45), ("cut", "b", 60)])
  supplement = still_to_file(fresh, [original])
  expect lines(supplement) == ["cut a 0 -15", "gone a -1 -5", "new b 2 14"]
  expect still_to_file(fresh, [original, Frozen.of(supplement)]).pieces.is_empty()
}

test "a tally's pages have each of its lines once" (plays: List<(u8, Bool, u8)>) {
  var whole = Tally()
  for (title, station, seconds) in plays {
    whole.add(Frozen.of(Piece { title: "{title}" }), "{station}", Usage { plays: 1, seconds })
  }

  pages = whole.pages(3)
  expect pages.all(page => 1 <= page.pieces.size <= 3)
  expect pages.flat_map(page => lines(page)).sorted() == lines(whole)
}
