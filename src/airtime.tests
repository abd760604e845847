type Small = Int where 0 <= it <= 12
data Entry { is_news: Bool, start: Small, extra: Small, from: Small }

fn Entry.airing(self) -> Airing {
  Airing {
    program: if @is_news { "p/news" } else { "p/jazz" },
    starts_at: Instant { second: @start },
    seconds: 1 + @extra,
    from: @from,
  }
}

test "entries clash if they disagree about some second" (entries: List<Entry>) {
  var on_air = Map<Int, Set<(Bool, Int)>>()
  for entry in entries {
    for elapsed in 0..=entry.extra {
      on_air.get_or_insert(entry.start + elapsed, Set()).add((entry.is_news, entry.from + elapsed))
    }
  }

  clash = find_clash(entries.map(entry => entry.airing()))
  expect (clash is not none) == on_air.any((_, claimed) => claimed.size > 1)
}

test "a duplicate of part of an airing doesn't hide a later clash" {
  whole = Entry { is_news: false, start: 0, extra: 9, from: 0 }.airing()
  part = Entry { is_news: false, start: 2, extra: 1, from: 2 }.airing()
  news = Entry { is_news: true, start: 9, extra: 0, from: 0 }.airing()
  expect find_clash([part, whole, whole]) is none
  expect find_clash([news, part, whole]) == (whole, news)
}
