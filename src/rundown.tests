import ./music { Composer }

fn playing(piece: Piece, start: Int, end: Int, source: ProgramId = "p/show") -> Stretch {
  Stretch { span: Span { start, end }, sound: :music(Frozen.of(piece)), source }
}

fn with_details(title: Str) -> Piece {
  Piece { title, composers: [Composer { name: "A. Writer", society: "BMI" }] }
}

test "a piece listed twice is heard once, but a repeat and a crossfade are kept" {
  (theme, song) = (with_details("theme"), with_details("song"))
  rundown = Rundown.of([
    playing(theme, 20, 30),
    playing(theme, 0, 15),
    playing(theme, 5, 20, "p/other"),
    playing(song, 18, 25),
  ])

  expect rundown.pieces.items.map(item => "{item.span.start}-{item.span.end} {item.what.title}")
    == ["0-20 theme", "18-25 song", "20-30 theme"]
  expect rundown.flags.items.is_empty()
}

test "a flag says what's missing and whose list it is, and the piece is kept" {
  var duet = with_details("duet")
  duet.composers.push(Composer { name: "B. Writer" })
  rundown = Rundown.of([
    playing(Piece { title: "anon" }, 0, 10, "p/inner"),
    playing(Piece { title: "half", composers: [Composer { society: "BMI" }] }, 10, 20),
    playing(duet, 20, 30),
    Stretch { span: Span { start: 30, end: 40 }, sound: :unlisted("p/late"), source: "p/late" },
  ])

  expect rundown.pieces.items.size == 3
  expect rundown.flags.items.map(item => "{item.what.problem.name} {item.what.program}") == [
    "no_composer p/inner",
    "no_composer_name p/show",
    "no_composer_society p/show",
    "no_music_list p/late",
  ]
}
