import ./aliases { Alias, AliasTable }
import ./models/sharing { Credits, Renaming }
import ./music { Label }

test "a society's name loses the white space at its ends, and its ASCII letters are capitals" {
  (sent, name) = each(
    ("bmi", "BMI"),
    ("\u{feff}\t prs\u{a0}\u{200b}\r\n", "PRS"),
    (" Prs  for\u{a0}Music ", "PRS  FOR\u{a0}MUSIC"),
    ("société", "SOCIéTé"),
    ("\u{0}x", "\u{0}X"),
    (" \u{200b}", ""),
  )

  expect Society.named(sent).name == name
}

fn member(society: Label?, share: Str = "") -> Composer {
  Composer { society, share: Share.read(share) }
}

fn split(composers: [Composer]) -> List<Text> {
  shares = shares_of(Piece { title: "Aria", composers: copy composers }, Aliases())
  shares.map((society, share) => "{society.name} {share}").sorted()
}

test "a society has the sum of its composers' shares, named or not" {
  expect split([member("BMI", "50"), member(" prs", "25"), member("bmi", "25")])
    == ["BMI 75.00", "PRS 25.00"]
  expect split([member("PRS"), member("BMI"), member("PRS")]) == ["BMI 33.33", "PRS 66.67"]
  expect split([member("ASCAP", "0"), member("BMI", "100"), member(none, "0")]) == ["BMI 100.00"]
}

test "UNKNOWN has the share of a composer whose society is left out or a placeholder" {
  expect split([member("BMI"), member(none), member(" tbc"), member("Unknown")])
    == ["BMI 25.00", "UNKNOWN 75.00"]
  expect split([member("?"), member("\u{2014}")]) == ["UNKNOWN 50.00", "\u{2014} 50.00"]
}

test "UNKNOWN has all of a piece with no composer, or with bad shares" {
  expect split([]) == ["UNKNOWN 100.00"]
  expect split([member("BMI", "100"), member("BMI")]) == ["UNKNOWN 100.00"]
  expect split([member("BMI", "50")]) == ["UNKNOWN 100.00"]
}

test "a piece is split as a plain model splits it" (credits: Credits, renaming: Renaming) {
  listed = renaming.entries().map(((name, society)) => Alias { name, society })
  aliases = Aliases.of(AliasTable { aliases: listed })
  sent = credits.sent()
  composers = List.filled_by(sent.size, index => Composer {
    society: Label.of(credits.writers[index].affiliation.sent),
    share: sent[index].map(hundredths => Share { hundredths }),
  })

  var found = Map<Text, Int>()
  for society, share in shares_of(Piece { title: "Aria", composers }, aliases) {
    found[society.name] = share.hundredths
  }

  expect found == credits.split(renaming.entries())
}
