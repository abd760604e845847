const punctuation = "!\"#$%&'()*+,-./:;<=>?@[\\]^_`\{|}~"

test "one character is a placeholder just if it's white space, a control or ASCII punctuation" {
  for code in 0..0x11000 {
    char = Char.of(u32(code)) else continue
    text = "{char}"
    expect is_placeholder(text)
      == (text.is_blank() or text.has_controls() or punctuation.contains(text))
    expect is_placeholder("{char}n/a{char}") == text.is_blank()
  }
}

test "each word is a placeholder in any case, with any white space at its ends" {
  word = each("unknown", "UnKnOwN", "n/A", "TBA", "tbC", "Tbd")
  expect is_placeholder("{each("", " ", "\u{feff}\t")}{word}{each("", "\r\n", "\u{a0}\u{3000}")}")
}

expect is_placeholder("{punctuation} \u{0}\u{9f}\u{a0}")

test "nothing else is guessed at" {
  expect not is_placeholder(
    each("unknown?", "(tba)", "tbd\u{0}", "n / a", "na", "tba tba", "none", "anon", "\u{2014}", "0")
  )
}
