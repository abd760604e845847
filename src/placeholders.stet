// Texts that people write when they don't know a composer's name or society. README.md has the
// rule.

const words: List<List<Char>> =
  ["unknown", "n/a", "tba", "tbc", "tbd"].map(word => word.char_list())

// The rule in the owner's terms. It shares only the words with the code.
pub spec fn names_nobody(chars: [Char]) -> Bool {
  opaque

  (every char in chars { is_white(char) or is_control(char) or is_punctuation(char) })
    or any start: Int, end: Int { is_lone_word(chars, start, end) }
}

// One of the words runs from `start` to `end`, and all the rest is white space.
spec fn is_lone_word(chars: [Char], start: Int, end: Int) -> Bool {
  0 <= start <= end <= chars.size
    and words.has(chars[start..end].map(char => char.lower_ascii()))
    and every at, char in chars { start <= at < end or is_white(char) }
}

spec fn is_white(char: Char) -> Bool { is_blank_char(Int(char)) }
spec fn is_control(char: Char) -> Bool { Int(char) <= 0x1f or 0x7f <= Int(char) <= 0x9f }

spec fn is_punctuation(char: Char) -> Bool { char is '!'..='/' | ':'..='@' | '['..='`' | '{'..='~' }
