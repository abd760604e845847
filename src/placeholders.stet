// Texts that people write when they don't know a composer's name or society. README.md has the
// rule.
import ./white_space { is_visible, trimmed_range }

const words: List<List<Char>> =
  ["unknown", "n/a", "tba", "tbc", "tbd"].map(word => word.char_list())

// The rule in the owner's terms. It shares only the words with the code.
pub spec fn names_nobody(chars: [Char]) -> Bool {
  opaque

  (every char in chars { is_white(char) or is_control(char) or is_punctuation(char) })
    or any start: Int, end: Int { is_lone_word(chars, start, end) }
}

// One of the words runs from `start` to `end`, and all the rest is white space.
spec fn is_lone_word(chars: [Char], start: Int, end: Int) -> Bool {
  0 <= start <= end <= chars.size
    and words.has(chars[start..end].map(char => char.lower_ascii()))
    and every at, char in chars { start <= at < end or is_white(char) }
}

spec fn is_white(char: Char) -> Bool { is_blank_char(Int(char)) }
spec fn is_control(char: Char) -> Bool { Int(char) <= 0x1f or 0x7f <= Int(char) <= 0x9f }

spec fn is_punctuation(char: Char) -> Bool { char is '!'..='/' | ':'..='@' | '['..='`' | '{'..='~' }

pub fn is_placeholder(text: Str) -> Bool {
  claim result == names_nobody(text.chars.remaining())

  chars = text.char_list()
  if not chars.any(could_spell_a_name) { return true }

  (start, end) = trimmed_range(chars)
  is_word = words.has(chars[start..end].map(char => char.lower_ascii()))
  prove is_word == is_lone_word(chars, start, end)

  // No word begins or ends with white space, so it can't be anywhere else.
  prove every from: Int, to: Int {
    if is_lone_word(chars, from, to) { from == start and to == end }
  }

  is_word
}

fn could_spell_a_name(char: Char) -> Bool {
  char is '0'..='9' | 'A'..='Z' | 'a'..='z' or (char > '\u{9f}' and is_visible(char))
}
