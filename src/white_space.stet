// White space, as NOTES.md defines it.

// It's false for the same characters that `Str.is_blank` allows.
pub fn is_visible(char: Char) -> Bool {
  not char.is_space() and char is not '\u{200b}'..='\u{200d}' | '\u{2060}' | '\u{feff}'
}

// Where the characters start and end, without the white space at their ends.
pub fn trimmed_range(chars: [Char]) -> (Size, Size) {
  claim result.0 <= result.1 <= chars.size
  claim every at, char in chars { result.0 <= at < result.1 or not is_visible(char) }
  claim result.0 == result.1 or (is_visible(chars[result.0]) and is_visible(chars[result.1 - 1]))

  start = chars.find_where(is_visible) else return (0, 0)
  last = chars.find_last_where(is_visible) else panic("some character is visible")
  (start, last + 1)
}
