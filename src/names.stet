// The names that stations and producers go by. Each has one spelling, so they compare with `==`.

pub type Name = Text
  where is_name(it), "must be 1 to 64 lower-case letters, digits, hyphens or underscores"

fn is_name(text: Str) -> Bool {
  1 <= text.size <= 64 and text.bytes.all(byte => byte is 'a'..='z' | '0'..='9' | '-' | '_')
}

expect Name.of("wxyz-2") is not none
expect ["", "WXYZ", "a/b", "a b"].all(text => Name.of(text) is none)
