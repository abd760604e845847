// What stations, producers and programs are called. Each has one spelling, so `==` compares them.

pub type Name = Text
  where is_name(it), "must be 1 to 64 lower-case letters, digits, hyphens or underscores"

// The producer's name is part of the id, so no producer can take another's.
pub type ProgramId = Text
  where is_program_id(it), "must be a producer and a program in lower case, as in acme/jazz-12"

pub fn program_id(producer: Name, name: Name) -> ProgramId {
  claim producer_of(result) == producer

  "{producer}/{name}"
}

pub fn producer_of(program: Str) -> Str { program.cut('/').0 }

fn is_name(text: Str) -> Bool {
  1 <= text.size <= 64 and text.bytes.all(byte => byte is 'a'..='z' | '0'..='9' | '-' | '_')
}

fn is_program_id(text: Str) -> Bool {
  text.cut('/') is (producer, some(program)) and is_name(producer) and is_name(program)
}

expect Name.of("wxyz-2") is not none
expect ["", "WXYZ", "a/b", "a b"].all(text => Name.of(text) is none)
expect ProgramId.of("acme/jazz-12") is not none
expect ["jazz", "acme/", "/jazz", "a/b/c"].all(text => ProgramId.of(text) is none)
