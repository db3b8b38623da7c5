// The names of analysts, companies and packets.

// A packet's name is part of a file's, and Linux limits those to 255 bytes.
const max_name_bytes = 200

// Capitals are ruled out so that "Acme" can't be mistaken for a company other than "acme".
pub type Name = Text
  where is_name(it),
    "has to be 1 to 200 of a-z, 0-9, '.', '_' and '-', and start with a letter or a digit"

fn is_name(text: Str) -> Bool {
  text.size <= max_name_bytes
    and text.get(0) is some('a'..='z' | '0'..='9')
    and text.bytes.all(byte => byte is 'a'..='z' | '0'..='9' | '.' | '_' | '-')
}

expect ["acme", "3m", "a.b_c-d"].all(text => is_name(text))
expect not ["", "Acme", "..", "-a", "a/b", "a b", "a\n", "é"].any(text => is_name(text))
expect is_name("a".repeat(200)) and not is_name("a".repeat(201))
