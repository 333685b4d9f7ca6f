// The name of a person, a block or a sun.
pub type Name = Text where is_name(it), "must be 1 to 32 lower-case letters, digits or dashes"

fn is_name(text: Str) -> Bool {
  1 <= text.size <= 32 and text.bytes.all(c => c is 'a'..='z' | '0'..='9' | '-')
}
