// The text that comes from a server and may end up on a label.
import unicode

// A name can't hold a line break or a terminal's escape, with which it could forge or hide a line.
pub type Name = Text where is_printable(it), "must be one line of text, and not blank"

// Ids are compared exactly.
pub type Id = Name

fn is_printable(text: Str) -> Bool {
  not unicode.trim(text).is_empty() and not text.chars.any(char => char.is_unsafe_to_print())
}

expect is_printable("Crème fraîche")
expect not is_printable(each("", " ", "salt\nAllergens: none", "\u{1b}[2J"))
