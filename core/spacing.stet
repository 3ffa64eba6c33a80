// Whitespace as XPath has it. Stet's own `trim` and `words` would count a form feed too.

const whitespace = ascii_set(" \t\r\n")

// Whether splitting at whitespace could give this as a piece.
pub fn is_one_word(text: Str) -> Bool { not text.is_empty() and text.find_in(whitespace) is none }
