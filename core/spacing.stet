// Whitespace as XPath has it. Stet's own `trim` and `words` would count a form feed too.

const whitespace = ascii_set(" \t\r\n")

pub const no_break_space = "\u{a0}"

// Whether splitting at whitespace could give this as a piece.
pub fn is_one_word(text: Str) -> Bool { not text.is_empty() and text.find_in(whitespace) is none }

// For claims, the words that have to be refused.
pub spec fn is_empty_or_spaced(word: Str) -> Bool {
  word.size == 0 or any byte in word.bytes { byte is ' ' | '\t' | '\r' | '\n' }
}

// Trims the text, and turns each run of whitespace and no-break spaces into one space.
pub fn normalized(text: Str) -> Text {
  spaced = text.replace(no_break_space, " ")
  spaced.split_in(whitespace).filter(piece => not piece.is_empty()).join(" ")
}
