// Writes any text as an XPath 1.0 expression. A literal has no escapes, and ends at the first mark
// like the one that opened it. So text with both kinds of mark is cut into pieces for concat().

const apostrophe: u8 = '\''
const quotation_mark: u8 = '"'

pub fn quote(text: Str) -> Text {
  if piece_size(text) == text.size { return literal(text) }

  var out = "concat(", rest = text
  loop {
    size = piece_size(rest)
    out.add(literal(rest[..size]))
    if size == rest.size { return out + ")" }
    out.add(", ")
    rest = rest[size..]
  }
}

// Returns the size of the longest start of the text that lacks one of the two marks.
fn piece_size(text: Str) -> Size {
  max(text.find_or_end(apostrophe), text.find_or_end(quotation_mark))
}

fn literal(piece: Str) -> Text {
  if piece.has(apostrophe) { "\"{piece}\"" } else { "'{piece}'" }
}
