// Writes any text as an XPath 1.0 expression. A literal has no escapes, and ends at the first mark
// like the one that opened it. So text with both kinds of mark is cut into pieces for concat().

part quoting_proof

import ./reading { Reading }

const apostrophe: u8 = '\''
const quotation_mark: u8 = '"'

pub fn quote(text: Str) -> Text {
  claim read_string(result.bytes) is some(value) and value == text.bytes
  claim result.bytes == quoted(text.bytes)

  proof quoted_reads_back(text.bytes)
  if piece_size(text) == text.size { return literal(text) }

  var out = "concat(", rest = text
  loop {
    invariant out.bytes + arguments_for(rest.bytes) == "concat(".bytes + arguments_for(text.bytes)
    decreases rest.size

    size = piece_size(rest)
    out.add(literal(rest[..size]))
    if size == rest.size { return out + ")" }
    out.add(", ")
    rest = rest[size..]
  }
}

// Returns the size of the longest start of the text that lacks one of the two marks.
fn piece_size(text: Str) -> Size {
  claim result == first_piece(text.bytes)

  max(text.find_or_end(apostrophe), text.find_or_end(quotation_mark))
}

fn literal(piece: Str) -> Text {
  claim result.bytes == literal_for(piece.bytes)

  if piece.has(apostrophe) { "\"{piece}\"" } else { "'{piece}'" }
}

// The rest says how XPath 1.0 reads a string. It follows the grammar, and uses none of the above.

// Returns the value of a source that is just one literal, or one concat() of two or more.
pub spec fn read_string(source: [u8]) -> [u8]? {
  if literal_size(source) is some(size) {
    return if size == source.size { source[1..size - 1] } else { none }
  }

  if source.size < 7 or source[..7] != "concat(".bytes { return none }
  arguments = source[7..]
  if literal_size(arguments) == arguments.size - 1 { return none }
  read_arguments(arguments)
}

// Joins the values of literals that have commas between them, and a parenthesis at the very end.
spec fn read_arguments(source: [u8]) -> [u8]? {
  decreases source.size

  size = try literal_size(source)
  value = source[1..size - 1]
  rest = source[size..]
  if rest == ")".bytes { return value }
  if rest.size < 2 or rest[..2] != ", ".bytes { return none }
  value + try read_arguments(rest[2..])
}

// Returns the size of the literal that the source starts with, counting its marks.
spec fn literal_size(source: [u8]) -> Int? {
  claim if result is some(size) { 2 <= size <= source.size }

  mark = try source.first()
  if mark != '\'' and mark != '"' { return none }
  (try source[1..].find_where(byte => byte == mark)) + 2
}
