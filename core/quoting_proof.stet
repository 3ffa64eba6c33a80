// Describes what `quote` writes, and shows that XPath reads the text back from it.

part of quoting

pub spec fn quoted(text: [u8]) -> [u8] {
  if first_piece(text) == text.size {
    literal_for(text)
  } else {
    "concat(".bytes + arguments_for(text)
  }
}

// The text of each of its literals.
pub spec fn pieces(text: [u8]) -> List<List<u8>> {
  claim result.flat_map(piece => piece) == text
  decreases text.size

  size = first_piece(text)
  if size == text.size { [text] } else { [text[..size]] + pieces(text[size..]) }
}

spec fn first_piece(text: [u8]) -> Int {
  claim 0 <= result <= text.size
  claim result > 0 or text.size == 0
  claim not text[..result].has('\'') or not text[..result].has('"')

  max(text.find_or_end('\''), text.find_or_end('"'))
}

spec fn literal_for(piece: [u8]) -> [u8] {
  mark: u8 = if piece.has('\'') { '"' } else { '\'' }
  [mark] + piece + [mark]
}

spec fn arguments_for(text: [u8]) -> [u8] {
  decreases text.size

  size = first_piece(text)
  if size == text.size { return literal_for(text) + ")".bytes }
  literal_for(text[..size]) + ", ".bytes + arguments_for(text[size..])
}

proof fn literal_reads_back(piece: [u8], after: [u8]) {
  require not piece.has('\'') or not piece.has('"')
  claim literal_size(literal_for(piece) + after) == piece.size + 2
  claim (literal_for(piece) + after)[1..piece.size + 1] == piece
  claim (literal_for(piece) + after)[piece.size + 2..] == after
}

proof fn arguments_read_back(text: [u8]) {
  claim read_arguments(arguments_for(text)) is some(value) and value == text
  claim literal_size(arguments_for(text)) == first_piece(text) + 2
  claim first_piece(text) == text.size or arguments_for(text).size > first_piece(text) + 3
  decreases text.size

  size = first_piece(text)
  if size < text.size {
    after = ", ".bytes + arguments_for(text[size..])
    literal_reads_back(text[..size], after)
    arguments_read_back(text[size..])
  }
}

pub proof fn quoted_reads_back(text: [u8]) {
  claim read_string(quoted(text)) is some(value) and value == text

  if first_piece(text) < text.size { arguments_read_back(text) }
}

// In the middle of an expression, a quoted text adds just its own literals, and leaves none open.
pub proof fn reads_quoted(from: Reading, text: [u8]) {
  require from.state is :outside(_)
  claim from.after(quoted(text))
    == Reading { ..from, state: :outside([]), literals: from.literals + pieces(text) }

  if first_piece(text) == text.size {
    reads_piece(from, text)
  } else {
    reading.reads_plain(from, "concat(".bytes)
    reading.reads_in_parts(from, "concat(".bytes, arguments_for(text))
    reads_arguments(from.after("concat(".bytes), text)
  }
}

proof fn reads_arguments(from: Reading, text: [u8]) {
  require from.state is :outside(_)
  claim from.after(arguments_for(text))
    == Reading { ..from, state: :outside([]), literals: from.literals + pieces(text) }
  decreases text.size

  size = first_piece(text)
  literal = literal_for(text[..size])
  separator = if size == text.size { ")".bytes } else { ", ".bytes }
  reads_piece(from, text[..size])
  reading.reads_plain(from.after(literal), separator)
  if size < text.size {
    reading.reads_in_parts(from, literal + separator, arguments_for(text[size..]))
    reads_arguments(from.after(literal + separator), text[size..])
  }
}

proof fn reads_piece(from: Reading, piece: [u8]) {
  require from.state is :outside(_), not piece.has('\'') or not piece.has('"')
  claim from.after(literal_for(piece))
    == Reading { ..from, state: :outside([]), literals: from.literals + [piece] }

  reading.reads_literal(from, if piece.has('\'') { '"' } else { '\'' }, piece)
}
