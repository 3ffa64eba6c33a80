// Describes what `quote` writes, and shows that XPath reads the text back from it.

part of quoting

spec fn first_piece(text: [u8]) -> Int {
  claim 0 <= result <= text.size
  claim result > 0 or text.size == 0
  claim not text[..result].has('\'') or not text[..result].has('"')

  max(text.find_or_end('\''), text.find_or_end('"'))
}

spec fn literal_for(piece: [u8]) -> [u8] {
  mark: u8 = if piece.has('\'') { '"' } else { '\'' }
  [mark] + piece + [mark]
}

spec fn arguments_for(text: [u8]) -> [u8] {
  decreases text.size

  size = first_piece(text)
  if size == text.size { return literal_for(text) + ")".bytes }
  literal_for(text[..size]) + ", ".bytes + arguments_for(text[size..])
}

proof fn literal_reads_back(piece: [u8], after: [u8]) {
  require not piece.has('\'') or not piece.has('"')
  claim literal_size(literal_for(piece) + after) == piece.size + 2
  claim (literal_for(piece) + after)[1..piece.size + 1] == piece
  claim (literal_for(piece) + after)[piece.size + 2..] == after
}

proof fn arguments_read_back(text: [u8]) {
  claim read_arguments(arguments_for(text)) is some(value) and value == text
  claim literal_size(arguments_for(text)) == first_piece(text) + 2
  claim first_piece(text) == text.size or arguments_for(text).size > first_piece(text) + 3
  decreases text.size

  size = first_piece(text)
  if size < text.size {
    after = ", ".bytes + arguments_for(text[size..])
    literal_reads_back(text[..size], after)
    arguments_read_back(text[size..])
  }
}

proof fn quoted_reads_back(text: [u8]) {
  claim if first_piece(text) == text.size {
    read_string(literal_for(text)) is some(value) and value == text
  } else {
    read_string("concat(".bytes + arguments_for(text)) is some(value) and value == text
  }

  if first_piece(text) < text.size { arguments_read_back(text) }
}
