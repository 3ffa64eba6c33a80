// How XPath 1.0 finds the literals and the prefixes in an expression (section 3.7). This follows
// the standard and not the writer, and none of it is built.

pub spec type State =
  | outside(List<u8>)         // The part of a name that's been read, which may be empty.
  | after_colon(List<u8>)     // The name before the colon.
  | in_literal(u8, List<u8>)  // The mark that opened it, and its text so far.

pub spec data Reading { state: State, literals: List<List<u8>>, prefixes: List<List<u8>> }

pub spec fn read(source: [u8]) -> Reading {
  Reading { state: :outside([]), literals: [], prefixes: [] }.after(source)
}

pub spec fn Reading.after(self, source: [u8]) -> Reading {
  last = source.last() else return self
  @after(source[..source.size - 1]).after_byte(last)
}

spec fn Reading.after_byte(self, byte: u8) -> Reading {
  match @state {
    :outside(name) => Reading { ..self, state: state_after(name, byte) }
    :after_colon(_) if byte == ':' => Reading { ..self, state: :outside([]) }  // It was an axis.
    :after_colon(name) => Reading {
      ..self,
      state: state_after([], byte),
      prefixes: @prefixes + [name],
    }
    :in_literal(mark, text) if byte == mark => Reading {
      ..self,
      state: :outside([]),
      literals: @literals + [text],
    }
    :in_literal(mark, text) => Reading { ..self, state: :in_literal(mark, text + [byte]) }
  }
}

spec fn state_after(name: [u8], byte: u8) -> State {
  if byte is '\'' | '"' { return :in_literal(byte, []) }
  if byte == ':' { return :after_colon(name) }
  :outside(if is_name_byte(byte) { name + [byte] } else { [] })
}

pub spec fn is_name_byte(byte: u8) -> Bool {
  byte is 'a'..='z' | 'A'..='Z' | '0'..='9' | '_' | '-' | '.' | 128..=255
}

// It's read as one name, and has none of XPath's punctuation.
pub spec fn is_word(text: [u8]) -> Bool {
  text.size > 0 and every byte in text { is_name_byte(byte) }
}

// It can't start a literal or end a prefix.
pub spec fn is_plain(text: [u8]) -> Bool {
  every byte in text { byte is not '\'' | '"' | ':' }
}

pub proof fn reads_in_parts(from: Reading, first: [u8], second: [u8]) {
  claim from.after(first + second) == from.after(first).after(second)

  if second.size > 0 { reads_in_parts(from, first, second[..second.size - 1]) }
}

pub proof fn reads_plain(from: Reading, text: [u8]) {
  require from.state is :outside(_), is_plain(text)

  spec to = from.after(text)
  claim to.state is :outside(_) and to.literals == from.literals and to.prefixes == from.prefixes
  claim if text.last() is some(last) and not is_name_byte(last) { to.state == :outside([]) }

  if text.size > 0 { reads_plain(from, text[..text.size - 1]) }
}

proof fn reads_word(from: Reading, text: [u8]) {
  require from.state == :outside([]), every byte in text { is_name_byte(byte) }
  claim from.after(text) == Reading { ..from, state: :outside(text) }

  if text.size > 0 { reads_word(from, text[..text.size - 1]) }
}

pub proof fn reads_axis(from: Reading, axis: [u8]) {
  require from.state is :outside(_), is_plain(axis)
  claim from.after(axis + "::".bytes) == Reading { ..from, state: :outside([]) }

  reads_plain(from, axis)
}

pub proof fn reads_prefixed(from: Reading, prefix: [u8], local: [u8]) {
  require from.state == :outside([]), is_word(prefix), local.size > 0, is_plain(local)

  spec to = from.after(prefix + ":".bytes + local)
  claim to.state is :outside(_) and to.literals == from.literals
  claim to.prefixes == from.prefixes + [prefix]

  reads_word(from, prefix)
  start = prefix + [':'] + [local[0]]
  prove from.after(prefix + [':']) == Reading { ..from, state: :after_colon(prefix) }
  prove prefix + ":".bytes + local == start + local[1..]
  reads_in_parts(from, start, local[1..])
  reads_plain(from.after(start), local[1..])
}

pub proof fn reads_literal(from: Reading, mark: u8, text: [u8]) {
  require from.state is :outside(_), mark is '\'' | '"', not text.has(mark)
  claim from.after([mark] + text) == Reading { ..from, state: :in_literal(mark, text) }
  claim from.after([mark] + text + [mark])
    == Reading { ..from, state: :outside([]), literals: from.literals + [text] }

  if text.size > 0 { reads_literal(from, mark, text[..text.size - 1]) }
}
