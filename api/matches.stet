// The matches that XPath 1.0 has no function for.
//
// None of them is written with `=`, since Java may throw an error for that inside `not(…)`.

part of xpath

pub fn String.ends_with(self, suffix: any Textual) -> Boolean {
  wanted = suffix.to_string()

  // The engine has to measure even a plain suffix, since an emoji is two characters to Java.
  start = @length().minus(wanted.length()).plus(1)
  @substring_from(start).starts_with(wanted)
}

// True if the text, split at whitespace, has this piece. A plain word that's empty or holds
// whitespace is refused, and a computed one matches nothing.
pub fn String.has_word(self, word: any Textual) -> Boolean fails Problem {
  plain = word.plain_text() else return @has_computed_word(word.to_string())
  if not spacing.is_one_word(plain) { fail :invalid_word(plain) }
  @spaced_words().contains(" {plain} ")
}

// True if the text equals one of these values.
pub fn String.is_one_of(self, values: [Str]) -> Boolean {
  list = ValueList.of(values)

  // A text that holds the separator could match several values in a row.
  string(list.joined).contains(@between(list.separator)).and(@contains(list.separator).not())
}

// No other whitespace is left in the text, so only a space in the word could match there.
fn String.has_computed_word(self, word: String) -> Boolean {
  is_found = @spaced_words().contains(word.between(" "))
  is_found.and(word.differs_from("")).and(word.contains(" ").not())
}

// The text with just one space on each side of every word.
fn String.spaced_words(self) -> String { @normalize_space().between(" ") }

fn String.between(self, mark: Str) -> String { string(mark).concat(self).concat(mark) }
