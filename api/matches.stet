// The matches that XPath 1.0 has no function or operator for.
//
// None of them is written with `=`, since Java may throw an error for that inside `not(…)`.

part of xpath

// Every text ends with the empty string.
pub fn String.ends_with(self, suffix: any Textual) -> Boolean {
  claim if @expr.suits_any_node() and suffix.to_string().expr.suits_any_node() {
    result.expr.suits_any_node()
  }

  claim every mention in suffix.to_string().expr.mentions() { result.expr.mentions().has(mention) }

  wanted = suffix.to_string()

  // The engine has to measure even a plain suffix, since an emoji is two characters to Java.
  start = @length().minus(wanted.length()).plus(1)
  @substring_from(start).starts_with(wanted)
}

// True if the text, split at whitespace, has this piece. A plain word that's empty or holds
// whitespace is refused, and a computed one matches nothing.
pub fn String.has_word(self, word: any Textual) -> Boolean fails Problem {
  claim fails == (word.plain_text() is some(given) and spacing.is_empty_or_spaced(given))
  claim if succeeds and @expr.suits_any_node() and word.plain_text() is not none {
    result.expr.suits_any_node()
  }

  plain = word.plain_text() else return @has_computed_word(word.to_string())
  if not spacing.is_one_word(plain) { fail :invalid_word(plain) }
  @spaced_words().contains(" {plain} ")
}

// True if the text equals one of these values.
pub fn String.is_one_of(self, values: [Str]) -> Boolean {
  claim if @expr.suits_any_node() { result.expr.suits_any_node() }

  list = ValueList.of(values)

  // A text that holds the separator could match several values in a row.
  string(list.joined).contains(@between(list.separator)).and(@contains(list.separator).not())
}

// No other whitespace is left in the text, so only a space in the word could match there.
fn String.has_computed_word(self, word: String) -> Boolean {
  is_found = @spaced_words().contains(word.between(" "))
  is_found.and(word.differs_from("")).and(word.contains(" ").not())
}

// The text with just one space on each side of every word.
fn String.spaced_words(self) -> String { @normalize_space().between(" ") }

fn String.between(self, mark: Str) -> String { string(mark).concat(self).concat(mark) }

// Like `equals`, these are true if any one node's own text matches, and so false if there are none.
pub fn Nodes.contains(self, part: Str) -> Boolean { @any_passes(own_text().contains(part)) }

pub fn Nodes.starts_with(self, prefix: Str) -> Boolean {
  @any_passes(own_text().starts_with(prefix))
}

pub fn Nodes.ends_with(self, suffix: Str) -> Boolean { @any_passes(own_text().ends_with(suffix)) }

pub fn Nodes.has_word(self, word: Str) -> Boolean fails Problem {
  claim fails == spacing.is_empty_or_spaced(word)

  @any_passes(own_text().has_word(word))
}

pub fn Nodes.is_one_of(self, values: [Str]) -> Boolean { @any_passes(own_text().is_one_of(values)) }

fn own_text() -> String { here().string() }

// The check is a match on `own_text()`, so unlike a filter it never has to be refused.
fn Nodes.any_passes(self, take check: Boolean) -> Boolean {
  proved require check.expr.suits_any_node()
  claim result.expr.mentions() == @route.mentions() + (old check).expr.mentions()

  // The path keeps its own steps, conditions and scopes, and the check comes after them all.
  claim if @route is :context {
    result.expr == (old check).expr
  } else {
    result.expr is :call(:boolean, [:nodes(passed)])
      and passed.continues(@route, [Stage.keep(Condition { check: (old check).expr })])
  }

  if @route is :context { return check }

  condition = Condition { check: check.expr }
  passed: Route = if writer.misreads_further_condition(@route) {
    :group(@route, [condition])
  } else {
    @route.with_condition(condition)
  }

  Boolean { expr: :call(:boolean, [:nodes(passed)]) }
}
