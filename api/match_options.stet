// Matches that ignore case or spacing. The search strings are put in a standard form here, which is
// why they have to be plain, and the engine is asked to do the same to the text.

part of xpath

// A string or some nodes, with the options for a match on them.
pub type Matcher { searched: Searched, ignores_case: Bool = false, ignores_spacing: Bool = false }

type Searched = string(String) | nodes(Nodes)

// Two characters match if Unicode's simple case folding makes them the same. Those above U+FFFF
// match only themselves.
pub fn Matcher.ignoring_case(take self) -> Matcher { Matcher { ..self, ignores_case: true } }

pub fn String.ignoring_case(self) -> Matcher {
  Matcher { searched: :string(self), ignores_case: true }
}

pub fn Nodes.ignoring_case(self) -> Matcher {
  Matcher { searched: :nodes(self), ignores_case: true }
}

// In the text and the search strings, a no-break space counts as whitespace, each run of whitespace
// becomes one space, and both ends are trimmed.
pub fn Matcher.ignoring_spacing(take self) -> Matcher { Matcher { ..self, ignores_spacing: true } }

pub fn String.ignoring_spacing(self) -> Matcher {
  Matcher { searched: :string(self), ignores_spacing: true }
}

pub fn Nodes.ignoring_spacing(self) -> Matcher {
  Matcher { searched: :nodes(self), ignores_spacing: true }
}

pub fn Matcher.equals(self, text: Str) -> Boolean {
  wanted = @standard_form(text)

  // Java may throw an error for `=` inside `not(…)`, but doesn't for `!=`.
  @applied(@standard_text([wanted]).differs_from(wanted).not())
}

pub fn Matcher.contains(self, part: Str) -> Boolean {
  wanted = @standard_form(part)
  @applied(@standard_text([wanted]).contains(wanted))
}

pub fn Matcher.starts_with(self, prefix: Str) -> Boolean {
  wanted = @standard_form(prefix)
  @applied(@standard_text([wanted]).starts_with(wanted))
}

pub fn Matcher.ends_with(self, suffix: Str) -> Boolean {
  wanted = @standard_form(suffix)
  @applied(@standard_text([wanted]).ends_with(wanted))
}

// The word is judged in its standard form, so " btn " is accepted if spacing is ignored.
pub fn Matcher.has_word(self, word: Str) -> Boolean fails Problem {
  wanted = @standard_form(word)
  if not spacing.is_one_word(wanted) { fail :invalid_word(word) }
  @applied(@standard_text([wanted]).has_word(wanted))
}

pub fn Matcher.is_one_of(self, values: [Str]) -> Boolean {
  wanted = values.map(value => @standard_form(value))
  @applied(@standard_text(wanted).is_one_of(wanted))
}

fn Matcher.standard_form(self, text: Str) -> Text {
  spaced: Text = if @ignores_spacing { spacing.normalized(text) } else { text }
  if @ignores_case { folding.folded(spaced) } else { spaced }
}

// The text that's matched, in its standard form as far as these search strings can tell.
fn Matcher.standard_text(self, wanted: [Str]) -> String {
  claim @searched is :string(_) or result.expr.suits_any_node()

  var text = match @searched {
    :string(whole) => whole
    :nodes(_) => own_text()
  }

  if @ignores_spacing {
    text = text.translate(spacing.no_break_space, " ").normalize_space()
  }

  if not @ignores_case { return text }

  cases = folding.translation_for(wanted)
  if cases.from.is_empty() { text } else { text.translate(cases.from, cases.to) }
}

fn Matcher.applied(self, take check: Boolean) -> Boolean {
  proved require @searched is :string(_) or check.expr.suits_any_node()

  match @searched {
    :string(_) => check
    :nodes(nodes) => nodes.any_passes(check)
  }
}
