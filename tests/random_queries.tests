// Makes random chains of calls, and compares each with what the model says of it. This needs
// nothing but Stet, while test/libxml.stet checks the same model against a real engine.

import random
import xpath { ResultType }
import /test/support/document { random_document }
import /test/support/drawing/families { Family }
import /test/support/drawing/matches { match_recipe, text_document }
import /test/support/engine
import /test/support/misreading { misreadings }
import /test/support/model
import /test/support/reader
import /test/support/refusals { Reason, reason_for }
import /test/support/values { Value }

fn type_of(value: Value) -> ResultType {
  match value {
    :nodes(_) => :nodes
    :string(_) => :string
    :number(_) => :number
    :boolean(_) => :boolean
  }
}

test "an expression is XPath 1.0, and yields what its chain of calls describes" {
  set_time_limit(120s)
  var rng = random.new(each(0..100))
  document = random_document(edit rng)
  for family in Family.all.flat_map(family => List.filled(family.per_document, family)) {
    recipe = family.draw(edit rng)
    if not refusals.reasons(recipe).is_empty() { continue }

    query = recipe.build()
    term = reader.read(query.expression)
    context = rng.below(document.nodes.size)
    value = engine.run(document, term, query.namespaces, context)
    expected = model.work_out(document, recipe, context)
    expect (query.expression, value.describe()) == (query.expression, expected.describe())
    expect query.result_type == type_of(value)
    expect Set.of(query.namespaces.keys()) == Set.of(term.prefixes())
  }
}

test "a match is true just when comparing the texts says so" {
  set_time_limit(120s)
  var rng = random.new(each(200..250))
  document = text_document(edit rng)
  for _ in 0..200 {
    recipe = match_recipe(edit rng, document)
    if refusals.reasons(recipe).has(:invalid_word) {
      expect recipe.build() fails :invalid_word(_)
      continue
    }

    query = recipe.build()
    value = engine.run(document, reader.read(query.expression), query.namespaces, 1)
    expect (query.expression, value) == (query.expression, model.work_out(document, recipe, 1))
  }
}

test "a chain of calls is refused just when docs/rules.md says so, and for that reason" {
  set_time_limit(120s)
  var rng = random.new(each(100..110)), given = Set<Reason>(), wrong = List<Text>()
  for count in 0..15_000 {
    family: Family = if count < 10_000 { :general } else { :fallbacks }
    recipe = family.draw(edit rng)
    reasons = refusals.reasons(recipe)
    query = recipe.build() catch problem {
      reason = reason_for(problem) else panic("the names in a recipe are valid")
      if not reasons.has(reason) { wrong.push("{recipe} was refused: {problem}") }
      given.add(reason)
      continue
    }

    if not reasons.is_empty() { wrong.push("{recipe} was built as {query.expression}") }
  }

  expect wrong.min_by(report => report.size) == none
  expect given == Set.of(Reason.all)
}

test "an expression has none of the forms that libxml2 or Java misreads" {
  set_time_limit(120s)
  family = each(Family.all)
  var rng = random.new(113), misread = List<Text>()
  for _ in 0..10_000 {
    query = family.draw(edit rng).build() catch _ { continue }
    for misreading in misreadings(reader.read(query.expression)) {
      misread.push("{misreading}: {query.expression}")
    }
  }

  expect (misread.min_by(report => report.size) else "none") == "none"
}

// The text after each place where an expression has this part.
fn after_each(expression: Str, part: Str) -> List<Str> { expression.split_text(part).list()[1..] }

// Whether it has any of the long forms in section 2.5 of XPath 1.0. No string in a recipe has one.
fn has_long_form(expression: Str) -> Bool {
  ["child::", "attribute::"].any(form => expression.contains(form))
    or after_each(expression, "descendant-or-self::node()/").any(rest => {
      not rest.starts_with(".") or rest.starts_with("..")  // NOTES.md has the one exception.
    })
    or ["self::node()", "parent::node()"].any(step => {
      after_each(expression.replace("-or-self", "-or"), step).any(rest => not rest.starts_with("["))
    })
    or after_each(expression, "[position() = ").any(rest => {
      picked = rest.cut(']').0
      picked == "last()" or (picked.to_int() is some(index) and index != 1)
    })
    or has_needless_long_first(expression)
}

// `[position() = 1]` is only allowed where libxml2 would misread `[1]`.
fn has_needless_long_first(expression: Str) -> Bool {
  long = "[position() = 1]"
  parts = expression.split_text(long).list()
  for at in 1..parts.size {
    shortened = "{parts[..at].join(long)}[1]{parts[at..].join(long)}"
    if not misreadings(reader.read(shortened)).has(:branch_cut_short) { return true }
  }

  false
}

test "an expression uses each of XPath's abbreviations wherever it can" {
  set_time_limit(120s)
  family = each(Family.all)
  var rng = random.new(each(110..113)), long = List<Text>()
  for _ in 0..10_000 {
    query = family.draw(edit rng).build() catch _ { continue }
    if has_long_form(query.expression) { long.push(query.expression) }
  }

  expect long.min_by(expression => expression.size) == none
}

// With so few, the marks often meet each other and XPath's own punctuation.
table Fragment   | text: Str {
  apostrophe     | "'"
  quotation_mark | `"`
  separator      | ", "
  closing        | ")]"
  prefixed       | "ns:é"
  control        | "\u{0}\n"
}

test "a search string is read back letter for letter" (fragments: List<Fragment>, tail: Text) {
  text = fragments.map(fragment => fragment.text).join("") + tail
  query = xpath.string("<").concat(text).concat(">").build()
  var rng = random.new(0)
  value = engine.run(random_document(edit rng), reader.read(query.expression), query.namespaces, 0)
  expect value == :string("<{text}>")
  expect query.namespaces.is_empty()
}
