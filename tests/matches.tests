// The text of each match. What it yields is left to random_queries.tests and the engines' scripts.

import xpath { Boolean, attribute, child, here, root }

fn text_of(condition: Boolean) -> Text { condition.build().expression }

test "the engine measures a suffix, whether it's plain or computed" {
  href = attribute("href").string()
  expect text_of(href.ends_with("😀"))
    == "starts-with(substring(@href, string-length(@href) - string-length('😀') + 1), '😀')"

  expect text_of(href.ends_with(attribute("k").string()))
    == "starts-with(substring(@href, string-length(@href) - string-length(@k) + 1), @k)"
}

test "a word is looked for between spaces" {
  class = attribute("class").string()
  expect text_of(class.has_word("btn"))
    == "contains(concat(' ', normalize-space(@class), ' '), ' btn ')"
  expect text_of(class.has_word(attribute("k").string()))
    == "contains(concat(' ', normalize-space(@class), ' '), concat(' ', @k, ' '))"
      + " and string(@k) != '' and not(contains(@k, ' '))"
}

test "a plain word that's empty or holds whitespace is refused" {
  word: Text = each("", "big btn", " btn", "btn\t", "a\rb", "\n")
  class = attribute("class").string()
  expect class.has_word(word) fails :invalid_word(word)
  expect attribute("class").has_word(word) fails :invalid_word(word)
  _ = class.has_word(xpath.string(word))
}

test "a word may hold any other kind of space" {
  word: Text = each("a\u{a0}b", "a\u{c}b", "\u{2003}")
  expect text_of(attribute("class").string().has_word(word)).ends_with("' {word} ')")
}

test "a list is one string, whatever its order and repeats" {
  values = each(["a", "b"].list(), ["b", "a", "b"].list())
  expect text_of(attribute("v").string().is_one_of(values))
    == "contains('|a|b|', concat('|', @v, '|')) and not(contains(@v, '|'))"
}

test "a list needs only two literals if no value holds both kinds of quotation mark" {
  expect text_of(attribute("v").string().is_one_of(["a'", `b"`, "c'", `d"`]))
    .starts_with(`contains(concat('|b"|d"|a', "'|c'|"), `)
}

test "an empty list doesn't excuse what's wrong with the text that's matched" {
  expect attribute("a").filter(xpath.child("b").string().is_one_of([])) fails :impossible(_)
  expect attribute("a")
    .filter(xpath.position().string().is_one_of([])) fails :position_without_scope
}

test "a match on nodes tests each of them, after the path's own conditions" {
  expect text_of(child("a").contains("x")) == "boolean(a[contains(., 'x')])"
  expect text_of(child("a").first(:per_parent).contains("x")) == "boolean(a[1][contains(., 'x')])"
  expect text_of(child("a").union(attribute("b")).starts_with("x"))
    == "boolean((a | @b)[starts-with(., 'x')])"

  expect root().child("a").filter(attribute("b").contains("x")).build().expression
    == "/a[@b[contains(., 'x')]]"

  expect text_of(here().contains("x")) == "contains(., 'x')"
}

test "a match on an attribute's children is refused" {
  expect attribute("a").filter(child("b").contains("x")) fails :impossible(:attribute)
  expect attribute("a").filter(child("b").is_one_of([])) fails :impossible(:attribute)
}

test "ignoring spacing changes the text and the search string alike" {
  expect text_of(here().ignoring_spacing().equals(" Sign\u{a0}\tin\u{c}\n"))
    == "not(normalize-space(translate(., '\u{a0}', ' ')) != 'Sign in\u{c}')"
}

test "a word is judged after its spacing is ignored, and reported as it was given" {
  class =
    each(attribute("class").ignoring_spacing(), attribute("class").string().ignoring_spacing())
  expect text_of(class.has_word("\u{a0}btn ")) == text_of(class.has_word("btn"))
  word: Text = each("", " \u{a0}", "big\u{a0}btn", " big  btn")
  expect class.has_word(word) fails :invalid_word(word)
}

test "ignoring case translates just the letters that are searched for" {
  expect text_of(attribute("href").ignoring_case().starts_with("Ab:"))
    == "boolean(@href[starts-with(translate(., 'AB', 'ab'), 'ab:')])"

  expect text_of(attribute("n").string().ignoring_case().contains("12")) == "contains(@n, '12')"
}

test "an option affects only its own match" {
  title = attribute("title").string()
  expect text_of(title.ignoring_case().contains("A").and(title.contains("B")))
    == "contains(translate(@title, 'A', 'a'), 'a') and contains(@title, 'B')"
}
