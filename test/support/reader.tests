test "abbreviations stand for their long forms" {
  (short, long) = each(
    ("a/@b", "child::a/attribute::b"),
    ("//a[1]", "/descendant-or-self::node()/child::a[1]"),
    ("./..", "self::node()/parent::node()"),
  )

  expect read(short) == read(long)
}

test "operators group by precedence, and then from the left" {
  expect read("1 - 2 - 3 * -4 < 5 = 6 and 7 or 8")
    == read("(((((1 - 2) - (3 * (-4))) < 5) = 6) and 7) or 8")

  expect read("1 - 2 - 3") != read("1 - (2 - 3)")
}

test "a word is an operator only after an operand" {
  name: Term = :step(:context, :child, :name(none, "div"), [])
  expect read("div div div") == :binary("div", name, name)
}

test "a condition after parentheses isn't the last step's" { expect read("(a)[1]") != read("a[1]") }

test "what XPath 1.0 doesn't allow is refused" {
  source = each(
    "a/(b | c)",
    "a/(b)[1]",
    ".[a]",
    "..[a]",
    "/ and a",
    "/[a]",
    "'it''s'",
    "'a",
    "1e3",
    "*:a",
    "a/",
    "///a",
    "",
  )
  expect read(source) fails SyntaxError { .. }
}
