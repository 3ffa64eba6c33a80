// The text of each match. What it yields is left to random_queries.tests and the engines' scripts.

import xpath { Boolean, attribute }

fn text_of(condition: Boolean) -> Text { condition.build().expression }

test "the engine measures a suffix, whether it's plain or computed" {
  href = attribute("href").string()
  expect text_of(href.ends_with("😀"))
    == "starts-with(substring(@href, string-length(@href) - string-length('😀') + 1), '😀')"

  expect text_of(href.ends_with(attribute("k").string()))
    == "starts-with(substring(@href, string-length(@href) - string-length(@k) + 1), @k)"
}
