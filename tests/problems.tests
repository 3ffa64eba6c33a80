// The sentences that refusals print as.

import xpath { attribute, child, root }

fn sentence_for<T>(call: fn() -> T fails xpath.Problem) -> Text {
  _ = call() catch problem { return "{problem}" }
  "it wasn't refused"
}

test "a position below one says which is the first" {
  expect sentence_for(() => child("a").nth(0, :overall))
    == "there's no position 0, since the first is 1"
}

test "a path from the root says that it can't continue another" {
  expect sentence_for(() => child("a").then(root().child("b")))
    == "a path that starts at the root can't continue another"
}

test "a refused word is quoted" {
  expect sentence_for(() => attribute("class").has_word("a b"))
    == `"a b" isn't one word, since it's empty or holds whitespace`
}
