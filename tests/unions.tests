import xpath { attribute, child, descendant, here, root }

test "a union is flat" {
  expect child("a").union(child("b")).union(child("c").union(root())).build().expression
    == "a | b | c | /"
}

test "what follows a union applies to all of it" {
  either = child("a").union(child("b"))
  expect either.descendant("c").build().expression == "(a | b)//c"
  expect either.filter(child("c").exists()).build().expression == "(a | b)[c]"
  expect either.first(:overall).build().expression == "(a | b)[1]"
  expect either.count().build().expression == "count(a | b)"
  expect child("a").union(root()).exists().and(either.equals("x")).build().expression
    == "boolean(a | /) and (a | b)/. = 'x'"
}

test "the steps before a union are distributed over it" {
  books = root().descendant("book")
  people = child("author").union(descendant("editor"))
  expect books.then(people).build().expression == "//book/author | //book//editor"
  expect books.then(people.attribute("id")).build().expression
    == "(//book/author | //book//editor)/@id"

  expect books.then(people.filter(attribute("id").exists())).build().expression
    == "(//book/author | //book//editor)[@id]"
}

test "no branch is lost when a union is distributed" {
  branches = child("b").union(child("c")).union(here()).union(here().parent())
  expect child("a").then(branches).build().expression == "a/b | a/c | a | a/.."
}

test "a union can continue a union" {
  expect child("a").union(child("b")).then(child("c").union(here())).build().expression
    == "(a | b)/c | a | b"
}

test "distributing keeps each branch's own positions" {
  ends = child("td").first(:per_parent).union(child("td").last(:per_parent))
  expect descendant("tr").first(:overall).then(ends).build().expression
    == "(.//tr)[1]/td[1] | (.//tr)[1]/td[last()]"
}

test "a path that only filters adds its conditions" {
  expect child("a").then(here().filter(child("b").exists())).build().expression == "a[b]"
}

test "a path from the root can't continue another" {
  expect child("a").then(root().child("b")) fails :not_relative
  expect child("a").then(child("b").union(root())) fails :not_relative
  expect child("a").then(child("b").filter(root().child("c").exists())).build().expression
    == "a/b[/c]"
}

test "an overall position can follow one node, but isn't stretched over several" {
  first_cell = child("tr").child("td").first(:overall)
  tables = root().descendant("table")
  expect root().then(first_cell).build().expression == "(/tr/td)[1]"
  expect tables.last(:overall).then(first_cell).build().expression == "((//table)[last()]/tr/td)[1]"
  expect tables.then(first_cell) fails :inexpressible(:overall)
  expect tables.first(:per_parent).then(first_cell) fails :inexpressible(:overall)
}

test "a position counts the branches of a union together" {
  headings = root().descendant("h1").union(root().descendant("h2"))
  expect headings.first(:per_parent).build().expression == "//*[self::h1 or self::h2][1]"
  expect headings.filter(attribute("id").exists()).last(:per_parent).build().expression
    == "//*[self::h1 or self::h2][@id][last()]"

  content = child(xpath.text_node()).union(child("b").filter(attribute("id").exists()))
  expect child("p").then(content).first(:per_parent).build().expression
    == "p/node()[self::text() or self::b[@id]][1]"

  lists = here().step(:ancestor, "ol").union(here().step(:ancestor, "ul"))
  expect lists.first(:along_axis).build().expression == "ancestor::*[self::ol or self::ul][1]"
}

test "branches that can't be counted together are refused" {
  other = each(descendant("b"), child("b").child("c"), child("b").first(:per_parent), here())
  expect child("a").union(other).first(:per_parent) fails :inexpressible(:per_parent)
  expect attribute("a").union(attribute("b")).first(:per_parent) fails :inexpressible(:per_parent)
}

test "an overall position in one step starts again from each node" {
  rows = root().descendant("tr")
  expect rows.then(descendant("a").first(:overall)).build().expression == "//tr/descendant::a[1]"
  expect rows.then(child("th").union(child("td")).first(:overall)).build().expression
    == "//tr/*[self::th or self::td][1]"

  expect rows.then(here().step(:ancestor, "a").first(:overall)) fails :inexpressible(:overall)
  expect rows.then(descendant("a").last(:per_parent).first(:overall)) fails :inexpressible(:overall)
}
