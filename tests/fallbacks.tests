// The text of `or_else`, and what's refused around it. What it yields is left to
// random_queries.tests and the engines' scripts, and its longer forms to longer_forms.tests.

import xpath { Namespace, Nodes, attribute, child, descendant, here, root, text_node }

fn text_of(path: Nodes) -> Text { path.build().expression }

test "each branch of the second side starts with a gate" {
  (a, b, c) = (child("a"), child("b"), child("c"))
  expect text_of(a.or_else(b)) == "a | self::node()[not(a)]/b"
  expect text_of(a.or_else(here())) == "a | self::node()[not(a)]"
  expect text_of(a.or_else(b.union(c))) == "a | self::node()[not(a)]/b | self::node()[not(a)]/c"
  expect text_of(a.or_else(b.child("c").first(:overall))) == "a | (self::node()[not(a)]/b/c)[1]"
}

test "in a row of fallbacks, each side is written once more for each later side" {
  (a, b, c) = (child("a"), child("b"), child("c"))
  expect text_of(a.or_else(b).or_else(c))
    == "a | self::node()[not(a)]/b | self::node()[not(a | b)]/c"

  expect text_of(a.or_else(b.or_else(c)))
    == "a | self::node()[not(a)]/b | self::node()[not(a)]/self::node()[not(b)]/c"

  expect text_of(a.or_else(b.or_else(c)).or_else(child("d"))).ends_with("[not(a | b | c)]/d")
}

test "a fallback that was narrowed is tried as it is" {
  narrowed = child("a").or_else(child("b")).filter(attribute("x").exists())
  expect text_of(narrowed.or_else(child("c")))
    == "(a | self::node()[not(a)]/b)[@x] | self::node()[not((a | self::node()[not(a)]/b)[@x])]/c"
}

test "the first side is read from the current node, even if the second starts at the root" {
  (own, first, second) = (child("h1"), root().descendant("h1"), root().descendant("h2"))
  expect text_of(first.or_else(second)) == "//h1 | /self::node()[not(//h1)]//h2"
  expect text_of(first.or_else(own)) == "//h1 | self::node()[not(//h1)]/h1"
  expect text_of(own.or_else(second))
    == "h1 | self::node()[not(h1)]/ancestor-or-self::node()[not(..)]//h2"
}

test "the choice is made from each node that leads up to it" {
  (entries, date) = (root().descendant("e"), child("a").or_else(child("b")))
  expect text_of(entries.then(date)) == "//e/a | //e/self::node()[not(a)]/b"
  expect text_of(entries.filter(date.exists())) == "//e[a | self::node()[not(a)]/b]"
}

test "both sides' namespaces are bound" {
  query = child(Namespace("urn:a").name("a")).or_else(child(Namespace("urn:b").name("b"))).build()
  expect query.expression == "ns:a | self::node()[not(ns:a)]/ns2:b"
  expect query.namespaces == Map.of_pairs([("ns", "urn:a"), ("ns2", "urn:b")])
}

test "a fallback with a side from the root can't continue another path" {
  (own, shared) = (child("a"), root().child("b"))
  path = each(own.or_else(shared), shared.or_else(own), shared.or_else(shared), own.or_else(root()))
  expect child("e").then(path) fails :not_relative
  expect child("e").filter(path.exists()) succeeds
}

test "a side's overall position starts again from each node, or is refused" {
  (entries, a, b) = (child("e"), child("a"), child("b"))
  expect text_of(entries.then(a.or_else(b.first(:overall)))) == "e/a | e/self::node()[not(a)]/b[1]"

  deep = a.or_else(b.child("c").first(:overall))
  expect entries.then(deep) fails :inexpressible(:overall)
  expect text_of(root().then(deep)) == "/a | (/self::node()[not(a)]/b/c)[1]"
}

test "a position on a fallback counts in the side that was chosen" {
  (a, b) = (child("a"), child("b"))
  expect text_of(a.or_else(b).nth(2, :per_parent)) == "a[2] | self::node()[not(a)]/b[2]"
  expect text_of(a.or_else(b).nth(2, :overall)) == "(a | self::node()[not(a)]/b)[2]"
  expect text_of(a.or_else(b.union(child("c"))).filter(attribute("x").exists()).last(:per_parent))
    == "a[@x][last()] | self::node()[not(a)]/*[self::b or self::c][@x][last()]"

  expect a.or_else(here().parent()).first(:per_parent) fails :inexpressible(:per_parent)
}

test "from several nodes, the sides have to be parallel" {
  (tables, rows) = (root().descendant("table"), child("tbody").child("tr").or_else(child("tr")))
  expect text_of(tables.then(child("a").or_else(child("b"))).first(:per_parent))
    == "//table/a[1] | //table/self::node()[not(a)]/b[1]"

  expect tables.then(rows).first(:per_parent) fails :inexpressible(:per_parent)
  expect tables.then(rows.first(:per_parent)) succeeds
  expect tables.first(:overall).then(rows).first(:per_parent) succeeds
}

test "an overall position on a fallback of single steps starts again from each node" {
  (entries, a, b) = (child("e"), child("a"), child("b"))
  expect text_of(entries.then(a.or_else(b).first(:overall)))
    == "e/a[1] | e/self::node()[not(a)]/b[1]"

  other = each(b.child("c"), descendant("b"), b.first(:overall))
  expect entries.then(a.or_else(other).first(:overall)) fails :inexpressible(:overall)
}

test "a position on a fallback can pick an attribute back out of its ancestors" {
  (rising, other) = (attribute("id").step(:ancestor_or_self, xpath.any_node()), child("a"))
  either = each(rising.or_else(other), other.or_else(rising))
  expect either.first(:along_axis).child("b") fails :impossible(:attribute)
  expect either.last(:along_axis).child("b") succeeds
}

test "a condition before a position need only suit one side" {
  content = child(text_node()).or_else(child("b")).filter(attribute("x").exists())
  expect text_of(child("p").then(content.first(:per_parent)))
    == "p/text()[@x][1] | p/self::node()[not(text())]/b[@x][1]"

  near = here().step(:self, xpath.any_node()).or_else(here().parent())
  expect attribute("id")
    .then(near.filter(child("b").exists()).first(:along_axis)) fails :impossible(:attribute)
}

test "a gate isn't a step to count along" {
  itself = here().step(:self, "a").or_else(here())
  expect child("e").then(itself).first(:along_axis) fails :inexpressible(:along_axis)
}

test "a fallback's leaves are refused as a union's are" {
  (id, text, paragraph) = (attribute("id"), child(text_node()), child("p"))
  expect each(id.or_else(paragraph), paragraph.or_else(id)).child("b") fails :impossible(:attribute)
  expect id.then(each(here().or_else(paragraph), paragraph.or_else(here()))) fails :impossible(_)
  expect text.or_else(child(xpath.comment())).child("b") fails :impossible(:text)
  expect text.or_else(paragraph).child("b") succeeds
}
