// The forms that are written longer for libxml2 and Java, and those like them that stay short.
// test/support/examples/longer_forms.stet has what they find.

import xpath {
  Nodes, any_name, any_node, attribute, child, descendant, here, last_position, position, root,
}

fn text_of(path: Nodes) -> Text { path.build().expression }

test "the first of a union is spelled out if a branch counts from the last" {
  (rule, last) = (child("hr"), child("p").last(:per_parent))
  but_last = child("p").filter_within(:per_parent, position().less_than(last_position()))
  expect text_of(rule.union(last).first(:overall)) == "(hr | p[last()])[position() = 1]"
  expect text_of(but_last.union(rule).first(:overall))
    == "(p[position() < last()] | hr)[position() = 1]"

  expect text_of(rule.union(last).step(:self, any_node()).first(:overall))
    == "((hr | p[last()])/.)[position() = 1]"
}

test "other positions on a union stay short" {
  (rule, last) = (child("hr"), child("p").last(:per_parent))
  expect text_of(rule.union(last).nth(2, :overall)) == "(hr | p[last()])[2]"
  expect text_of(rule.union(last).filter(attribute("x").exists()).first(:overall))
    == "(hr | p[last()])[@x][1]"

  expect text_of(rule.union(last.child("b")).first(:overall)) == "(hr | p[last()]/b)[1]"
  expect text_of(rule.union(child("a").filter(last.exists())).first(:overall))
    == "(hr | a[p[last()]])[1]"

  itself = each(here().last(:overall), here().step(:self, any_node()).last(:along_axis))
  expect text_of(rule.union(itself).first(:overall)) == "(hr | self::node()[last()])[1]"
  expect text_of(last.first(:overall)) == "(p[last()])[1]"
}

test "a union beside an operator is closed off" {
  (cells, key) = (child("th").union(child("td")), attribute("k"))
  expect cells.exists().and(key.exists()).build().expression == "boolean(th | td) and @k"
  expect key.exists().or(cells.exists()).build().expression == "@k or boolean(th | td)"
  expect cells.equals(key).build().expression == "(th | td)/. = @k"
  expect key.differs_from(cells).build().expression == "@k != (th | td)/."
}

test "a union anywhere else stays short" {
  cells = child("th").union(child("td"))
  expect text_of(child("tr").filter(cells.exists())) == "tr[th | td]"
  expect cells.exists().not().build().expression == "not(th | td)"
  expect cells.count().equals(2).build().expression == "count(th | td) = 2"
  expect cells.attribute("k").equals("x").build().expression == "(th | td)/@k = 'x'"
}

test "a condition on here() has a dot in front if descendants follow" {
  has_c = child("c").exists()
  start = each(here(), here().step(:self, any_node())).filter(has_c)
  expect text_of(start.descendant("b")) == "./self::node()[c]//b"
  expect text_of(start.step(:descendant_or_self, "b")) == "./self::node()[c]/descendant-or-self::b"

  anywhere = here().step(:descendant_or_self, any_node())
  expect text_of(anywhere.then(here().filter(has_c).descendant("b")))
    == "./descendant-or-self::node()[c]//b"
}

test "other conditions before a step stay short" {
  has_c = child("c").exists()
  expect text_of(here().filter(has_c).child("a").descendant("b")) == "self::node()[c]/a//b"
  expect text_of(here().step(:self, "a").filter(has_c).descendant("b")) == "self::a[c]//b"
  expect text_of(child("a").then(here().filter(has_c).descendant("b"))) == "a[c]//b"
}

test "the conditions before an overall last() go in parentheses" {
  marked = child("a").union(child("b")).filter(attribute("x").exists())
  but_last = marked.filter_within(:overall, position().less_than(last_position()))
  expect text_of(marked.last(:overall)) == "((a | b)[@x])[last()]"
  expect text_of(but_last.last(:overall).filter(child("c").exists()))
    == "(((a | b)[@x])[position() < last()])[last()][c]"
}

test "any other last() stays short" {
  (items, is_marked) = (root().descendant("li"), attribute("x").exists())
  expect text_of(items.last(:overall)) == "(//li)[last()]"
  expect text_of(items.last(:overall).filter(is_marked)) == "(//li)[last()][@x]"
  expect text_of(items.filter(is_marked).last(:overall)) == "(//li[@x])[last()]"
  expect text_of(items.filter(is_marked).last(:per_parent)) == "//li[@x][last()]"
  expect text_of(items.first(:overall).filter(child("a").last(:per_parent).exists()))
    == "(//li)[1][a[last()]]"
}

test "a backward path's first step goes in parentheses where Java would lose its last overall" {
  above = here().step(:ancestor, "a")
  inherited = above.attribute("lang").last(:overall)
  expect text_of(child("p").filter(inherited.exists())) == "p[((ancestor::a)/@lang)[last()]]"
  expect text_of(inherited.union(child("b")).parent()) == "(((ancestor::a)/@lang)[last()] | b)/.."

  first_two = above.attribute("lang").filter_within(:overall, position().at_most(2))
  expect text_of(child("p").filter(first_two.step(:self, any_node()).last(:overall).exists()))
    == "p[(((ancestor::a)/@lang)[position() <= 2]/.)[last()]]"

  from_here = here().filter(child("c").exists()).then(above)
  expect text_of(from_here.last(:overall).last(:overall))
    == "(((self::node()[c])/ancestor::a)[last()])[last()]"
}

test "other backward paths stay short" {
  above = here().step(:ancestor, "a")
  inherited = above.attribute("lang").last(:overall)
  expect text_of(inherited.parent()) == "(ancestor::a/@lang)[last()]/.."
  expect text_of(inherited.union(child("b"))) == "(ancestor::a/@lang)[last()] | b"

  (path, text) = each(
    (above.last(:overall), "(ancestor::a)[last()]"),
    (above.attribute("lang").first(:overall), "(ancestor::a/@lang)[1]"),
    (above.child("b").last(:overall), "(ancestor::a/b)[last()]"),
    (above.parent().attribute("lang").last(:overall), "(ancestor::a/../@lang)[last()]"),
    (attribute("id").then(above).last(:overall), "(@id/ancestor::a)[last()]"),
  )

  expect text_of(child("p").filter(path.exists())) == "p[{text}]"
}

test "the last overall of a backward step is kept apart from a gate" {
  (a, above) = (child("a"), here().step(:ancestor, "b"))
  expect text_of(a.or_else(above.last(:overall)))
    == "a | ((self::node()[not(a)])/ancestor::b)[last()]"

  expect text_of(a.or_else(above.first(:overall))) == "a | (self::node()[not(a)]/ancestor::b)[1]"

  from_id = attribute("id").then(above).last(:overall)
  expect text_of(from_id.or_else(a.filter(from_id.exists())))
    == "(@id/ancestor::b)[last()]"
      + " | self::node()[not(((@id)/ancestor::b)[last()])]/a[(@id/ancestor::b)[last()]]"
}

test "a gate is closed off even where the same path stays short in a condition" {
  last = here().step(:ancestor, "b").child("c").last(:overall)
  expect text_of(child("a").or_else(last)) == "a | ((self::node()[not(a)])/ancestor::b/c)[last()]"
  expect text_of(root().descendant("p").filter(last.exists())) == "//p[(ancestor::b/c)[last()]]"
}

test "where Java would lose a fallback's last overall, a gate before a backward step is closed off" {
  (h1, h2) = (here().step(:ancestor, "h1"), here().step(:ancestor, "h2"))
  heading = h1.or_else(h2).last(:overall)
  expect text_of(child("p").filter(heading.exists()))
    == "p[(ancestor::h1 | (self::node()[not(ancestor::h1)])/ancestor::h2)[last()]]"

  expect text_of(heading) == "(ancestor::h1 | self::node()[not(ancestor::h1)]/ancestor::h2)[last()]"
  expect text_of(child("p").filter(h1.union(h2).last(:overall).exists()))
    == "p[(ancestor::h1 | ancestor::h2)[last()]]"

  expect text_of(child("p").filter(h1.or_else(root()).last(:overall).exists()))
    == "p[(ancestor::h1 | self::node()[not(ancestor::h1)]/ancestor-or-self::node()[not(..)])[last()]]"
}

test "a backward step that counts from the last goes in parentheses before a match" {
  (above, below) = (here().step(:ancestor, "a"), child("a"))
  expect above.last(:along_axis).contains("x").build().expression
    == "boolean((ancestor::a[last()])[contains(., 'x')])"

  expect above.first(:along_axis).contains("x").build().expression
    == "boolean(ancestor::a[1][contains(., 'x')])"

  expect below.last(:along_axis).contains("x").build().expression
    == "boolean(a[last()][contains(., 'x')])"

  expect text_of(above.last(:along_axis).filter(below.exists())) == "ancestor::a[last()][a]"
}

test "a name is asked of the first overall, where Java might come across another node sooner" {
  inside = root().descendant("a").child(any_name())
  expect inside.name().build().expression == "name((//a/*)[1])"
  expect inside.local_name().build().expression == "local-name((//a/*)[1])"
  expect inside.namespace_uri().build().expression == "namespace-uri((//a/*)[1])"
  expect here().descendant(any_name()).name().build().expression == "name((.//*)[1])"
  expect inside.string().build().expression == "string(//a/*)"

  prefixed = root().descendant("a").child(xpath.Namespace("urn:b").name("b"))
  expect prefixed.name().build().expression == "name((//a/ns:b)[1])"
  expect prefixed.local_name().build().expression == "local-name(//a/ns:b)"
}

test "any other name stays short" {
  (all, above) = (root().descendant("a"), here().step(:ancestor, any_name()))
  path = each(
    here(),
    here().parent(),
    child(any_name()).child(any_name()).attribute(any_name()),
    child(any_name()).parent(),
    attribute("id").then(above),
    above.attribute(any_name()),
    above.first(:along_axis).child(any_name()),
    all,
    all.child("b"),
    all.child(any_name()).first(:overall),
    all.first(:overall).child(any_name()),
    all.child(any_name()).union(above),
    root().descendant(xpath.Namespace("urn:b").name("b")),
    here().descendant(any_name()).first(:along_axis),
  )

  expect path.name().build().expression == "name({text_of(path)})"
}

test "the name of a fallback stays short" {
  all = root().descendant("a")
  expect all.child("z").or_else(all.child(any_name())).name().build().expression
    == "name(//a/z | /self::node()[not(//a/z)]//a/*)"
}

test "a comparison inside a call is kept from Java's inspection, on either side" {
  (a, is_other) = (child("a"), attribute("k").equals("x").not())
  (b, deep) = (child("b").filter(is_other), descendant("b").filter(is_other))
  expect text_of(a.or_else(b)) == "a | self::node()[not(a)]/b[not(@k = 'x') or false()]"
  expect text_of(deep.or_else(a))
    == ".//b[not(@k = 'x') or false()] | self::node()[not(.//b[not(@k = 'x') or false()])]/a"

  // These sides aren't parallel, so `then` makes a union of them.
  anywhere = here().step(:descendant_or_self, any_node())
  expect text_of(anywhere.then(b.or_else(a.child("c"))))
    == ".//b[not(@k = 'x') or false()] | .//self::node()[not(b[not(@k = 'x')])]/a/c"
}

test "so is one in a fallback that's in a condition, in a branch of a plain union" {
  either = child("a").or_else(child("b").filter(attribute("k").equals("x").not()))
  expect text_of(root().descendant("e").filter(either.exists()).union(child("z")))
    == "//e[a | self::node()[not(a)]/b[not(@k = 'x') or false()]] | z"
}

test "so is a comparison of the position" {
  later = child("b").filter_within(:per_parent, position().equals(1).not())
  expect text_of(child("a").or_else(later))
    == "a | self::node()[not(a)]/b[not(position() = 1) or false()]"
}

test "other comparisons stay short" {
  (a, is_x) = (child("a"), attribute("k").equals("x"))
  (b, deep) = (child("b").filter(is_x.not()), descendant("b").filter(is_x.not()))
  expect text_of(a.or_else(child("b").filter(is_x))) == "a | self::node()[not(a)]/b[@k = 'x']"
  expect text_of(b.or_else(a)) == "b[not(@k = 'x')] | self::node()[not(b[not(@k = 'x')])]/a"
  expect text_of(a.or_else(a.then(b))) == "a | self::node()[not(a)]/a/b[not(@k = 'x')]"
  expect text_of(a.or_else(a).filter(is_x.not())) == "(a | self::node()[not(a)]/a)[not(@k = 'x')]"
  expect text_of(a.or_else(a).union(deep)) == "a | self::node()[not(a)]/a | .//b[not(@k = 'x')]"
  expect text_of(a.union(deep)) == "a | .//b[not(@k = 'x')]"
}

test "a fallback is written around the engines' faults, as a union is" {
  (a, b) = (child("a"), child("b"))
  expect text_of(a.or_else(descendant("b"))) == "a | ./self::node()[not(a)]//b"
  expect a.or_else(b).equals("x").build().expression == "(a | self::node()[not(a)]/b)/. = 'x'"
  expect text_of(a.or_else(b.last(:per_parent)).first(:overall))
    == "(a | self::node()[not(a)]/b[last()])[position() = 1]"
}

test "a comparison is written the same, however the document will be parsed" {
  all = root().descendant("t")
  expect text_of(all.filter(here().equals("Acme Ltd"))) == "//t[. = 'Acme Ltd']"
  expect text_of(all.filter(here().string().equals("Acme Ltd"))) == "//t[string(.) = 'Acme Ltd']"
}
