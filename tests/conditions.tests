import xpath { Query, attribute, child, here, root }

test "conditions are written in the order that they were added" {
  books = root().descendant("book").filter(attribute("id").equals("b1")).filter(child("a").exists())
  expect books.child("title").build().expression == "//book[@id = 'b1'][a]/title"
}

test "a search string is quoted wherever it's used" {
  awkward = `it's "so"`
  quoted = `concat("it's ", '"so"')`
  expect here().equals(awkward).build().expression == ". = {quoted}"
  expect here().string().contains(awkward).build().expression == "contains(., {quoted})"
  expect xpath.string(awkward).concat("!").build().expression == "concat({quoted}, '!')"
}

test "a dot is spelled out if it has a condition" {
  has_a = child("a").exists()
  expect here().filter(has_a).child("b").build().expression == "self::node()[a]/b"
  expect here().parent().filter(has_a).build().expression == "parent::node()[a]"
  expect root().filter(has_a).descendant("b").build().expression == "(/)[a]//b"
}

test "the root can't run into an operator" {
  expect root().exists().and(child("a").exists()).build().expression == "(/) and a"
}

test "and and or keep their grouping" {
  (a, b, c) = (child("a").exists(), child("b").exists(), child("c").exists())
  expect a.or(b).and(c).build().expression == "(a or b) and c"
  expect a.and(b).or(c).build().expression == "a and b or c"
  expect a.and(b.or(c)).build().expression == "a and (b or c)"
  expect a.or(b).or(c).not().build().expression == "not(a or b or c)"
}

test "comparing any node differs from comparing the first" {
  expect child("a").equals("x").build().expression == "a = 'x'"
  expect child("a").differs_from(child("b")).build().expression == "a != b"
  expect child("a").string().equals("x").build().expression == "string(a) = 'x'"
  expect child("a").string().differs_from(child("b").string()).build().expression
    == "string(a) != string(b)"
}

test "a query says what it yields" {
  expect child("a").build().result_type == :nodes
  expect child("a").string().build() is Query { expression: "string(a)", result_type: :string, .. }
  expect child("a").exists().build()
    is Query { expression: "boolean(a)", result_type: :boolean, .. }
}

test "each function of text has its XPath name" {
  a = child("a")
  expect a.string().starts_with("x").build().expression == "starts-with(a, 'x')"
  expect a.name().before(":").build().expression == "substring-before(name(a), ':')"
  expect a.namespace_uri().after("#").build().expression == "substring-after(namespace-uri(a), '#')"
  expect a.string().normalize_space().build().expression == "normalize-space(a)"
  expect a.local_name().translate("-", "").build().expression == "translate(local-name(a), '-', '')"
  expect a.string().concat("-").concat(a.string()).build().expression == "concat(a, '-', a)"
  expect a.exists().string().concat("!").build().expression == "concat(string(boolean(a)), '!')"
  expect xpath.has_language("en").build().expression == "lang('en')"
  expect xpath.boolean(true).or(xpath.boolean(false)).build().expression == "true() or false()"
}

test "a namespace that only a condition uses is bound" {
  href = xpath.Namespace("urn:link", "l").name("href")
  query = child("a").filter(attribute(href).string().contains("l:x")).build()
  expect query.expression == "a[contains(@l:href, 'l:x')]"
  expect query.namespaces == Map.of_pairs([("l", "urn:link")])
}
