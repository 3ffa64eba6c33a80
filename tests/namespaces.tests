import xpath { Namespace, Nodes, attribute, child, here, root }

test "a query has the bindings that it uses, and no others" {
  atom = Namespace("http://www.w3.org/2005/Atom", "atom")
  query = root().child(atom.name("feed")).child(atom.any_name()).attribute("id").build()
  expect query.expression == "/atom:feed/atom:*/@id"
  expect query.namespaces == Map.of_pairs([("atom", "http://www.w3.org/2005/Atom")])
  expect child("feed").build().namespaces.is_empty()
}

test "two namespaces never share a prefix" {
  query = child(Namespace("urn:a").name("x")).child(Namespace("urn:b").name("x")).build()
  expect query.expression == "ns:x/ns2:x"
  expect query.namespaces == Map.of_pairs([("ns", "urn:a"), ("ns2", "urn:b")])
}

test "a numbered prefix avoids one that the caller chose" {
  query = child(Namespace("urn:a", "p").name("x"))
    .child(Namespace("urn:b", "p3").name("x"))
    .child(Namespace("urn:c", "p").name("x"))
    .build()

  expect query.expression == "p:x/p3:x/p4:x"
}

test "one namespace has one prefix" {
  query = child(Namespace("urn:a", "p").name("x")).child(Namespace("urn:a", "q").name("y")).build()
  expect query.expression == "p:x/p:y"
  expect query.namespaces.size == 1
}

test "XML's own namespace is always xml" {
  uri = "http://www.w3.org/XML/1998/namespace"
  query = attribute(Namespace(uri, each("xml", "ns")).name("lang")).build()
  expect query.expression == "@xml:lang"
  expect query.namespaces == Map.of_pairs([("xml", uri)])
}

test "a binding that XML forbids is refused" {
  expect Namespace("urn:a", each("xml", "xmlns")) fails :reserved_prefix(_)
  expect Namespace("urn:a", each("", "a:b", "a b")) fails :invalid_name(_)
  expect Namespace("") fails :empty_namespace
  expect Namespace("urn:a").name("a/b") fails :invalid_name(_)
}

test "the namespace of xmlns is refused with any prefix, and the refusal says why" {
  uri = "http://www.w3.org/2000/xmlns/"
  expect Namespace(uri, each("p", "xml", "xmlns", "")) fails :reserved_namespace(_)
  _ = Namespace(uri) catch problem {
    expect "{problem}" == "XML reserves the namespace {uri}"
    return
  }

  expect false
}

test "a name can be matched whatever its namespace" {
  query = root().descendant(xpath.in_any_namespace("svg")).build()
  expect query.expression == "//*[local-name() = 'svg']"
  expect query.namespaces.is_empty()
  expect xpath.in_any_namespace("svg:g") fails :invalid_name(_)
}

// With so few, they often clash with each other and with the numbered prefixes.
type Prefix = p | p2 | p3 | p4 | p23
type Uri = Int where 0 <= it < 6

test "each step's prefix is bound to that step's namespace" (steps: List<(Prefix, Uri)>) {
  var path = here().child("top")
  for (prefix, uri) in steps {
    path = path.child(Namespace("urn:{uri}", prefix.name).name("x"))
  }

  query = path.build()
  prefixes = query.expression.split('/').list()[1..].map(step => step.cut(':').0)
  expect prefixes.map(prefix => "{query.namespaces.get(prefix) else "unbound"}")
    == steps.map(((_, uri)) => "urn:{uri}")

  expect query.namespaces.size == Set.of(steps.map(((_, uri)) => uri)).size
}

test "branches are counted together though they prefer different prefixes for one namespace" {
  headers = root().descendant(Namespace("urn:html", "h").name("tr")).child("th")
  cells = root().descendant(Namespace("urn:html", "x").name("tr")).child("td")
  expect headers.union(cells).first(:per_parent).build().expression
    == "//h:tr/*[self::th or self::td][1]"
}

// Each place in a path where a namespace can be.
type Use = name | any_name | condition | argument | operand | branch | picked | overall_condition

fn using(take path: Nodes, use: Use, namespace: Namespace) -> Nodes {
  named = child(namespace.name("x"))
  match use {
    :name => path.then(named)
    :any_name => path.child(namespace.any_name())
    :condition => path.filter(named.exists())
    :argument => path.filter(named.string().contains("y"))
    :operand => path.filter(named.equals("y"))
    :branch => path.union(named).parent()
    :picked => path.descendant(namespace.name("x")).first(:overall)
    :overall_condition => path.last(:overall).filter(named.exists())
  }
}

test "a preferred prefix changes nothing but the spelling" (
  uses: List<(Use, Uri, Prefix, Prefix)>,
) {
  var left = child("top"), right = child("top")
  for (use, uri, left_prefix, right_prefix) in uses {
    left = using(left, use, Namespace("urn:{uri}", left_prefix.name))
    right = using(right, use, Namespace("urn:{uri}", right_prefix.name))
  }

  expect left.child("a").union(right.child("b")).first(:per_parent).build()
    == left.child("a").union(left.child("b")).first(:per_parent).build()
}

test "branches that differ in more than that aren't counted together" {
  (left_use, left_uri) = (each(Use.all), each("urn:a", "urn:b"))
  (right_use, right_uri) = (each(Use.all), "urn:a")
  if left_use == right_use and left_uri == right_uri { return }

  left = using(child("top"), left_use, Namespace(left_uri, "p")).child("a")
  right = using(child("top"), right_use, Namespace(right_uri, each("p", "q"))).child("b")
  expect left.union(right).first(:per_parent) fails :inexpressible(:per_parent)
}
