// Builds very long queries, as a program that loops over its data would. A call that copied the
// query so far would make this take many minutes.

import xpath { Namespace, attribute, child, here }

const count = 200_000
const depth = 100_000

fn main() -> u8 {
  results = [
    check("steps", steps, "a/a/", 2 * count - 1),
    check("conditions", conditions, "a[b][1][b]", 6 * count + 1),
    check("branches", branches, "a | a | ", 4 * count - 3),
    check("alternatives", alternatives, "@n = 1 or ", 10 * count - 4),
    check("merged branches", merged_branches, "*[self::a or ", 11 * count + 2),
    check("continuations", continuations, "a/a/", 2 * count - 1),
    check("quotation marks", quotation_marks, `concat("'", '"', `, 10 * count + 6),
    check("namespaces", namespaces, "ns:a/ns2:a/", 11 * count - 111_107),
    check("nesting", nesting, "not(not(", 5 * depth + 6),
  ]

  if results.all(passed => passed) { 0 } else { 1 }
}

fn check(what: Str, make: fn() -> xpath.Query fails xpath.Problem, start: Str, size: Int) -> Bool {
  began = Clock.monotonic()
  expression = make().expression
  Console.print("{what}: {expression.size} bytes in {Clock.monotonic() - began}")
  expression.starts_with(start) and expression.size == size
}

fn steps() -> xpath.Query {
  var path = here()
  for _ in 0..count { path = path.child("a") }
  path.build()
}

fn conditions() -> xpath.Query {
  var path = child("a")
  for _ in 0..count { path = path.filter(child("b").exists()).first(:per_parent) }
  path.build()
}

fn wide_union() -> xpath.Nodes {
  var path = child("a")
  for _ in 1..count { path = path.union(child("a")) }
  path
}

fn branches() -> xpath.Query { wide_union().build() }

fn merged_branches() -> xpath.Query { wide_union().first(:per_parent).build() }

fn alternatives() -> xpath.Query {
  var condition = attribute("n").equals(1)
  for _ in 1..count { condition = condition.or(attribute("n").equals(1)) }
  condition.build()
}

fn continuations() -> xpath.Query {
  var path = here()
  for _ in 0..count { path = path.then(child("a")) }
  path.build()
}

fn quotation_marks() -> xpath.Query { xpath.string(`'"`.repeat(count)).build() }

fn namespaces() -> xpath.Query {
  var path = here()
  for index in 0..count { path = path.child(Namespace("urn:{index}").name("a")) }
  path.build()
}

fn nesting() -> xpath.Query {
  var condition = xpath.boolean(true)
  for _ in 0..depth { condition = condition.not() }
  condition.build()
}
