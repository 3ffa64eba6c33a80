// Builds very long queries, as a program that loops over its data would. A call that copied the
// query so far would make this take many minutes.

import xpath { Namespace, attribute, child, here }

const count = 200_000
const depth = 100_000
const side_count = 1_000

// Each of these takes about a tenth of a second.
const time_limit = 10s

fn main() -> u8 {
  results = [
    check("steps", steps, "a/a/", 2 * count - 1),
    check("conditions", conditions, "a[b][1][b]", 6 * count + 1),
    check("descendant positions", descendant_positions, ".//a[b][1][b]", 6 * count + 4),
    check("last positions", last_positions, "((((", 10 * count + 1),
    check("branches", branches, "a | a | ", 4 * count - 3),
    check("alternatives", alternatives, "@n = 1 or ", 10 * count - 4),
    check("merged branches", merged_branches, "*[self::a or ", 11 * count + 2),
    check("continuations", continuations, "a/a/", 2 * count - 1),
    check("continued positions", continued_positions, "a/b[.][.]", 3 * count + 3),
    check("quotation marks", quotation_marks, `concat("'", '"', `, 10 * count + 6),
    check("namespaces", namespaces, "ns:a/ns2:a/", 11 * count - 111_107),
    check("numbered prefixes", numbered_prefixes, "p40001:a/p40002:a/", 739_994),
    check("list", list, "contains('|a0|a1|", 1_489_070),
    check("list of separators", list_of_separators, "contains('|-", 4_849_796),
    check("search with options", search_with_options, "contains(translate(", 2 * count + 74),
    check("long sides", long_sides, "a/a/", 6 * count + 20),
    check("sides", sides, "a | self::node()[not(a)]/a | ", 2_018_980),
    check("nested unions", nested_unions, "a | (a | (a | ", 8 * depth - 1),
    check("long backward path", long_backward_path, "a[((ancestor::a)/././", 2 * count + 26),
    check("name of a long path", name_of_long_path, "name((.//*/*/*/", 2 * count + 15),
    check("deep comparison", deep_comparison, "a | self::node()[not(a)]/a[not(", 5 * depth + 44),
    check("nesting", nesting, "not(not(", 5 * depth + 6),
  ]

  if results.all(passed => passed) { 0 } else { 1 }
}

fn check(what: Str, make: fn() -> xpath.Query fails xpath.Problem, start: Str, size: Int) -> Bool {
  began = Clock.monotonic()
  expression = make().expression
  took = Clock.monotonic() - began
  Console.print("{what}: {expression.size} bytes in {took}")
  expression.starts_with(start) and expression.size == size and took < time_limit
}

fn steps() -> xpath.Query {
  var path = here()
  for _ in 0..count { path = path.child("a") }
  path.build()
}

fn conditions() -> xpath.Query {
  var path = child("a")
  for _ in 0..count { path = path.filter(child("b").exists()).first(:per_parent) }
  path.build()
}

fn descendant_positions() -> xpath.Query {
  var path = xpath.descendant("a")
  for _ in 0..count { path = path.filter(child("b").exists()).first(:per_parent) }
  path.build()
}

fn last_positions() -> xpath.Query {
  var path = child("a")
  for _ in 0..count { path = path.last(:overall) }
  path.build()
}

fn wide_union() -> xpath.Nodes {
  var path = child("a")
  for _ in 1..count { path = path.union(child("a")) }
  path
}

fn branches() -> xpath.Query { wide_union().build() }

fn merged_branches() -> xpath.Query { wide_union().first(:per_parent).build() }

fn alternatives() -> xpath.Query {
  var condition = attribute("n").equals(1)
  for _ in 1..count { condition = condition.or(attribute("n").equals(1)) }
  condition.build()
}

fn continuations() -> xpath.Query {
  var path = here()
  for _ in 0..count { path = path.then(child("a")) }
  path.build()
}

fn continued_positions() -> xpath.Query {
  var path = child("b")
  for _ in 0..count / 2 { path = path.filter(here().exists()) }
  for _ in 0..count / 2 { path = path.first(:overall) }
  child("a").then(path).build()
}

fn quotation_marks() -> xpath.Query { xpath.string(`'"`.repeat(count)).build() }

fn namespaces() -> xpath.Query {
  var path = here()
  for index in 0..count { path = path.child(Namespace("urn:{index}").name("a")) }
  path.build()
}

// The first half ask for just the prefixes that the second half would be given.
fn numbered_prefixes() -> xpath.Query {
  var path = here()
  half = count / 5
  for index in 1..=half {
    path = path.child(Namespace("urn:a{index}", "p{half + index}").name("a"))
  }

  for index in 1..=half { path = path.child(Namespace("urn:b{index}", "p").name("a")) }
  path.build()
}

fn list() -> xpath.Query {
  values = List.filled_by(count, index => " A{index}")
  here().ignoring_case().ignoring_spacing().is_one_of(values).build()
}

// These hold every separator that has up to 17 signs.
fn list_of_separators() -> xpath.Query {
  numbers = List.filled_by(1 << 17, index => index.to_radix(2, 17))
  values = numbers.map(digits => "|" + digits.replace("0", "-").replace("1", "+"))
  here().is_one_of(values).build()
}

fn search_with_options() -> xpath.Query {
  here().ignoring_case().ignoring_spacing().contains("A \t".repeat(count)).build()
}

fn long_sides() -> xpath.Query {
  var path = here()
  for _ in 0..count { path = path.child("a") }
  path.or_else(path).build()
}

fn sides() -> xpath.Query {
  var path = child("a")
  for _ in 1..side_count { path = path.or_else(child("a")) }
  path.build()
}

fn nested_unions() -> xpath.Query {
  var path = child("a")
  for _ in 0..depth { path = child("a").union(path.child("b")) }
  path.build()
}

fn long_backward_path() -> xpath.Query {
  var path = here().step(:ancestor, "a")
  for _ in 0..count { path = path.step(:self, xpath.any_node()) }
  child("a").filter(path.last(:overall).exists()).build()
}

fn name_of_long_path() -> xpath.Query {
  var path = xpath.descendant(xpath.any_name())
  for _ in 0..count { path = path.child(xpath.any_name()) }
  path.name().build()
}

fn deep_comparison() -> xpath.Query {
  var condition = here().equals(1)
  for _ in 0..depth { condition = condition.not() }
  child("a").or_else(child("a").filter(condition)).build()
}

fn nesting() -> xpath.Query {
  var condition = xpath.boolean(true)
  for _ in 0..depth { condition = condition.not() }
  condition.build()
}
