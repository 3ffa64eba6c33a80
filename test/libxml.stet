// Runs random queries through libxml2, and compares what they yield with the model's answers.

import exec
import io
import random
import ./support/document { pick, random_document }
import ./support/model
import ./support/random_recipe { random_recipe }

const document_count = 100
const queries_per_document = 600

data Case { xml: Text, context: Int, expression: Text, expected: Text }

fn main() -> u8 {
  var rng = random.new(1), cases = List<Case>(), input = ""
  for _ in 0..document_count {
    document = random_document(edit rng)
    starts = List
      .filled_by(document.nodes.size, node => node)
      .filter(node => document.nodes[node].kind is not :namespace)
    input.add("document\t{document.xml}\t{starts.map(node => "{node}").join(" ")}\n")
    for _ in 0..queries_per_document {
      recipe = random_recipe(edit rng)
      query = recipe.build() catch _ { continue }
      if depends_on_engine(query.expression) { continue }
      context = pick(edit rng, starts)
      bindings = query.namespaces.map((prefix, uri) => "{prefix}={uri}").join(" ")
      input.add("query\t{context}\t{without_shortcut(query.expression)}\t{bindings}\n")
      expected = model.work_out(document, recipe, context).describe()
      cases.push(Case { xml: document.xml, context, expression: query.expression, expected })
    }
  }

  io.make_folders("tmp")
  io.save("tmp/libxml_cases.txt", input)
  output = exec.output("python3 test/support/libxml.py tmp/libxml_cases.txt")
  if output == "skipped\n" { return 0 }
  if has_enough(cases) and agrees(cases, output.lines()) { 0 } else { 1 }
}

// Each engine has its own order for namespace nodes, and libxml2 ignores a prefix on their axis. So
// it's only given the queries that use no prefix there, and go straight back to the element.
fn depends_on_engine(expression: Str) -> Bool {
  expression.split_text("namespace::").list()[1..].any(rest => {
    (test, after) = rest.cut('/')
    test.find_in(ascii_set(" []:")) is not none or not (after else "").starts_with("..")
  })
}

// For `(a | b[last()])[1]`, libxml2 stops reading b once it has reached a, and then counts last()
// in what it read. The long form of [1] means the same, and is read in full.
fn without_shortcut(expression: Str) -> Text {
  if expression.cut_text(" | ") is (_, some(later)) and later.contains("last()") {
    return expression.replace(")[1]", ")[position() = 1]")
  }

  expression
}

// A package that refused most calls, or a model that found nothing, would otherwise pass.
fn has_enough(cases: [Case]) -> Bool {
  tried = document_count * queries_per_document
  with_nodes = cases.count(case => case.expected.starts_with("nodes") and case.expected != "nodes ")
  Console.print("{tried} queries: {cases.size} are compared, and {with_nodes} select something")
  cases.size * 2 > tried and with_nodes > 7_500
}

fn agrees(cases: [Case], answers: [Str]) -> Bool {
  var wrong = 0
  for index, case in cases {
    if answers[index] == case.expected { continue }
    wrong += 1
    Console.print("{case.expression} at node {case.context} of {case.xml}")
    Console.print("  yields [{answers[index]}], and not [{case.expected}]")
  }

  wrong == 0
}
