// Runs random queries through libxml2, and compares what they yield with the model's answers.

import exec
import io
import random
import ./support/document { random_document }
import ./support/model
import ./support/random_recipe { random_recipe }

const document_count = 100
const queries_per_document = 500

data Case { xml: Text, context: Int, expression: Text, expected: Text }

fn main() -> u8 {
  var rng = random.new(1), cases = List<Case>(), input = ""
  for _ in 0..document_count {
    document = random_document(edit rng)
    input.add("document\t{document.xml}\n")
    for _ in 0..queries_per_document {
      recipe = random_recipe(edit rng)
      query = recipe.build() catch _ { continue }
      context = rng.below(document.nodes.size)
      bindings = query.namespaces.map((prefix, uri) => "{prefix}={uri}").join(" ")
      input.add("query\t{context}\t{query.expression}\t{bindings}\n")
      expected = model.work_out(document, recipe, context).describe()
      cases.push(Case { xml: document.xml, context, expression: query.expression, expected })
    }
  }

  io.make_folders("tmp")
  io.save("tmp/libxml_cases.txt", input)
  output = exec.output("python3 test/support/libxml.py tmp/libxml_cases.txt")
  if output == "skipped\n" { return 0 }
  if has_enough(cases) and agrees(cases, output.lines()) { 0 } else { 1 }
}

// A package that refused most calls, or a model that found nothing, would otherwise pass.
fn has_enough(cases: [Case]) -> Bool {
  tried = document_count * queries_per_document
  with_nodes = cases.count(case => case.expected.starts_with("nodes") and case.expected != "nodes ")
  Console.print("{tried} queries: {cases.size} were accepted, and {with_nodes} select something")
  cases.size * 2 > tried and with_nodes > 7_500
}

fn agrees(cases: [Case], answers: [Str]) -> Bool {
  var wrong = 0
  for index, case in cases {
    if answers[index] == case.expected { continue }
    wrong += 1
    Console.print("{case.expression} at node {case.context} of {case.xml}")
    Console.print("  yields [{answers[index]}], and not [{case.expected}]")
  }

  wrong == 0
}
