// Runs random queries through libxml2, just as they're built, and compares what they yield with the
// model's answers.

import exec
import random
import ./support/batch { Case, Batch }
import ./support/document { random_document }
import ./support/drawing/choices { pick }
import ./support/drawing/families { Family }
import ./support/examples/all { add_examples }
import ./support/examples/parsing { add_whole_texts }

const document_count = 100
const queries_per_document = 600

fn main() -> u8 {
  var batch = Batch()
  add_general_queries(edit batch)
  if not has_enough(batch.cases) { return 1 }
  batch.add_families()
  batch.add_matches()
  add_examples(edit batch)

  batch.save("tmp/libxml_cases.txt")
  output = exec.output("python3 test/support/libxml.py tmp/libxml_cases.txt")
  if output == "skipped\n" { return 0 }

  var whole_texts = Batch()
  add_whole_texts(edit whole_texts)
  whole_texts.save("tmp/libxml_whole_texts.txt")
  unexpanded = exec.output("python3 test/support/libxml.py tmp/libxml_whole_texts.txt --unexpanded")

  results = [batch.agrees_with(output.lines()), whole_texts.agrees_with(unexpanded.lines())]
  if results.all(agrees => agrees) { 0 } else { 1 }
}

fn add_general_queries(edit batch: Batch) {
  var rng = random.new(Family.general.seed)
  for _ in 0..document_count {
    document = random_document(edit rng)
    starts = document.nodes_where(kind => kind is not :namespace)
    batch.open(document)
    for _ in 0..queries_per_document {
      recipe = Family.general.draw(edit rng)
      query = recipe.build() catch _ { continue }
      if depends_on_engine(query.expression) { continue }
      batch.add_recipe(document, recipe, query, pick(edit rng, starts))
    }
  }
}

// Each engine has its own order for namespace nodes, and libxml2 ignores a prefix on their axis. So
// it's only given the queries that use no prefix there, and go straight back to the element.
fn depends_on_engine(expression: Str) -> Bool {
  expression.split_text("namespace::").list()[1..].any(rest => {
    (test, after) = rest.cut('/')
    test.find_in(ascii_set(" []:")) is not none or not (after else "").starts_with("..")
  })
}

// A package that refused most calls, or a model that found nothing, would otherwise pass.
fn has_enough(cases: [Case]) -> Bool {
  tried = document_count * queries_per_document
  with_nodes = cases.count(case => case.expected.starts_with("nodes") and case.expected != "nodes ")
  Console.print("{tried} queries: {cases.size} are compared, and {with_nodes} select something")
  cases.size * 2 > tried and with_nodes > 7_500
}
