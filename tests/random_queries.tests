// Makes random chains of calls, and compares each with what the model says of it. This needs
// nothing but Stet, while test/libxml.stet checks the same model against a real engine.

import random
import xpath { ResultType }
import /test/support/document { random_document }
import /test/support/engine
import /test/support/model
import /test/support/random_recipe { random_recipe }
import /test/support/reader
import /test/support/values { Value }

fn type_of(value: Value) -> ResultType {
  match value {
    :nodes(_) => :nodes
    :string(_) => :string
    :number(_) => :number
    :boolean(_) => :boolean
  }
}

test "an expression is XPath 1.0, and yields what its chain of calls describes" {
  set_time_limit(120s)
  var rng = random.new(each(0..100))
  document = random_document(edit rng)
  for _ in 0..300 {
    recipe = random_recipe(edit rng)
    query = recipe.build() catch _ { continue }
    term = reader.read(query.expression)
    context = rng.below(document.nodes.size)
    value = engine.run(document, term, query.namespaces, context)
    expected = model.work_out(document, recipe, context)
    expect (query.expression, value.describe()) == (query.expression, expected.describe())
    expect query.result_type == type_of(value)
    expect Set.of(query.namespaces.keys()) == Set.of(term.prefixes())
  }
}
