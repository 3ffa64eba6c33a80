// Queries for a real engine, each with the answer that it has to give.

import io
import random
import xpath { Boolean, Nodes, Number, Query, String }
import ./document { Document, random_document }
import ./drawing/choices { pick }
import ./drawing/families { Family }
import ./drawing/matches { match_recipe, text_document }
import ./labels { Labeled }
import ./model
import ./recipe { Recipe }
import ./values { Value }

pub data Case { xml: Text, context: Int, expression: Text, expected: Text }

// `input` has the lines that libxml.py describes.
pub type Batch { pub readonly cases: List<Case> = [], input: Text = "", xml: Text = "" }

pub fn Batch.new() -> Batch { Batch {} }

// Later queries are run on this document.
pub fn Batch.open(edit self, document: Document) {
  @open_xml(document.xml, document.nodes_where(kind => kind is not :namespace))
}

fn Batch.open_xml(edit self, xml: Str, numbers: [Int]) {
  @xml = xml
  @input.add("document\t{xml}\t{numbers.map(node => "{node}").join(" ")}\n")
}

// The model says what the answer is.
pub fn Batch.add_recipe(edit self, document: Document, recipe: Recipe, query: Query, context: Int) {
  @add(query, context, model.work_out(document, recipe, context))
}

// Adds each family that both engines have to get right.
pub fn Batch.add_families(edit self) {
  for family in Family.all {
    if family.avoids_faults { @add_family(family) }
  }
}

// It draws 25,000 chains of calls, and keeps those that aren't refused.
fn Batch.add_family(edit self, family: Family) {
  var rng = random.new(family.seed)
  for _ in 0..50 {
    document = random_document(edit rng)
    starts = document.nodes_where(kind => kind is :element)
    @open(document)
    for _ in 0..500 {
      recipe = family.draw(edit rng)
      query = recipe.build() catch problem {
        if family.may_have(problem) { continue }
        fail problem
      }

      @add_recipe(document, recipe, query, if rng.chance(0.5) { 1 } else { pick(edit rng, starts) })
    }
  }
}

pub fn Batch.add_matches(edit self) {
  var rng = random.new(3)
  for _ in 0..100 {
    document = text_document(edit rng)
    @open(document)
    for _ in 0..100 {
      recipe = match_recipe(edit rng, document)
      query = recipe.build() catch :invalid_word(_) { continue }
      @add_recipe(document, recipe, query, 1)
    }
  }
}

// These add an example that was worked out by hand. Its document has the labels that labels.stet
// describes, and it's run on the node that `from` names, or else on the top element.
pub fn Batch.add_nodes(edit self, xml: Str, path: Nodes, labels: [Str], from: Str? = none) {
  document = Labeled(xml)
  @add_labeled(document, path.build(), from, :nodes(labels.map(label => document.number(label))))
}

pub fn Batch.add_string(edit self, xml: Str, string: String, expected: Str, from: Str? = none) {
  @add_labeled(Labeled(xml), string.build(), from, :string(expected))
}

pub fn Batch.add_number(edit self, xml: Str, number: Number, expected: F64, from: Str? = none) {
  @add_labeled(Labeled(xml), number.build(), from, :number(expected))
}

pub fn Batch.add_check(edit self, xml: Str, check: Boolean, expected: Bool) {
  @add_labeled(Labeled(xml), check.build(), none, :boolean(expected))
}

fn Batch.add_labeled(edit self, document: Labeled, query: Query, from: Str?, expected: Value) {
  context = if from is some(label) { document.number(label) } else { 1 }

  // There are fewer nodes than bytes.
  @open_xml(document.xml, List.filled_by(document.xml.size, node => node))
  @add(query, context, expected)
}

fn Batch.add(edit self, query: Query, context: Int, expected: Value) {
  bindings = query.namespaces.map((prefix, uri) => "{prefix}={uri}").join(" ")
  @input.add("query\t{context}\t{query.expression.percent_encode()}\t{bindings}\n")
  @cases.push(Case {
    xml: @xml,
    context,
    expression: query.expression,
    expected: expected.describe(),
  })
}

pub fn Batch.save(self, path: Path) {
  io.make_folders("tmp")
  io.save(path, @input)
}

// Prints the shortest few queries that the engine got wrong.
pub fn Batch.agrees_with(self, answers: [Str]) -> Bool {
  var wrong = List<(Case, Text)>()
  for index, case in @cases {
    if answers[index] != case.expected { wrong.push((case, answers[index])) }
  }

  wrong.sort_by(((case, _)) => case.expression.size)
  for (case, answer) in wrong.first_items(5) {
    Console.print("{case.expression} at node {case.context} of {case.xml}")
    Console.print("  yields [{answer}], and not [{case.expected}]")
  }

  Console.print("{wrong.size} of {@cases.size} answers are wrong")
  wrong.is_empty()
}
