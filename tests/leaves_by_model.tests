// Tries every short chain of calls from an attribute, and lets the documents say whether it can
// have children. Unlike test/support/refusals.stet, this doesn't share the package's rules.

import random
import xpath { Axis, Scope }
import /test/support/document { Document, random_document }
import /test/support/model
import /test/support/recipe { Pick, Selector, Wanted }

fn continuations(from: Selector) -> List<Selector> {
  var chains = List<Selector>()
  for axis in Axis.all {
    for wanted in [Wanted.any_node, :any_name] { chains.push(:step(copy from, axis, wanted)) }
  }

  for scope in Scope.all {
    for pick in [Pick.first, :nth(2), :last] { chains.push(:pick(copy from, scope, pick)) }
  }

  chains
}

// The kinds of node that a chain finds, from any element of a few documents.
fn kinds_found(documents: [Document], chain: Selector) -> Set<document.Kind> {
  var kinds = Set<document.Kind>()
  for sample in documents {
    for context, node in sample.nodes {
      if node.kind is not :element { continue }
      kinds.extend(model.select(sample, chain, context).map(found => sample.nodes[found].kind))
    }
  }

  kinds
}

test "a step down is refused if it can only start from attributes, and built if from elements" {
  set_time_limit(120s)
  var rng = random.new(1)
  documents = [random_document(edit rng), random_document(edit rng)]
  once = continuations(:step(:here, :attribute, :any_name))
  var (refused, built) = (0, 0)
  for chain in once + once.flat_map(continuations) {
    nodes = chain.make() catch _ { continue }
    kinds = kinds_found(documents, chain)
    if kinds == Set.of([:attribute]) {
      expect nodes.child("b") fails :impossible(:attribute)
      refused += 1
    } else if kinds.has(:element) or kinds.has(:root) {
      expect nodes.child("b") succeeds
      built += 1
    }
  }

  expect refused > 50 and built > 200
}
