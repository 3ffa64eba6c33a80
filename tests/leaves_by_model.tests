// Tries every short chain of calls from a leaf, and lets the documents say whether it looks inside.
// Unlike test/support/refusals.stet, this doesn't share the package's rules.

import random
import xpath { Axis, Scope }
import /test/support/document { Document, random_document }
import /test/support/model
import /test/support/recipe { Pick, Selector, Wanted }

fn continuations(from: Selector) -> List<Selector> {
  var chains = List<Selector>()
  for axis in Axis.all {
    for wanted in [Wanted.any_node, :any_name] { chains.push(:step(copy from, axis, wanted)) }
  }

  for scope in Scope.all {
    for pick in [Pick.first, :nth(2), :last] { chains.push(:pick(copy from, scope, pick)) }
  }

  chains
}

// The kinds of node that a chain finds, from any element of a few documents.
fn kinds_found(documents: [Document], chain: Selector) -> Set<document.Kind> {
  var kinds = Set<document.Kind>()
  for sample in documents {
    for context, node in sample.nodes {
      if node.kind is not :element { continue }
      kinds.extend(model.select(sample, chain, context).map(found => sample.nodes[found].kind))
    }
  }

  kinds
}

test "a step down is refused if it can only start from attributes, and built if from elements" {
  set_time_limit(120s)
  var rng = random.new(1)
  documents = [random_document(edit rng), random_document(edit rng)]
  once = continuations(:step(:here, :attribute, :any_name))
  var (refused, built) = (0, 0)
  for chain in once + once.flat_map(continuations) {
    nodes = chain.make() catch _ { continue }
    kinds = kinds_found(documents, chain)
    if kinds == Set.of([:attribute]) {
      expect nodes.child("b") fails :impossible(:attribute)
      refused += 1
    } else if kinds.has(:element) or kinds.has(:root) {
      expect nodes.child("b") succeeds
      built += 1
    }
  }

  expect refused > 50 and built > 200
}

// Each finds all the leaves of one kind. Attributes come first.
fn leaves() -> List<Selector> {
  elements: Selector = :step(:root, :descendant, :any_name)
  [
    :step(elements, :attribute, :any_name),
    :step(elements, :namespace, :any_name),
    :step(elements, :child, :text),
    :step(elements, :child, :comment),
    :step(elements, :child, :instruction(none)),
  ]
}

// Each of these takes the step from all of the start's nodes.
fn ways_to_step(start: Selector, axis: Axis, wanted: Wanted) -> List<Selector> {
  step: Selector = :step(:here, axis, wanted)
  var ways: List<Selector> = [
    :step(start, axis, wanted),
    :then(start, step),
    :filter(start, :exists(step)),
  ]

  if axis is :descendant_or_self {
    merged: Selector = :pick(:union(:step(:here, axis, :any_node), step), :along_axis, :first)
    ways.push(:then(start, merged))
  }

  ways
}

test "a step down from some leaves is refused just if it finds nothing from any, or from attributes" {
  var rng = random.new(1)
  documents = [random_document(edit rng), random_document(edit rng)]
  axis: Axis = each(:child, :descendant, :descendant_or_self, :attribute, :namespace)
  wanted: Wanted = each(:any_node, :any_name, :local("a"), :text, :comment, :instruction(none))
  finds_some = leaves().map(leaf => {
    documents.any(sample => not model.select(sample, :step(leaf, axis, wanted), 0).is_empty())
  })

  for left_index, left in leaves() {
    for right_index, right in leaves() {
      is_possible = if left_index == 0 or right_index == 0 {
        finds_some[0]
      } else {
        finds_some[left_index] or finds_some[right_index]
      }

      for chain in ways_to_step(:union(left, right), axis, wanted) {
        if is_possible {
          expect chain.make() succeeds
        } else {
          expect chain.make() fails :impossible(_)
        }
      }
    }
  }
}
