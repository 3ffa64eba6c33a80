// The nodes that a route finds, as far as `or_else` depends on it. None of this is built.
//
// It spells out what XPath says of unions and paths, and of the two steps that `or_else` adds. The
// document may answer anything for the rest, so a claim about every document covers them all.

part of tree

// A node is known by a number.
pub spec data Document { root: Int, answers: SpecMap<Question, List<Int>> }

// What a step finds from some nodes, or what some conditions keep of them.
pub spec type Question = step(Step, List<Int>) | conditions(List<Condition>, List<Int>)

// A node may be listed more than once.
pub spec fn Route.finds(self, document: Document, from: Int) -> [Int] {
  match self {
    :root => [document.root]
    :context => [from]
    :union(branches) => branches.flat_map(branch => branch.finds(document, from))

    // It's written as a union, so nothing but the gate makes it choose.
    :fallback(first, second, _) => first.finds(document, from) + second.finds(document, from)
    :walk(start, steps) => walked(document, start.finds(document, from), steps)
    :group(inner, conditions) => {
      found = inner.finds(document, from)
      if found.is_empty() { return [] }
      document.answers.get(:conditions(conditions, found)) else []
    }
  }
}

pub spec fn walked(document: Document, starts: [Int], steps: [Step]) -> [Int] {
  claim if starts.is_empty() { result.is_empty() }

  last = steps.last() else return starts
  last.finds(document, walked(document, starts, steps[..steps.size - 1]))
}

pub spec fn Step.finds(self, document: Document, starts: [Int]) -> [Int] {
  if starts.is_empty() { return [] }
  if starts is [from]
      and @node_test is :any_node
      and @conditions is [Condition { check: :call(:not, [:nodes(absent)]), .. }] {
    if @axis is :self {
      return if absent.finds(document, from).is_empty() { [from] } else { [] }
    }

    // Of a node and its ancestors, only the root has no parent.
    if @axis is :ancestor_or_self and absent.is_parent() { return [document.root] }
  }

  document.answers.get(:step(self, starts)) else []
}

spec fn Route.is_parent(self) -> Bool {
  self is :walk(:context, [Step { axis: :parent, node_test: :any_node, conditions: [], .. }])
}

pub proof fn steps_are_appended(document: Document, starts: [Int], first: [Step], second: [Step]) {
  claim walked(document, starts, first + second)
    == walked(document, walked(document, starts, first), second)

  if second.size > 0 {
    steps_are_appended(document, starts, first, second[..second.size - 1])
  }
}
