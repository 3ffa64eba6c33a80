// The caller's strings and namespaces in a tree, from left to right. None of this is built.

part of tree

pub spec type Mention = string(Text) | namespace(Text)

pub spec fn Expr.mentions(self) -> [Mention] {
  match self {
    :nodes(route) => route.mentions()
    :string(text) => [Mention.string(text)]
    :number(_) => []
    :call(_, parts) | :operation(_, parts) => parts.flat_map(part => part.mentions())
  }
}

pub spec fn Route.mentions(self) -> [Mention] {
  match self {
    :root | :context => []
    :union(branches) => branches.flat_map(branch => branch.mentions())
    :fallback(first, second, _) => first.mentions() + second.mentions()
    :walk(start, steps) => start.mentions() + steps.flat_map(step => step.mentions())
    :group(inner, conditions) => inner.mentions() + mentions_in(conditions)
  }
}

pub spec fn Step.mentions(self) -> [Mention] { @node_test.mentions() + mentions_in(@conditions) }

pub spec fn mentions_in(conditions: [Condition]) -> [Mention] {
  conditions.flat_map(condition => condition.check.mentions())
}

pub spec fn NodeTest.mentions(self) -> [Mention] {
  match self {
    :named_in(namespace, _) | :any_name_in(namespace) => [Mention.namespace(namespace.uri)]
    :named_in_any_namespace(name) | :processing_instruction(some(name)) => [Mention.string(name)]
    :named(_) | :any_name | :any_node | :text | :comment | :processing_instruction(none) => []
  }
}

// Rewriting may repeat a mention or move it, but this says that none is lost or made up.
pub spec fn same_mentions(these: [Mention], those: [Mention]) -> Bool {
  (every mention in these { those.has(mention) }) and every mention in those { these.has(mention) }
}
