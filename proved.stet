// Laws about several calls. This file is only here for its proofs, and users can't import it.

import ./xpath { Axis, Boolean, NodeTest, Nodes, Scope }

// The calls that narrow or widen some nodes, or lead up to them, but don't move away from them.
pub type Change =
  | filter(Boolean)
  | filter_within(Scope, Boolean)
  | first(Scope)
  | nth(Int, Scope)
  | last(Scope)
  | self_step(NodeTest)
  | union_on_left(Nodes)
  | union_on_right(Nodes)
  | continued_from(Nodes)

// Whatever is done in between, a path can't ask for an attribute's children or descendants.
pub fn refuses_attribute_children(
  start: Nodes,
  attribute: NodeTest,
  changes: [Change],
  axis: Axis,
  wanted: NodeTest,
) -> Bool {
  require axis is :child | :descendant
  claim if succeeds { result }

  var nodes = start.attribute(attribute)
  for change in changes {
    invariant nodes.leaf is not none

    nodes = match change {
      :filter(condition) => nodes.filter(condition)
      :filter_within(scope, condition) => nodes.filter_within(scope, condition)
      :first(scope) => nodes.first(scope)
      :nth(index, scope) => nodes.nth(index, scope)
      :last(scope) => nodes.last(scope)
      :self_step(test) => nodes.step(:self, test)
      :union_on_left(other) => other.union(nodes)
      :union_on_right(other) => nodes.union(other)
      :continued_from(before) => before.then(nodes)
    }
  }

  _ = nodes.step(axis, wanted) catch problem { return problem is :impossible(_) }
  false
}

// Refusing everything would satisfy that law. This one says that an element allows any step.
pub fn step_from_elements(start: Nodes, axis: Axis, wanted: NodeTest) -> Nodes {
  claim succeeds

  start.parent().child(xpath.any_name()).step(axis, wanted)
}
