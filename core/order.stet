// The terms in which claims say that nothing is reordered. None of this is built.

part of tree

// One thing that a path does to its nodes.
pub spec type Stage = move(Axis, NodeTest) | keep(Condition)

// What a route starts from, which is the root, the current node, a union or a fallback.
pub spec fn Route.origin(self) -> Route {
  claim result is :root | :context | :union(_) | :fallback(_, _, _)

  if self is :walk(start, _) | :group(start, _) { start.origin() } else { self }
}

// The steps and conditions after that, in the order that XPath applies them.
pub spec fn Route.applied(self) -> [Stage] {
  match self {
    :root | :context | :union(_) | :fallback(_, _, _) => []
    :walk(start, steps) => start.applied() + steps.flat_map(step => step.applied())
    :group(inner, conditions) => inner.applied() + kept(conditions)
  }
}

pub spec fn Step.applied(self) -> [Stage] { [Stage.move(@axis, @node_test)] + kept(@conditions) }

pub spec fn kept(conditions: [Condition]) -> [Stage] {
  conditions.map(condition => Stage.keep(condition))
}

// Whether this is the earlier route, followed by just these stages.
pub spec fn Route.continues(self, earlier: Route, added: [Stage]) -> Bool {
  @origin() == earlier.origin() and @applied() == earlier.applied() + added
}

// The same for a position. To count in one step, a union at the end has its branches merged, and
// then it's only the conditions after it that stay as they were. A fallback counts on each side.
pub spec fn Route.continues_with(self, earlier: Route, position: Condition) -> Bool {
  is_on_step = position.scope is some(:per_parent | :along_axis)
  if earlier.ends_in_fallback() and is_on_step {
    @ends_each_side_with(Condition { ..position, is_shared: true })
  } else if earlier.ends_in_union() and is_on_step {
    ends_with(@applied(), earlier.applied() + [Stage.keep(position)]) and not @ends_in_fallback()
  } else {
    @continues(earlier, [Stage.keep(position)])
  }
}

pub spec fn Route.ends_in_union(self) -> Bool {
  @origin() is :union(_) and every stage in @applied() { stage is :keep(_) }
}

pub spec fn Route.ends_in_fallback(self) -> Bool {
  @origin() is :fallback(_, _, _) and every stage in @applied() { stage is :keep(_) }
}

pub spec fn Route.ends_each_side_with(self, condition: Condition) -> Bool {
  :fallback(first, second, _) = self else return ends_with(@applied(), [Stage.keep(condition)])
  first.ends_each_side_with(condition) and second.ends_each_side_with(condition)
}

// A union's branches, or any other route by itself.
pub spec fn Route.alternatives(self) -> [Route] {
  if self is :union(branches) { branches } else { [self] }
}

pub spec fn ends_with(all: [Stage], last: [Stage]) -> Bool {
  last.size <= all.size and all[all.size - last.size..] == last
}

// Whether each branch is one step from the current node, on this axis.
pub spec fn Route.is_one_step(self, axis: Axis) -> Bool {
  claim if result { @origin() is :context | :union(_) }

  match self {
    :root | :context | :fallback(_, _, _) => false
    :union(branches) => every branch in branches { branch.is_one_step(axis) }
    :walk(start, steps) => start.is_here()
      and steps.last() is some(step)
      and step.axis == axis
      and every earlier in steps[..steps.size - 1] { earlier.role is :gate }
    :group(inner, _) => inner.is_one_step(axis)
  }
}

// Whether it's the current node, perhaps behind some gates.
pub spec fn Route.is_here(self) -> Bool {
  claim if result { @origin() is :context }

  :walk(start, steps) = self else return self is :context
  start.is_here() and every step in steps { step.role is :gate }
}

// Along such a step, the nearest node is also the first in the document.
pub spec fn Route.is_one_forward_step(self) -> Bool {
  if self is :fallback(first, second, _) {
    return first.is_one_forward_step() and second.is_one_forward_step()
  }

  any axis: Axis {
    @is_one_step(axis)
      and axis is not :ancestor | :ancestor_or_self | :preceding | :preceding_sibling
  }
}
