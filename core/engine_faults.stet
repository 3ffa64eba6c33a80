// Finds the forms that libxml2 2.9 or Java 17 misreads, which the writer then spells another way.
// One more is in lost_nodes.stet.

part of writer

// For `(a | b[last()])[1]`, libxml2 stops reading b once it has reached a, and then counts last()
// in what it read. It only takes that shortcut for a `[1]` straight after the parentheses.
fn is_cut_short(inner: Route, first: Condition) -> Bool {
  first.picked_position() is some(:number("1")) and has_branch_from_last(inner, is_branch: false)
}

// Whether a union's branch ends in a step that uses last(). libxml2 drops each `/.` first.
// allow(deep-input): it goes only as deep as the caller nested its own calls.
fn has_branch_from_last(route: Route, is_branch: Bool) -> Bool {
  claim terminates

  match route {
    :root | :context | :group(_, _) => false
    :union(branches) => branches.any(branch => has_branch_from_last(branch, is_branch: true))
    :fallback(first, second, _) =>
      has_branch_from_last(first, is_branch: true) or has_branch_from_last(second, is_branch: true)
    :walk(start, steps) => {
      last = steps.last_where(step => not is_dot(step))
        else return has_branch_from_last(start, is_branch)
      is_branch
        and last.axis is not :self  // That finds one node, so it can't be cut short.
        and last.conditions.any(condition => uses_last(condition.check))
    }
  }
}

// In `(a)[b][last()]`, Java counts all that's in the parentheses, whether or not it passed `[b]`.
// So the earlier conditions have to go inside them. `index` says how many of those there are.
fn counts_rejected_nodes(condition: Condition, index: Int) -> Bool {
  index > 0 and uses_last(condition.check)
}

// Java miscounts the last() of `ancestor::*[last()][c]`, but not of `(ancestor::*[last()])[c]`.
// Only a match on nodes asks this, since the caller didn't write its condition. With a caller's own
// filter it's a listed fault, and rule 9 in NOTES.md says that those aren't written around.
pub fn misreads_further_condition(route: Route) -> Bool {
  route is :walk(_, [.., last])
    and last.axis.is_backward()
    and last.conditions.any(condition => uses_last(condition.check))
}

// A path's own conditions don't count, since they're about that path's nodes.
// allow(deep-input): it goes only as deep as the caller nested its own calls.
fn uses_last(expr: Expr) -> Bool {
  claim terminates

  match expr {
    :call(:last, _) => true
    :call(_, parts) | :operation(_, parts) => parts.any(part => uses_last(part))
    :nodes(_) | :string(_) | :number(_) => false
  }
}

// Java reads `self::node()[c]//b` as one descendant step, with only the last step's conditions. It
// doesn't once there's a `./` in front. `then` can also put such a condition on the step
// `descendant-or-self::node()`, which is misread alike.
fn loses_first_condition(start: Route, steps: [Step]) -> Bool {
  match (start, steps) {
    (:group(:context, _), [next, ..]) => finds_descendants(next)
    (:context, [first, next, ..]) => first.axis is :self | :descendant_or_self
      and first.node_test is :any_node
      and not first.conditions.is_empty()
      and finds_descendants(next)
    else => false
  }
}

fn finds_descendants(step: Step) -> Bool { step.axis is :descendant | :descendant_or_self }

// For a name, Java reads the first node that it comes across as it follows a path's steps. It only
// puts them in document order if the path is in parentheses.
fn names_another_node(function: Function, route: Route) -> Bool {
  if function is not :name | :local_name | :namespace_uri { return false }
  :walk(start, steps) = route else return false
  if settles_answer(steps[steps.size - 1].node_test, function) { return false }

  // Java looks this up in an index, which is in document order.
  if start is :root | :context
      and steps is [Step { axis: :descendant, node_test: :named_in(_, _), conditions: [], .. }] {
    return false
  }

  is_one = start is :group(:context, _) or joining.is_at_most_one_node(start)
  var order: Order = if is_one { :one_node } else { :sorted }
  for step in steps {
    order = if order is :one_node and finds_one(step) {
      :one_node
    } else {
      order_after(order, step.axis)
    }
  }

  order is :unknown
}

// Whether all the nodes that pass a test give the same answer.
fn settles_answer(node_test: NodeTest, function: Function) -> Bool {
  match node_test {
    :named(_) | :text | :comment | :processing_instruction(some(_)) => true
    :named_in(_, _) => function is not :name  // A document may use several prefixes for one URI.
    :named_in_any_namespace(_) => function is :local_name
    :any_name_in(_) | :any_name | :any_node | :processing_instruction(none) => false
  }
}

// How Java comes across a path's nodes. In `one_level`, they're sorted and all equally deep.
type Order = one_node | one_level | sorted | unknown

// Java takes `//*` one parent at a time, or else skips its test, so descendants are never trusted.
table order_after(order: Order, axis: Axis) -> Order {
  :unknown                | _                                        => :unknown
  _                       | :descendant or :descendant_or_self       => :unknown
  :one_node or :one_level | :self or :parent or :child               => :one_level
  :one_node or :one_level | :attribute or :namespace                 => :one_level
  :one_node               | :following_sibling or :preceding_sibling => :one_level
  :one_node               | _                                        => :sorted
  _                       | :self or :attribute                      => :sorted
  _                       | _                                        => :unknown
}

// Whether a step finds at most one node from each that it starts at.
fn finds_one(step: Step) -> Bool {
  step.axis is :self | :parent
    or (step.axis is :attribute and step.node_test is :named(_) | :named_in(_, _))
    or (not is_double_slash(step)
      and step.conditions.any(condition => condition.picked_position() is not none))
}

// Java may throw on such a condition anywhere, unless it ends in `or false()`. Only a fallback's
// sides get that, since each has to run if it runs alone. Elsewhere it's a listed fault, and rule 9
// in NOTES.md says that those aren't written around.
fn throws_in_fallback(condition: Condition, around: Surroundings) -> Bool {
  around.has(:in_fallback)
    and not around.has(:past_inspection)
    and derails_inspection(condition.check)
}

// As it compiles a path, Java inspects the first few conditions for a position. If it meets a
// comparison inside a call, it reads on from the start of the whole expression, and may throw. It
// doesn't look inside an `or`.
// allow(deep-input): it goes only as deep as the caller nested its own calls.
fn derails_inspection(expr: Expr) -> Bool {
  claim terminates

  match expr {
    :call(_, parts) => parts.any(part => is_inspected_comparison(part) or derails_inspection(part))
    :operation(_, parts) =>
      is_inspected_comparison(expr) and parts.any(part => derails_inspection(part))
    :nodes(_) | :string(_) | :number(_) => false
  }
}

fn is_inspected_comparison(expr: Expr) -> Bool {
  expr is :operation(:equal | :less | :at_most | :greater | :at_least, _)
}

// The inspection skips a path of one step, and ends after a start in parentheses.
fn inspects_first_step(start: Route, steps: [Step]) -> Bool {
  match start {
    :context => steps is not [only] or is_double_slash(only)
    :root | :group(:context, _) => true
    :union(_) | :fallback(_, _, _) | :walk(_, _) | :group(_, _) => false
  }
}

fn inspects_next_step(step: Step) -> Bool {
  step.node_test is :any_node and (step.axis is :self | :child or finds_descendants(step))
}
