// Picking nodes by position. There's no default scope, since that's what `//a[1]` gets wrong.

part of xpath

// Which nodes a position counts among. It only counts those that passed the earlier conditions.
// - :overall counts all of them, in document order.
// - :per_parent counts those that share a parent, in document order.
// - :along_axis counts those that the last step reached from one node, nearest first. That's
//   backwards through the document for ancestors and preceding nodes.
pub type Scope = tree.Scope

pub fn Nodes.first(take self, scope: Scope) -> Nodes fails Problem {
  claim if succeeds {
    result.route.continues_with((old self).route, picking(:number("1"), scope))
  }

  @nth(1, scope)
}

// The first node is number 1.
pub fn Nodes.nth(take self, index: Int, scope: Scope) -> Nodes fails Problem {
  claim if succeeds {
    index >= 1 and result.route.continues_with((old self).route, picking(:number("{index}"), scope))
  }

  if index < 1 { fail :position_below_one(index) }
  @pick(number(index), scope)
}

pub fn Nodes.last(take self, scope: Scope) -> Nodes fails Problem {
  claim if succeeds {
    result.route.continues_with((old self).route, picking(:call(:last, []), scope))
  }

  @pick(last_position(), scope)
}

fn Nodes.pick(take self, picked: Number, scope: Scope) -> Nodes fails Problem {
  claim if succeeds {
    result.route.continues_with((old self).route, picking(picked.expr, scope))
  }

  condition = position().equals(picked)

  // Without this, the search is long enough to fail on some runs.
  prove condition.expr == picking(picked.expr, scope).check and condition.expr.needs_position()
  @filter_within(scope, condition)
}

// Like `filter`, for a condition that uses `position()` or `last_position()`.
pub fn Nodes.filter_within(take self, scope: Scope, take condition: Boolean) -> Nodes
    fails Problem {
  claim if succeeds {
    spec counted_in = if scopes.uses_position((old condition).expr) { some(scope) } else { none }
    spec added = Condition { check: (old condition).as_condition(), scope: counted_in }
    result.route.continues_with((old self).route, added)
  }

  if not scopes.uses_position(condition.expr) { return @filter(condition) }
  counted = Condition { check: condition.as_condition(), scope }
  place = leaves.after_filter(@place, counted)
  nodes_at(scopes.with_position(@route, scope, counted.check), place)
}

// The position of the node that's being tested, from 1.
pub fn position() -> Number { Number { expr: :call(:position, []) } }

// How many nodes it's counted among.
pub fn last_position() -> Number { Number { expr: :call(:last, []) } }

// The condition that the position in a scope is this number.
spec fn picking(number: Expr, scope: Scope) -> Condition {
  Condition { check: :operation(:equal, [:call(:position, []), number]), scope }
}
