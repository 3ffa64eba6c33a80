// Puts a position where XPath counts it in the scope that the caller named.
//
// A condition on a step counts along that step's axis, and one on a group counts the whole group.

import ./problem { Problem }
import ./tree { Condition, Expr, Route, Scope, Step }

// Whether an expression depends on position() or last(). Those in a path's own conditions don't
// count, since they're about that path's nodes.
pub fn uses_position(expr: Expr) -> Bool {
  match expr {
    :call(:position | :last, _) => true
    :call(_, parts) | :operation(_, parts) => parts.any(part => uses_position(part))
    :nodes(_) | :string(_) | :number(_) => false
  }
}

pub fn with_position(take route: Route, scope: Scope, take check: Expr) -> Route fails Problem {
  condition = Condition { check, scope }
  if scope is :overall {
    if route is :group(_, _) { return route.with_condition(condition) }
    return :group(route, [condition])
  }

  if route is not :walk(_, steps) or not can_count(steps[steps.size - 1], scope) {
    fail :inexpressible(scope)
  }

  route.with_condition(condition)
}

// A descendant step is written as `//a` to count under each parent, and as `descendant::a` to count
// along the axis. So it can do either, but not both.
fn can_count(step: Step, scope: Scope) -> Bool {
  match step.axis {
    :child | :attribute | :namespace => true
    :descendant => step.conditions.all(earlier => earlier.scope is none or earlier.scope == scope)
    else => scope is :along_axis
  }
}
