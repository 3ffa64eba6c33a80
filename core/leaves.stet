// Refuses a path that looks inside a leaf, which is a node with no children and no attributes.

import ./problem { Problem }
import ./tree { Condition, Expr, Leaf, Route, Step }

// Returns the kind of leaf that a step ends on, if it's known to. `from` is where it starts.
pub fn after_step(from: Leaf?, step: Step) -> Leaf? fails Problem {
  if from is some(leaf) and stays_on(leaf, step) { return leaf }

  match (step.axis, step.node_test) {
    (:attribute, _) => :attribute
    (:namespace, _) => :namespace
    (_, :text) => :text
    (_, :comment) => :comment
    (_, :processing_instruction(_)) => :processing_instruction
    else => none
  }
}

// Checks an expression that will be run on a leaf. Only its relative paths can look inside that,
// and the rest of it was checked as it was built.
pub fn check_on(leaf: Leaf, expr: Expr) fails Problem {
  match expr {
    :nodes(route) => _ = ends_on(leaf, route)
    :call(_, parts) | :operation(_, parts) => for part in parts { check_on(leaf, part) }
    :string(_) | :number(_) => {}
  }
}

// Checks a route that starts on a leaf, and says whether any of its branches is still there at the
// end.
pub fn ends_on(leaf: Leaf, route: Route) -> Bool fails Problem {
  match route {
    :root => false
    :context => true
    :union(branches) => branches.count(branch => ends_on(leaf, branch)) > 0
    :walk(start, steps) => {
      if not ends_on(leaf, start) { return false }
      for step in steps {
        if not stays_on(leaf, step) { return false }
        check_conditions(leaf, step.conditions)
      }

      true
    }
    :group(inner, conditions) => {
      if not ends_on(leaf, inner) { return false }
      check_conditions(leaf, conditions)
      true
    }
  }
}

fn check_conditions(leaf: Leaf, conditions: [Condition]) fails Problem {
  for condition in conditions { check_on(leaf, condition.check) }
}

// Checks a step from a leaf, and says whether it can only find that same leaf.
fn stays_on(leaf: Leaf, step: Step) -> Bool fails Problem {
  match step.axis {
    :child | :descendant | :attribute | :namespace => fail :impossible(leaf)
    :descendant_or_self if step.node_test.is_by_name() => fail :impossible(leaf)
    :descendant_or_self | :self => true
    :parent | :ancestor | :ancestor_or_self => false
    :following_sibling | :preceding_sibling | :following | :preceding => false
  }
}
