// Refuses a path that looks inside a leaf, which is a node with no children and no attributes.

import ./problem { Problem }
import ./tree { Condition, Expr, Leaf, Reach, Route, Step }

// What's known about where a path ends.
pub type Place =
  | on(Leaf)           // It ends on a leaf, or one of its branches does.
  | rising_from(Leaf)  // It ends in `ancestor-or-self::node()` from a leaf, with no condition yet.
  | elsewhere

pub fn Place.leaf(self) -> Leaf? {
  if self is :on(leaf) { leaf } else { none }
}

// The claims are about attributes. To them, any other leaf is just refused more than it need be.
pub spec fn Place.reach(self) -> Reach {
  match self {
    :on(_) => :attribute
    :rising_from(_) => :rising
    :elsewhere => :other
  }
}

// Checks a step, apart from its conditions.
pub fn after_step(from: Place, step: Step) -> Place fails Problem {
  claim if succeeds { from.reach().after_move(step).at_most(result.reach()) }

  if from is :on(leaf) {
    match step.axis {
      :child | :descendant | :attribute | :namespace => fail :impossible(leaf)
      :descendant_or_self if step.looks_for_name() => fail :impossible(leaf)
      :descendant_or_self | :self => return from
      :ancestor_or_self if step.node_test is :any_node => return :rising_from(leaf)
      :parent | :ancestor | :ancestor_or_self => {}
      :following_sibling | :preceding_sibling | :following | :preceding => {}
    }
  }

  match (step.axis, step.node_test) {
    (:attribute, _) => :on(:attribute)
    (:namespace, _) => :on(:namespace)
    (_, :text) => :on(:text)
    (_, :comment) => :on(:comment)
    (_, :processing_instruction(_)) => :on(:processing_instruction)
    else => :elsewhere
  }
}

pub fn after_condition(from: Place, condition: Condition) -> Place fails Problem {
  claim if succeeds and not condition.check.looks_inside(:other) {
    from.reach().after_condition(condition).at_most(result.reach())
  }

  match from {
    :on(leaf) => {
      check_on(leaf, condition.check)
      from
    }
    :rising_from(leaf) if drops_ancestors(condition) => :on(leaf)
    :rising_from(_) | :elsewhere => :elsewhere
  }
}

// A node is nearer to itself than its ancestors are, and comes after them in the document.
fn drops_ancestors(condition: Condition) -> Bool {
  match condition.picked_position() {
    some(:number("1")) => condition.scope == :along_axis
    some(:call(:last, _)) => condition.scope == :overall
    else => false
  }
}

pub fn after_union(left: Place, right: Place) -> Place {
  if (left.leaf() else right.leaf()) is some(leaf) { :on(leaf) } else { :elsewhere }
}

// Checks a route that was built without knowing where it would start.
// allow(deep-input): it goes only as deep as the caller nested its own calls.
pub fn after_route(from: Place, route: Route) -> Place fails Problem {
  claim terminates
  claim if succeeds and route.reach() is not :inside {
    from.reach().after(route).at_most(result.reach())
  }

  match route {
    :root => :elsewhere
    :context => from
    :union(branches) => {
      var place: Place = :elsewhere
      for at, branch in branches {
        invariant if route.reach() is not :inside {
          every done in branches[..at] { from.reach().after(done).tested().at_most(place.reach()) }
        }

        place = after_union(place, after_route(from, branch))
      }

      place
    }
    :walk(start, steps) => {
      proof tree.steps_are_possible(start.reach(), steps)
      after_steps(after_route(from, start), steps)
    }
    :group(inner, conditions) => {
      proof tree.conditions_are_possible(inner.reach(), conditions)
      after_conditions(after_route(from, inner), conditions)
    }
  }
}

fn after_steps(from: Place, steps: [Step]) -> Place fails Problem {
  spec are_possible = every step in steps { tree.are_possible(step.conditions) }
  claim if succeeds and are_possible { from.reach().after_steps(steps).at_most(result.reach()) }

  var place = from
  for at, step in steps {
    invariant if are_possible { from.reach().after_steps(steps[..at]).at_most(place.reach()) }

    place = after_conditions(after_step(place, step), step.conditions)
  }

  place
}

fn after_conditions(from: Place, conditions: [Condition]) -> Place fails Problem {
  claim if succeeds and tree.are_possible(conditions) {
    from.reach().after_conditions(conditions).at_most(result.reach())
  }

  var place = from
  for condition in conditions { place = after_condition(place, condition) }

  place
}

// Checks an expression that will be run on a leaf.
fn check_on(leaf: Leaf, expr: Expr) fails Problem {
  claim if succeeds and not expr.looks_inside(:other) { not expr.looks_inside(:attribute) }

  match expr {
    :nodes(route) => _ = after_route(:on(leaf), route)
    :call(_, parts) | :operation(_, parts) => for part in parts { check_on(leaf, part) }
    :string(_) | :number(_) => {}
  }
}
