// Refuses a path that looks inside a leaf, which is a node with no children and no attributes.

import ./problem { Problem }
import ./tree { Condition, Expr, Leaf, Reach, Route, Step }

// The first two kinds of leaf that a path's branches end on. A test matches one kind, all of them
// or none, so a third couldn't change what's refused.
pub data Leaves { first: Leaf, second: Leaf? = none } where second != first

spec fn Leaves.may_have_attribute(self) -> Bool { @first is :attribute or @second is not none }

fn Leaves.along_with(self, more: Leaves) -> Leaves {
  added = if more.first == @first { more.second } else { some(more.first) }
  Leaves { first: @first, second: @second else added }
}

// What's known about where a path ends.
pub type Place =
  | on(Leaves)           // It ends on a leaf, or one of its branches does.
  | rising_from(Leaves)  // It ends in `ancestor-or-self::node()` from there, with no condition yet.
  | elsewhere

pub fn Place.leaf(self) -> Leaf? {
  if self is :on(leaves) { leaves.first } else { none }
}

// The claims are about attributes. To them, other leaves are just refused more than they need be.
pub spec fn Place.reach(self) -> Reach {
  match self {
    :on(leaves) if leaves.may_have_attribute() => :attribute
    :rising_from(leaves) if leaves.may_have_attribute() => :rising
    else => :other
  }
}

// Checks a step, apart from its conditions.
pub fn after_step(from: Place, step: Step) -> Place fails Problem {
  claim if succeeds { from.reach().after_move(step).at_most(result.reach()) }

  found = match step.axis {
    :attribute => some(Leaf.attribute)
    :namespace => some(Leaf.namespace)
    else => step.node_test.leaf()
  }

  place: Place = if found is some(leaf) { :on(Leaves { first: leaf }) } else { :elsewhere }
  :on(leaves) = from else return place
  match step.axis {
    :child | :descendant | :attribute | :namespace => fail :impossible(leaves.first)

    // A test that the leaf itself can't pass is meant for its descendants.
    :descendant_or_self => {
      if step.misses(leaves.first) { fail :impossible(leaves.first) }
      if leaves.second is some(leaf) and step.misses(leaf) { fail :impossible(leaf) }
      from
    }
    :self => after_union(from, place)
    :ancestor_or_self if step.node_test is :any_node => :rising_from(leaves)
    :parent | :ancestor | :ancestor_or_self => place
    :following_sibling | :preceding_sibling | :following | :preceding => place
  }
}

pub fn after_condition(from: Place, condition: Condition) -> Place fails Problem {
  claim if succeeds and not condition.check.looks_inside(:other) {
    from.reach().after_condition(condition).at_most(result.reach())
  }

  match from {
    :on(leaves) => {
      check_on(leaves, condition.check)
      from
    }
    :rising_from(leaves) if drops_ancestors(condition) => :on(leaves)
    :rising_from(_) | :elsewhere => :elsewhere
  }
}

// A node is nearer to itself than its ancestors are, and comes after them in the document.
fn drops_ancestors(condition: Condition) -> Bool {
  match condition.picked_position() {
    some(:number("1")) => condition.scope == :along_axis
    some(:call(:last, _)) => condition.scope == :overall
    else => false
  }
}

pub fn after_union(left: Place, right: Place) -> Place {
  match (left, right) {
    (:on(first), :on(second)) => :on(first.along_with(second))
    (:on(leaves), _) | (_, :on(leaves)) => :on(leaves)
    else => :elsewhere
  }
}

// Checks a route that continues from a place. `alone` is where it ends by itself, which may be more
// than the route shows, if a union in it was merged into one step.
pub fn after_then(from: Place, route: Route, alone: Place) -> Place fails Problem {
  claim if succeeds and alone is :on(_) { result is :on(_) }
  claim if succeeds and route.reach() is not :inside {
    from.reach().after(route).at_most(result.reach())
  }

  match (after_route(from, route), alone) {
    (:rising_from(first), :rising_from(second)) => :rising_from(first.along_with(second))
    (:on(first) | :rising_from(first), :on(second)) => :on(first.along_with(second))
    (:elsewhere, known) | (known, _) => known
  }
}

// Checks a route that was built without knowing where it would start.
// allow(deep-input): it goes only as deep as the caller nested its own calls.
fn after_route(from: Place, route: Route) -> Place fails Problem {
  claim terminates
  claim if succeeds and route.reach() is not :inside {
    from.reach().after(route).at_most(result.reach())
  }

  match route {
    :root => :elsewhere
    :context => from
    :union(branches) => {
      var place: Place = :elsewhere
      for at, branch in branches {
        invariant if route.reach() is not :inside {
          every done in branches[..at] { from.reach().after(done).tested().at_most(place.reach()) }
        }

        place = after_union(place, after_route(from, branch))
      }

      place
    }
    :walk(start, steps) => {
      proof tree.steps_are_possible(start.reach(), steps)
      after_steps(after_route(from, start), steps)
    }
    :group(inner, conditions) => {
      proof tree.conditions_are_possible(inner.reach(), conditions)
      after_conditions(after_route(from, inner), conditions)
    }
  }
}

fn after_steps(from: Place, steps: [Step]) -> Place fails Problem {
  spec are_possible = every step in steps { tree.are_possible(step.conditions) }
  claim if succeeds and are_possible { from.reach().after_steps(steps).at_most(result.reach()) }

  var place = from
  for at, step in steps {
    invariant if are_possible { from.reach().after_steps(steps[..at]).at_most(place.reach()) }

    place = after_conditions(after_step(place, step), step.conditions)
  }

  place
}

fn after_conditions(from: Place, conditions: [Condition]) -> Place fails Problem {
  claim if succeeds and tree.are_possible(conditions) {
    from.reach().after_conditions(conditions).at_most(result.reach())
  }

  var place = from
  for condition in conditions { place = after_condition(place, condition) }

  place
}

// Checks an expression that will be run on some leaves.
fn check_on(leaves: Leaves, expr: Expr) fails Problem {
  claim if succeeds and leaves.may_have_attribute() and not expr.looks_inside(:other) {
    not expr.looks_inside(:attribute)
  }

  match expr {
    :nodes(route) => _ = after_route(:on(leaves), route)
    :call(_, parts) | :operation(_, parts) => for part in parts { check_on(leaves, part) }
    :string(_) | :number(_) => {}
  }
}
