// Refuses a path that looks inside a leaf, which is a node with no children and no attributes.
// One branch of a union is enough if it's on an attribute. Otherwise they all have to look inside.

import ./leaf_set { LeafSet }
import ./problem { Problem }
import ./tree { Condition, Expr, Leaf, NodeTest, Reach, Route, Step }

// Where a path's branches end, if at least one is on a leaf.
pub data Leaves {
  kind: Leaf,                // The one that a refusal names. It's :attribute if any of them is.
  possible: LeafSet,         // The kinds that it may find. `text()/self::comment()` has none.
  has_others: Bool = false,  // Whether a branch may be on an element or the root.
}

fn Leaves.only(kind: Leaf) -> Leaves { Leaves { kind, possible: LeafSet.of([kind]) } }

fn Leaves.along_with(self, more: Leaves) -> Leaves {
  Leaves {
    kind: if more.kind is :attribute { :attribute } else { @kind },
    possible: @possible.union(more.possible),
    has_others: @has_others or more.has_others,
  }
}

fn Leaves.allow_going_down(self) -> Bool { @has_others and @kind is not :attribute }

// On the descendant-or-self axis, a test that a leaf itself can't pass is meant for its
// descendants.
fn Leaves.allow_test(self, test: NodeTest) -> Bool {
  test is :any_node
    or @allow_going_down()
    or (@kind is not :attribute and test.leaf() is some(leaf) and @possible.has(leaf))
}

// What's left after a step that stays on a leaf. `found` is where it would end from an element.
fn Leaves.narrowed_to(self, found: Place) -> Leaves {
  :on(wanted) = found else return self
  if @kind is :attribute { return self }
  if @has_others { return wanted }
  possible = @possible.intersection(wanted.possible)
  Leaves { kind: if possible.has(wanted.kind) { wanted.kind } else { @kind }, possible }
}

// What's known about where a path ends.
pub type Place =
  | on(Leaves)           // It ends on a leaf, or one of its branches does.
  | rising_from(Leaves)  // It ends in `ancestor-or-self::node()` from there, with no condition yet.
  | elsewhere

pub fn Place.leaf(self) -> Leaf? {
  if self is :on(leaves) { leaves.kind } else { none }
}

// The claims are about attributes. To them, other leaves are just refused more than they need be.
pub spec fn Place.reach(self) -> Reach {
  match self {
    :on(leaves) if leaves.kind is :attribute => :attribute
    :rising_from(leaves) if leaves.kind is :attribute => :rising
    else => :other
  }
}

// Checks a step, apart from its conditions.
pub fn after_step(from: Place, step: Step) -> Place fails Problem {
  claim if succeeds { from.reach().after_move(step).at_most(result.reach()) }

  place = from_element(step)
  :on(leaves) = from else return place
  match step.axis {
    :child | :descendant | :attribute | :namespace => {
      if not leaves.allow_going_down() { fail :impossible(leaves.kind) }
      place
    }
    :descendant_or_self => {
      if not leaves.allow_test(step.node_test)
          or not step.branch_tests.all(test => leaves.allow_test(test)) {
        fail :impossible(leaves.kind)
      }

      if step.node_test.is_by_name() { place } else { :on(leaves.narrowed_to(place)) }
    }
    :self => :on(leaves.narrowed_to(place))
    :ancestor_or_self if step.node_test is :any_node => :rising_from(leaves)
    :parent | :ancestor | :ancestor_or_self => place
    :following_sibling | :preceding_sibling | :following | :preceding => place
  }
}

// Where a step ends, if it doesn't start on a leaf.
fn from_element(step: Step) -> Place {
  if step.axis is :attribute { return :on(Leaves.only(:attribute)) }
  if step.axis is :namespace { return :on(Leaves.only(:namespace)) }
  if step.node_test.leaf() is some(kind) { return :on(Leaves.only(kind)) }

  // A merged union is on leaves if all of its branches were.
  kinds = step.branch_tests.filter_map(test => test.leaf())
  if kinds is [kind, ..] and kinds.size == step.branch_tests.size {
    return :on(Leaves { kind, possible: LeafSet.of(kinds) })
  }

  :elsewhere
}

// Checks a condition that a caller adds.
pub fn after_filter(from: Place, condition: Condition) -> Place fails Problem {
  claim if succeeds and not condition.check.looks_inside(:other) {
    from.reach().after_condition(condition).at_most(result.reach())
  }

  check_one_branch_allows(from, branch => check_on(branch, condition.check))
  after_condition(from, condition)
}

// Each step in a condition or a path may suit some branch, while no branch suits them all. This is
// only asked of a whole call, since asking at each level inside it would take exponential time.
fn check_one_branch_allows(from: Place, check: fn(Leaves) fails Problem) fails Problem {
  :on(leaves) = from else return
  if leaves.has_others or not leaves.possible.has_several() { return }
  for kind in Leaf.all.filter(kind => leaves.possible.has(kind)) {
    check(Leaves.only(kind)) catch _ { continue }
    return
  }

  fail :impossible(leaves.kind)
}

fn after_condition(from: Place, condition: Condition) -> Place fails Problem {
  claim if succeeds and not condition.check.looks_inside(:other) {
    from.reach().after_condition(condition).at_most(result.reach())
  }

  match from {
    // It may have been meant for the other side.
    :on(leaves) if condition.is_shared and leaves.kind is not :attribute => from
    :on(leaves) => {
      check_on(leaves, condition.check)
      from
    }
    :rising_from(leaves) if drops_ancestors(condition) => :on(leaves)
    :rising_from(_) | :elsewhere => :elsewhere
  }
}

// A node is nearer to itself than its ancestors are, and comes after them in the document.
fn drops_ancestors(condition: Condition) -> Bool {
  match condition.picked_position() {
    some(:number("1")) => condition.scope == :along_axis
    some(:call(:last, _)) => condition.scope == :overall
    else => false
  }
}

pub fn after_union(left: Place, right: Place) -> Place {
  match (left, right) {
    (:on(first), :on(second)) => :on(first.along_with(second))
    (:on(leaves), _) | (_, :on(leaves)) => :on(Leaves { ..leaves, has_others: true })
    else => :elsewhere
  }
}

// A position on a fallback is put on each side, so it may still pick an attribute back out of its
// ancestors.
pub fn after_fallback(first: Place, second: Place) -> Place {
  either = after_union(first, second)
  if either.leaf() == :attribute { return either }
  if first.rises_from_attribute() { return first }
  if second.rises_from_attribute() { second } else { either }
}

fn Place.rises_from_attribute(self) -> Bool {
  self is :rising_from(Leaves { kind: :attribute, .. })
}

// Checks a route that continues from a place. `alone` is where it ends by itself. That knows of a
// leaf that was merged into one step with other nodes, and lets proved.stet follow an attribute.
pub fn after_then(from: Place, route: Route, alone: Place) -> Place fails Problem {
  claim if succeeds and alone.leaf() == :attribute { result.leaf() == :attribute }
  claim if succeeds and route.reach() is not :inside {
    from.reach().after(route).at_most(result.reach())
  }

  check_one_branch_allows(from, branch => { _ = after_route(:on(branch), route) })
  reached = after_route(from, route)
  if reached is :elsewhere or alone.leaf() == :attribute { alone } else { reached }
}

// Checks a route that was built without knowing where it would start.
// allow(deep-input): it goes only as deep as the caller nested its own calls.
fn after_route(from: Place, route: Route) -> Place fails Problem {
  claim terminates
  claim if succeeds and route.reach() is not :inside {
    from.reach().after(route).at_most(result.reach())
  }

  match route {
    :root => :elsewhere
    :context => from
    :union(branches) => {
      var place = after_route(from, branches[0])
      for at, branch in branches[1..] {
        invariant if route.reach() is not :inside {
          every done in branches[..at + 1] {
            from.reach().after(done).tested().at_most(place.reach())
          }
        }

        place = after_union(place, after_route(from, branch))
      }

      place
    }
    :fallback(first, second, _) =>
      after_fallback(after_route(from, first), after_route(from, second))
    :walk(start, steps) => {
      proof tree.steps_are_possible(start.reach(), steps)
      after_steps(after_route(from, start), steps)
    }
    :group(inner, conditions) => {
      proof tree.conditions_are_possible(inner.reach(), conditions)
      after_conditions(after_route(from, inner), conditions)
    }
  }
}

fn after_steps(from: Place, steps: [Step]) -> Place fails Problem {
  spec are_possible = every step in steps { tree.are_possible(step.conditions) }
  claim if succeeds and are_possible { from.reach().after_steps(steps).at_most(result.reach()) }

  var place = from
  for at, step in steps {
    invariant if are_possible { from.reach().after_steps(steps[..at]).at_most(place.reach()) }

    place = after_conditions(after_step(place, step), step.conditions)
  }

  place
}

fn after_conditions(from: Place, conditions: [Condition]) -> Place fails Problem {
  claim if succeeds and tree.are_possible(conditions) {
    from.reach().after_conditions(conditions).at_most(result.reach())
  }

  var place = from
  for condition in conditions { place = after_condition(place, condition) }

  place
}

// Checks an expression that will be run on some leaves.
fn check_on(leaves: Leaves, expr: Expr) fails Problem {
  claim if succeeds and leaves.kind is :attribute and not expr.looks_inside(:other) {
    not expr.looks_inside(:attribute)
  }

  match expr {
    :nodes(route) => _ = after_route(:on(leaves), route)
    :call(_, parts) | :operation(_, parts) => for part in parts { check_on(leaves, part) }
    :string(_) | :number(_) => {}
  }
}
