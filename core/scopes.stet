// Puts a position where XPath counts it in the scope that the caller named.
//
// A condition on a step counts along that step's axis, and one on a group counts the whole group.

import ./problem { Problem }
import ./tree {
  Condition, Expr, NodeTest, Parallelism, Reach, Route, Scope, Step, ends_with, operation,
  same_mentions,
}

// Whether an expression depends on position() or last(). Those in a path's own conditions don't
// count, since they're about that path's nodes.
pub fn uses_position(expr: Expr) -> Bool {
  claim result == expr.needs_position()

  match expr {
    :call(:position | :last, _) => true
    :call(_, parts) | :operation(_, parts) => parts.any(part => uses_position(part))
    :nodes(_) | :string(_) | :number(_) => false
  }
}

pub fn with_position(take route: Route, scope: Scope, take check: Expr) -> Route fails Problem {
  proved require route.is_sound() and Condition { check, scope }.is_sound()
  claim if succeeds { result.is_sound() }
  claim if succeeds {
    result.reach()
      .at_most((old route).reach().after_condition(Condition { check: old check, scope }))
  }

  claim if succeeds {
    result.continues_with(old route, Condition { check: old check, scope })
  }

  claim if succeeds {
    same_mentions(result.mentions(), (old route).mentions() + (old check).mentions())
  }

  claim if scope is :overall { succeeds }

  condition = Condition { check, scope }
  if scope is :overall {
    if route is :group(_, _) { return route.with_condition(condition) }
    return :group(route, [condition])
  }

  on_last_step(route, [], scope, condition)
}

// Puts some plain conditions and then a position on a route's last step. Each side of a fallback
// gets them all, and its gate is left as it was, so they can't change which side is chosen.
// allow(deep-input): it goes only as deep as the caller nested its own calls.
fn on_last_step(
  take route: Route,
  plain: [Condition],
  scope: Scope,
  take position: Condition,
) -> Route fails Problem {
  proved require route.is_sound() and position.is_sound()
  proved require position.scope == scope and scope is not :overall
  proved require every condition in plain { condition.is_sound() and condition.scope is none }
  claim if succeeds { result.is_sound() }
  claim if succeeds {
    result.reach()
      .at_most((old route).reach().after_conditions(plain).after_condition(old position))
  }

  claim if succeeds {
    same_mentions(
      result.mentions(),
      (old route).mentions() + tree.mentions_in(plain) + (old position).check.mentions(),
    )
  }

  claim if succeeds and plain.is_empty() { result.continues_with(old route, old position) }
  claim if succeeds and ((old position).is_shared or (old route).ends_in_fallback()) {
    result.ends_each_side_with(shared(old position))
  }

  match take route {
    :group(inner, conditions) if inner is :fallback(_, _, _) and not has_position(conditions) =>
      on_last_step(inner, all_shared(conditions) + plain, scope, position)
    :fallback(first, second, parallelism) => :fallback(
      on_last_step(first, plain, scope, shared(position)),
      on_last_step(second, plain, scope, shared(position)),
      parallelism,
    )
    other => {
      var ending = as_ending(other) else fail :inexpressible(scope)
      if not can_count(ending.step, scope) { fail :inexpressible(scope) }
      ending.step.conditions.extend(plain)
      ending.step.conditions.push(position)
      ending.before.with_step(ending.step)
    }
  }
}

fn shared(condition: Condition) -> Condition { Condition { ..condition, is_shared: true } }

fn all_shared(conditions: [Condition]) -> List<Condition> {
  claim result == conditions.map(shared)
  claim tree.mentions_in(result) == tree.mentions_in(conditions)
  claim every from: Reach {
    from.after_conditions(result) == from.after_conditions(conditions)
  }

  var done = List<Condition>()
  for condition in conditions { done.push(shared(condition)) }
  done
}

// Whether the sides of a row of fallbacks, which are given as a union, are all parallel.
pub fn parallelism_of(sides: Route) -> Parallelism {
  proved require sides.is_sound()

  :union(branches) = sides else return :not_parallel
  first = as_ending(branches[0]) else return :not_parallel
  are_parallel =
    branches[1..].all(branch => as_ending(branch) is some(next) and next.is_beside(first))
  if are_parallel { :parallel } else { :not_parallel }
}

// Whether a route is one step from the current node, along which XPath counts in document order.
// allow(deep-input): it goes only as deep as the caller nested its own calls.
pub fn counts_in_document_order(route: Route) -> Bool {
  proved require route.is_sound()
  claim if result { route.is_one_forward_step() }

  if route is :fallback(first, second, parallelism) {
    return parallelism is :parallel
      and counts_in_document_order(first)
      and counts_in_document_order(second)
  }

  ending = as_ending(route) else return false
  stays_here(ending.before)
    and not ending.step.axis.is_backward()
    and can_count(ending.step, :along_axis)
}

// Whether a route is the current node, perhaps behind some gates.
fn stays_here(route: Route) -> Bool {
  route is :context or (route is :walk(:context, steps) and steps.all(step => step.is_only_gate()))
}

// A descendant step is written as `//a` to count under each parent, and as `descendant::a` to count
// along the axis. So it can do either, but not both, and its latest position says which.
fn can_count(step: Step, scope: Scope) -> Bool {
  match step.axis {
    :child | :attribute | :namespace => true
    :descendant => {
      latest = step.conditions.last_where(earlier => earlier.scope is not none) else return true
      latest.scope == scope
    }
    else => scope is :along_axis
  }
}

type Ending { before: Route, step: Step }

spec fn Ending.is_sound(self) -> Bool { @before.is_sound() and @step.is_sound() }
spec fn Ending.reach(self) -> Reach { @before.reach().after_step(@step) }
spec fn Ending.mentions(self) -> [tree.Mention] { @before.mentions() + @step.mentions() }

// Restates a route as one that ends in a step, if that leaves the positions in it as they were.
fn as_ending(take route: Route) -> Ending? {
  proved require route.is_sound()
  claim if result is some(ending) {
    ending.is_sound() and ending.reach().at_most((old route).reach())
  }

  claim if result is some(ending) and ending.before.is_here() {
    (old route).is_one_step(ending.step.axis)
  }

  claim if result is some(ending) { same_mentions(ending.mentions(), (old route).mentions()) }
  claim if result is some(ending) {
    spec stages = ending.before.applied() + ending.step.applied()
    if (old route).ends_in_union() {
      ends_with(stages, (old route).applied())
    } else {
      ending.before.origin() == (old route).origin() and stages == (old route).applied()
    }
  }

  match take route {
    :root | :context | :fallback(_, _, _) => none
    :walk(start, steps) => {
      var earlier = take steps
      step = earlier.pop() else panic("a walk has a step")
      if step.role is not :own { return none }  // It stands for `here()` or `root()`.
      Ending { before: if earlier.is_empty() { start } else { :walk(start, earlier) }, step }
    }
    :group(inner, conditions) => {
      if has_position(conditions) { return none }
      var ending = try as_ending(inner)
      proof tree.conditions_are_appended(
        ending.before.reach().after_move(ending.step),
        ending.step.conditions,
        conditions,
      )
      ending.step.conditions.append(conditions)
      ending
    }
    :union(branches) => merge(branches)
  }
}

// `a/b[1] | a/c[1]` finds two nodes under a parent, so to count a union's nodes together, its
// branches become one step, as in `a/*[self::b or self::c]`. They can differ only in that step's
// test and conditions.
fn merge(branches: [Route]) -> Ending? {
  proved require every branch in branches { branch.is_sound() }
  claim if result is some(ending) { ending.is_sound() }
  claim if result is some(ending) { ending.reach().at_most(Route.union(branches).reach()) }
  claim if result is some(ending) and ending.before.is_here() {
    every branch in branches { branch.is_one_step(ending.step.axis) }
  }

  claim if result is some(ending) {
    same_mentions(ending.mentions(), Route.union(branches).mentions())
  }

  var endings = List<Ending>()
  for at, branch in branches {
    invariant endings.size == at
    invariant same_mentions(
      endings.flat_map(done => done.mentions()),
      branches[..at].flat_map(done => done.mentions()),
    )
    invariant every index, ending in endings {
      ending.is_sound()
        and ending.reach().at_most(branches[index].reach())
        and if ending.before.is_here() { branches[index].is_one_step(ending.step.axis) }
    }

    endings.push(try as_ending(branch))
  }

  first = endings[0]
  if not endings.all(ending => can_merge(ending, first)) { return none }

  spec widest = Step { axis: first.step.axis, node_test: :any_node }
  spec tested = first.before.reach().after_move(widest).tested()
  prove every ending in endings {
    tested.at_most(ending.before.reach().after_move(ending.step))
  }

  prove every ending in endings {
    if tested.after_conditions(ending.step.conditions) is :inside { ending.reach() is :inside }
  }

  proof tree.conditions_never_leave(
    first.before.reach().after_move(first.step),
    first.step.conditions,
  )
  var is_wanted = as_check(first.step)
  for at, ending in endings[1..] {
    invariant same_mentions(
      first.before.mentions() + is_wanted.mentions(),
      endings[..at + 1].flat_map(done => done.mentions()),
    )
    invariant Condition { check: is_wanted }.is_sound()
    invariant if is_wanted.looks_inside(tested) { Route.union(branches).reach() is :inside }

    is_wanted = operation(is_wanted, :either, as_check(ending.step))
  }

  are_elements = endings.all(ending => ending.step.node_test.is_by_name())
  node_test: NodeTest = if are_elements { :any_name } else { :any_node }
  step = Step {
    axis: first.step.axis,
    node_test,
    conditions: [Condition { check: is_wanted }],
    branch_tests: tests_of(endings),
  }

  Ending { before: first.before, step }
}

// It's empty if they're all `node()`, since the merged step's own test says as much.
fn tests_of(endings: [Ending]) -> List<NodeTest> {
  var tests = List<NodeTest>()
  for Ending { step, .. } in endings {
    if step.branch_tests.is_empty() { tests.push_unique(step.node_test.without_name()) }
    for test in step.branch_tests { tests.push_unique(test) }
  }

  if tests is [:any_node] { [] } else { tests }
}

fn Ending.is_beside(self, other: Ending) -> Bool {
  @before.is_same_as(other.before) and @step.axis == other.step.axis
}

fn can_merge(ending: Ending, first: Ending) -> Bool {
  ending.is_beside(first)
    and ending.step.axis is not :attribute | :namespace  // `self::a` only matches an element.
    and not has_position(ending.step.conditions)         // `self::a[2]` would count just one node.
}

// A check that the current node passes a step's test and conditions.
fn as_check(step: Step) -> Expr {
  claim if step.is_sound() and not has_position(step.conditions) { result.is_sound() }
  claim every from: Reach {
    result.looks_inside(from) == (from.tested().after_conditions(step.conditions) is :inside)
  }

  claim result.mentions() == step.mentions()

  :nodes(:walk(:context, [Step { ..step, axis: :self }]))
}

pub fn has_position(conditions: [Condition]) -> Bool {
  conditions.any(condition => condition.scope is not none)
}
