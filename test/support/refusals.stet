// Says why a chain of calls should be refused, by the rules under "What's refused" in README.md.
// Like the model, it looks only at the calls, and uses none of the package's code.

import xpath { Axis, Leaf, Problem, Scope }
import ./recipe { Amount, Check, Pick, Recipe, Selector, Wanted }

pub type Reason =
  | impossible
  | inexpressible
  | position_without_scope
  | position_below_one
  | not_relative

pub fn reason_for(problem: Problem) -> Reason? {
  match problem {
    :impossible(_) => :impossible
    :inexpressible(_) => :inexpressible
    :position_without_scope => :position_without_scope
    :position_below_one(_) => :position_below_one
    :not_relative => :not_relative
    :invalid_name(_) | :reserved_prefix(_) | :reserved_namespace(_) | :empty_namespace => none
  }
}

// The package has to accept the chain if there are none, and otherwise give one of these.
pub fn reasons(recipe: Recipe) -> Set<Reason> {
  var judge = Judge {}
  for selector in recipe.selectors() {
    _ = judge.follow(selector, Spot {})
    _ = judge.plain(selector)
  }

  judge.reasons
}

type Judge { reasons: Set<Reason> = Set() }

// The kinds of leaf that a path's branches end on, perhaps along with all of their ancestors.
data Spot { leaves: List<Leaf> = [], has_ancestors: Bool = false }

// A step or a condition starts from each node by itself, and may have been meant for an ancestor.
fn Spot.sure_leaves(self) -> List<Leaf> {
  if @has_ancestors { [] } else { @leaves }
}

// Follows a path to see whether it looks inside a leaf, and returns where it ends.
// allow(may-not-terminate): each call is on a part of the recipe.
fn Judge.follow(edit self, selector: Selector, start: Spot) -> Spot {
  match selector {
    :root => Spot {}
    :here => copy start
    :step(from, axis, wanted) => @take_step(@follow(from, start).sure_leaves(), axis, wanted)
    :union(left, right) => Spot {
      leaves: @follow(left, start).sure_leaves() + @follow(right, start).sure_leaves(),
    }
    :then(first, second) => @follow(second, @follow(first, start))
    :filter(from, check) | :within(from, _, check) => {
      spot = @follow(from, start)
      tested = Spot { leaves: spot.sure_leaves() }
      for inner in Recipe.boolean(check).selectors() { _ = @follow(inner, tested) }
      picks_leaf = (selector is :within(_, :along_axis, _) and check == Pick.first.as_check())
        or (selector is :within(_, :overall, _) and check == Pick.last.as_check())
      if picks_leaf { Spot { leaves: spot.leaves } } else { tested }
    }
    :pick(from, scope, pick) => @follow(:within(copy from, scope, pick.as_check()), start)
  }
}

fn Judge.take_step(edit self, from: List<Leaf>, axis: Axis, wanted: Wanted) -> Spot {
  found: List<Leaf> = match (axis, wanted) {
    (:attribute, _) => [:attribute]
    (:namespace, _) => [:namespace]
    (_, :text) => [:text]
    (_, :comment) => [:comment]
    (_, :instruction(_)) => [:processing_instruction]
    else => []
  }

  looks_inside = match axis {
    :child | :descendant | :attribute | :namespace => not from.is_empty()
    :descendant_or_self => wanted is not :any_node and not from.all(leaf => found.has(leaf))
    else => false
  }

  if looks_inside { @reasons.add(:impossible) }
  if axis is :self | :descendant_or_self { return Spot { leaves: from + found } }
  if axis is :ancestor_or_self and wanted is :any_node {
    return Spot { leaves: from, has_ancestors: true }
  }

  Spot { leaves: found }
}

// Checks a path's positions. It returns the same path without `then` or `pick`, and with `within`
// only for a condition that uses a position.
// allow(may-not-terminate): each call is on a part of the recipe.
fn Judge.plain(edit self, selector: Selector) -> Selector {
  match selector {
    :root | :here => selector
    :step(from, axis, wanted) => :step(@plain(from), axis, wanted)
    :union(left, right) => :union(@plain(left), @plain(right))
    :then(first, second) => @continued(@plain(first), @plain(second))
    :filter(from, check) => @filtered(@plain(from), none, check)
    :within(from, scope, check) => @filtered(@plain(from), scope, check)
    :pick(from, scope, pick) => {
      if pick is :nth(index) and index < 1 { @reasons.add(:position_below_one) }
      @filtered(@plain(from), scope, pick.as_check())
    }
  }
}

fn Judge.filtered(edit self, take from: Selector, scope: Scope?, check: Check) -> Selector {
  for inner in Recipe.boolean(check).selectors() { _ = @plain(inner) }
  if not Recipe.boolean(check).uses_position() { return :filter(from, check) }

  if scope is none { @reasons.add(:position_without_scope) }
  if scope is some(named) and not can_count(from, named) { @reasons.add(:inexpressible) }
  :within(from, scope else :overall, check)
}

// allow(may-not-terminate): each call is on a part of `second`.
fn Judge.continued(edit self, first: Selector, second: Selector) -> Selector {
  match second {
    :root => {
      @reasons.add(:not_relative)
      :root
    }
    :here => copy first
    :step(from, axis, wanted) => :step(@continued(first, from), axis, wanted)
    :union(left, right) => :union(@continued(first, left), @continued(first, right))
    :filter(from, check) => :filter(@continued(first, from), check)
    :within(from, :overall, check) if first is not :root | :here and not is_picked(first) => {
      if not is_one_forward_step(from) { @reasons.add(:inexpressible) }
      :within(@continued(first, from), :along_axis, check)
    }
    :within(from, scope, check) => :within(@continued(first, from), scope, check)
    :then(_, _) | :pick(_, _, _) => panic("the path is plain")
  }
}

// `scopes` has those of the positions that the step has already.
data LastStep { before: Selector, axis: Axis, scopes: List<Scope> = [] }

// allow(may-not-terminate): each call is on a part of the path.
fn last_step(selector: Selector) -> LastStep? {
  match selector {
    :root | :here | :within(_, :overall, _) => none
    :step(before, axis, _) => LastStep { before, axis }
    :filter(from, _) => last_step(from)
    :within(from, scope, _) => {
      var last = try last_step(from)
      last.scopes.push(scope)
      last
    }
    :union(left, right) => {
      last = try last_step(left)
      is_shared = last_step(right) == last and last.scopes.is_empty()
      if is_shared and last.axis is not :attribute | :namespace { last } else { none }
    }
    :then(_, _) | :pick(_, _, _) => panic("the path is plain")
  }
}

fn can_count(selector: Selector, scope: Scope) -> Bool {
  if scope is :overall { return true }
  last = last_step(selector) else return false
  if last.axis is :descendant { return last.scopes.all(earlier => earlier == scope) }
  scope is :along_axis or last.axis is :child | :attribute | :namespace
}

// allow(may-not-terminate): each call is on a part of the path.
fn is_one_forward_step(selector: Selector) -> Bool {
  if selector is :filter(from, _) | :within(from, :overall, _) { return is_one_forward_step(from) }
  last_step(selector) is some(LastStep { before: :here, axis, .. })
    and axis is not :ancestor | :ancestor_or_self | :preceding | :preceding_sibling
    and can_count(selector, :along_axis)
}

// Whether it's a node that was picked :overall, and perhaps filtered afterward.
// allow(may-not-terminate): each call is on a part of the path.
fn is_picked(selector: Selector) -> Bool {
  match selector {
    :within(_, :overall, :compare(:equals, :position, picked))
      if is_literal(picked) or picked is :last => true
    :within(_, :overall, :compare(:equals, :position, :calculate(:minus, :last, offset)))
      if is_literal(offset) => true
    :within(from, :overall, _) | :filter(from, _) => is_picked(from)
    else => false
  }
}

fn is_literal(amount: Amount) -> Bool {
  amount is :constant(_) or (amount is :float(float) and float.value.is_finite())
}
