// Says why a chain of calls should be refused, by the rules under "What's refused" in
// docs/rules.md. Like the model, it looks only at the calls, and uses none of the package's code.

import xpath { Axis, Leaf, Problem, Scope }
import ./model { as_read }
import ./recipe { Amount, Check, Pick, Recipe, Selector, Wanted }
import ./values

pub type Reason =
  | impossible
  | inexpressible
  | position_without_scope
  | position_below_one
  | not_relative
  | invalid_word

pub fn reason_for(problem: Problem) -> Reason? {
  match problem {
    :impossible(_) => :impossible
    :inexpressible(_) => :inexpressible
    :position_without_scope => :position_without_scope
    :position_below_one(_) => :position_below_one
    :not_relative => :not_relative
    :invalid_word(_) => :invalid_word
    :invalid_name(_) | :reserved_prefix(_) | :reserved_namespace(_) | :empty_namespace => none
  }
}

// The package has to accept the chain if there are none, and otherwise give one of these.
pub fn reasons(recipe: Recipe) -> Set<Reason> {
  var judge = Judge {}
  judge.judge_words(recipe)
  for selector in recipe.selectors() {
    _ = judge.follow(selector, Spot {})
    _ = judge.plain(selector)
  }

  judge.reasons
}

// `is_inside_call` is true while a finished path is followed from the nodes that it was given to.
type Judge { reasons: Set<Reason> = Set(), is_inside_call: Bool = false }

// The kinds of leaf that one branch of a path has asked for. With none, it may be on an element.
type Branch = List<Leaf>

// Where a path's branches end, perhaps along with all of their ancestors.
data Spot { branches: List<Branch> = [[]], has_ancestors: Bool = false }

// A step or a condition starts from each node by itself, and may have been meant for an ancestor.
fn Spot.tested(self) -> Spot {
  if @has_ancestors { Spot {} } else { self }
}

fn Spot.along_with(self, other: Spot) -> Spot {
  Spot { branches: Set.of(@tested().branches + other.tested().branches).keys() }
}

fn Spot.has_attribute(self) -> Bool { @branches.any(branch => branch.has(:attribute)) }

// Follows a path to see whether it looks inside a leaf, and returns where it ends.
// `is_counted` says that only conditions come between it and a position that a step has to count.
// allow(may-not-terminate): each call is on a part of the recipe.
fn Judge.follow(edit self, selector: Selector, start: Spot, is_counted: Bool = false) -> Spot {
  match selector {
    :root => Spot {}
    :here => copy start
    :step(from, axis, wanted) => @take_step(@follow(from, start).tested(), axis, wanted)
    :union(left, right) => @follow(left, start).along_with(@follow(right, start))
    :or_else(first, second) => {
      sides = [@follow(first, start, is_counted), @follow(second, start, is_counted)]
      either = sides[0].along_with(sides[1])
      if either.has_attribute() { return either }
      sides.first_where(side => side.has_attribute()) else either
    }
    :then(first, second) => {
      spot = @follow(first, start)
      @judge_call(spot, [second])
      var inner = Judge { is_inside_call: true }
      inner.follow(second, spot)
    }
    :filter(from, check) | :within(from, _, check) => {
      is_on_step = is_counted
        or (selector is :within(_, :per_parent | :along_axis, _)
          and Recipe.boolean(check).uses_position())
      spot = @follow(from, start, is_on_step)
      is_spared =
        @is_inside_call and is_on_step and not spot.has_attribute() and ends_in_fallback(from)
      if not is_spared {
        @judge_call(spot.tested(), Recipe.boolean(check).selectors())
      }

      picks_leaf = (selector is :within(_, :along_axis, _) and check == Pick.first.as_check())
        or (selector is :within(_, :overall, _) and check == Pick.last.as_check())
      if picks_leaf { Spot { branches: spot.branches } } else { spot.tested() }
    }
    :pick(from, scope, pick) =>
      @follow(:within(copy from, scope, pick.as_check()), start, is_counted)
  }
}

// The paths in a call have to be possible themselves, and from one of the branches that it's made
// on. Inside another call, it's enough that each step suits some branch.
fn Judge.judge_call(edit self, spot: Spot, paths: [Selector]) {
  for path in paths {
    _ = @follow(path, if @is_inside_call { spot } else { Spot {} })
  }

  if @is_inside_call { return }

  refused = spot.branches.filter(branch => {
    start = Spot { ..spot, branches: [copy branch] }
    var alone = Judge { is_inside_call: true }
    for path in paths { _ = alone.follow(path, start) }
    not alone.reasons.is_empty()
  })

  @judge_union(spot, refused)
}

// A call is refused if it would be on every branch, or on one that's an attribute.
fn Judge.judge_union(edit self, spot: Spot, refused: [Branch]) {
  if refused.size == spot.branches.size or refused.any(branch => branch.has(:attribute)) {
    @reasons.add(:impossible)
  }
}

fn Judge.take_step(edit self, from: Spot, axis: Axis, wanted: Wanted) -> Spot {
  found: Branch = match (axis, wanted) {
    (:attribute, _) => [:attribute]
    (:namespace, _) => [:namespace]
    (_, :text) => [:text]
    (_, :comment) => [:comment]
    (_, :instruction(_)) => [:processing_instruction]
    else => []
  }

  refused = from.branches.filter(branch => match axis {
    :child | :descendant | :attribute | :namespace => not branch.is_empty()
    :descendant_or_self => wanted is not :any_node and not branch.all(leaf => found.has(leaf))
    else => false
  })

  @judge_union(from, refused)
  if axis is :self | :descendant_or_self {
    return Spot { branches: from.branches.map(branch => branch + found) }
  }

  if axis is :ancestor_or_self and wanted is :any_node {
    return Spot { branches: from.branches, has_ancestors: true }
  }

  Spot { branches: [found] }
}

// Checks each plain word, apart from those inside a path.
// allow(may-not-terminate): each call is on a part of the recipe.
fn Judge.judge_words(edit self, recipe: Recipe) {
  if recipe is :boolean(:matches(_, ignored, :has_word(given))) {
    word = as_read(given, ignored)
    if not values.words(word).has(word) { @reasons.add(:invalid_word) }
  }

  for operand in recipe.operands() { @judge_words(operand) }
}

// Checks a path's positions. It returns the same path without `then` or `pick`, and with `within`
// only for a condition that uses a position.
// allow(may-not-terminate): each call is on a part of the recipe.
fn Judge.plain(edit self, selector: Selector) -> Selector {
  match selector {
    :root | :here => selector
    :step(from, axis, wanted) => :step(@plain(from), axis, wanted)
    :union(left, right) => :union(@plain(left), @plain(right))
    :or_else(first, second) => :or_else(@plain_side(first), @plain_side(second))
    :then(first, second) => @continued(@plain(first), @plain(second))
    :filter(from, check) => @filtered(@plain(from), none, check)
    :within(from, scope, check) => @filtered(@plain(from), scope, check)
    :pick(from, scope, pick) => {
      if pick is :nth(index) and index < 1 { @reasons.add(:position_below_one) }
      @filtered(@plain(from), scope, pick.as_check())
    }
  }
}

// A fallback that's been through `then` is no longer part of a row of them.
fn Judge.plain_side(edit self, side: Selector) -> Selector {
  plain = @plain(side)
  if plain is :or_else(_, _) and side is not :or_else(_, _) {
    :filter(plain, :constant(true))
  } else {
    plain
  }
}

fn Judge.filtered(edit self, take from: Selector, scope: Scope?, check: Check) -> Selector {
  @judge_words(:boolean(check))
  for inner in Recipe.boolean(check).selectors() { _ = @plain(inner) }
  if not Recipe.boolean(check).uses_position() { return :filter(from, check) }

  if scope is none { @reasons.add(:position_without_scope) }
  if scope is some(named) and not can_count(from, named) { @reasons.add(:inexpressible) }
  :within(from, scope else :overall, check)
}

// allow(may-not-terminate): each call is on a part of `second`.
fn Judge.continued(edit self, first: Selector, second: Selector) -> Selector {
  match second {
    :root => {
      @reasons.add(:not_relative)
      :root
    }
    :here => copy first
    :step(from, axis, wanted) => :step(@continued(first, from), axis, wanted)
    :union(left, right) => :union(@continued(first, left), @continued(first, right))
    :or_else(left, right) => {
      (one, other) = (@continued(first, left), @continued(behind_gate(first, right), right))
      if is_one_node(first) or are_parallel(second) { return :or_else(one, other) }
      :union(:union(one, other), :here)  // Nothing can be counted together with `here()`.
    }
    :filter(from, check) => :filter(@continued(first, from), check)
    :within(from, :overall, check) if not is_one_node(first) => {
      if not is_one_forward_step(from) { @reasons.add(:inexpressible) }
      :within(@continued(first, from), :along_axis, check)
    }
    :within(from, scope, check) => :within(@continued(first, from), scope, check)
    :then(_, _) | :pick(_, _, _) => panic("the path is plain")
  }
}

// A second side with no step of its own doesn't count as the step that picked its node.
fn behind_gate(start: Selector, side: Selector) -> Selector {
  counts_itself = side is :within(_, _, _) and without_conditions(side) is :here
  if not counts_itself or not is_picked(start) { return start }
  :within(:step(start, :self, :any_node), :overall, Pick.first.as_check())
}

// `scopes` has those of the positions that the step has already.
data LastStep { before: Selector, axis: Axis, scopes: List<Scope> = [] }

// allow(may-not-terminate): each call is on a part of the path.
fn last_step(selector: Selector) -> LastStep? {
  match selector {
    :root | :here | :or_else(_, _) | :within(_, :overall, _) => none
    :step(before, axis, _) => LastStep { before, axis }
    :filter(from, _) => last_step(from)
    :within(from, scope, _) => {
      var last = try last_step(from)
      last.scopes.push(scope)
      last
    }
    :union(left, right) => {
      last = try last_step(left)
      is_shared = last_step(right) == last and last.scopes.is_empty()
      if is_shared and last.axis is not :attribute | :namespace { last } else { none }
    }
    :then(_, _) | :pick(_, _, _) => panic("the path is plain")
  }
}

// Whether all the branches in a row of fallbacks differ only in their last step's test and
// conditions.
fn are_parallel(row: Selector) -> Bool {
  lasts = sides(row).flat_map(side => branches(side)).map(branch => last_step(branch))
  lasts[0] is some(first)
    and lasts.all(last => last?.before == first.before and last?.axis == first.axis)
}

// allow(may-not-terminate): each call is on a part of the path.
fn sides(row: Selector) -> List<Selector> {
  if row is :or_else(first, second) { sides(first) + sides(second) } else { [row] }
}

// allow(may-not-terminate): each call is on a part of the path.
fn branches(path: Selector) -> List<Selector> {
  if path is :union(left, right) { branches(left) + branches(right) } else { [path] }
}

// If a path is a fallback with some conditions, this returns its sides with those conditions. Any
// position among them has to be one that each side counts by itself.
// allow(may-not-terminate): each call is on a part of the path.
fn narrowed_sides(path: Selector) -> List<Selector>? {
  match path {
    :or_else(first, second) => [first, second]
    :filter(from, check) => (try narrowed_sides(from)).map(side => Selector.filter(side, check))
    :within(from, scope, check) if scope is not :overall =>
      (try narrowed_sides(from)).map(side => Selector.within(side, scope, check))
    else => none
  }
}

fn ends_in_fallback(path: Selector) -> Bool {
  var judge = Judge {}
  narrowed_sides(judge.plain(path)) is not none
}

// allow(may-not-terminate): each call is on a side of the path.
fn can_count(selector: Selector, scope: Scope) -> Bool {
  if scope is :overall { return true }
  if narrowed_sides(selector) is some(both) { return both.all(side => can_count(side, scope)) }
  last = last_step(selector) else return false
  if last.axis is :descendant { return last.scopes.all(earlier => earlier == scope) }
  scope is :along_axis or last.axis is :child | :attribute | :namespace
}

// allow(may-not-terminate): each call is on a part of the path.
fn is_one_forward_step(selector: Selector) -> Bool {
  if selector is :filter(from, _) | :within(from, :overall, _) { return is_one_forward_step(from) }
  if narrowed_sides(selector) is some(both) {
    return are_parallel(without_conditions(selector))
      and both.all(side => is_one_forward_step(side))
  }

  last_step(selector) is some(LastStep { before: :here, axis, .. })
    and axis is not :ancestor | :ancestor_or_self | :preceding | :preceding_sibling
    and can_count(selector, :along_axis)
}

// allow(may-not-terminate): each call is on a part of the path.
fn without_conditions(path: Selector) -> Selector {
  if path is :filter(from, _) | :within(from, _, _) { without_conditions(from) } else { path }
}

fn is_one_node(path: Selector) -> Bool { path is :root | :here or is_picked(path) }

// Whether it's a node that was picked :overall, and perhaps filtered afterward.
// allow(may-not-terminate): each call is on a part of the path.
fn is_picked(selector: Selector) -> Bool {
  match selector {
    :within(_, :overall, :compare(:equals, :position, picked))
      if is_literal(picked) or picked is :last => true
    :within(_, :overall, :compare(:equals, :position, :calculate(:minus, :last, offset)))
      if is_literal(offset) => true
    :within(from, :overall, _) | :filter(from, _) => is_picked(from)
    else => false
  }
}

fn is_literal(amount: Amount) -> Bool {
  amount is :constant(_) or (amount is :float(float) and float.value.is_finite())
}
