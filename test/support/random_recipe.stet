// Random chains of calls. They lean toward the shapes that the package has to rewrite.

import random { Rng }
import xpath { Axis, Scope }
import ./document { names, pick, uris, values }
import ./recipe { Amount, Check, Selector, Wanted }

// allow(may-not-terminate): nearly every call lowers the depth, and none recurses for long at 0.
pub fn random_selector(edit rng: Rng, depth: Int) -> Selector {
  start: Selector = pick(edit rng, [:root, :here, :step(:root, :descendant, :any_name)])
  extend(edit rng, start, depth)
}

fn extend(edit rng: Rng, take start: Selector, depth: Int) -> Selector {
  var selector = take start
  for _ in 0..rng.between(1, depth + 1) {
    selector = match rng.below(if depth == 0 { 4 } else { 11 }) {
      0..=2 => :step(selector, random_axis(edit rng), random_wanted(edit rng))
      3 => :then(selector, fork(edit rng))
      4 => :union(selector, random_selector(edit rng, depth - 1))
      5 => :then(selector, extend(edit rng, :here, depth - 1))
      6 => :then(selector, :within(fork(edit rng), :overall, random_check(edit rng, 1, true)))
      7 => :filter(selector, random_check(edit rng, depth - 1, false))
      else => :within(selector, pick(edit rng, Scope.all), random_check(edit rng, depth - 1, true))
    }
  }

  selector
}

// One step, or a union of two that mostly share an axis. Either may have a condition.
fn fork(edit rng: Rng) -> Selector {
  axis = random_axis(edit rng)
  left = branch(edit rng, axis)
  if rng.chance(0.3) { return left }
  other_axis = if rng.chance(0.85) { axis } else { random_axis(edit rng) }
  :union(left, branch(edit rng, other_axis))
}

fn branch(edit rng: Rng, axis: Axis) -> Selector {
  step: Selector = :step(:here, axis, random_wanted(edit rng))
  match rng.below(8) {
    0 => :filter(step, :exists(:step(:here, :attribute, :any_name)))
    1 => :within(step, pick(edit rng, Scope.all), random_check(edit rng, 0, true))
    else => step
  }
}

fn random_axis(edit rng: Rng) -> Axis {
  if rng.chance(0.55) { return pick(edit rng, [:child, :descendant]) }
  pick(edit rng, Axis.all.filter(axis => axis is not :namespace))
}

fn random_wanted(edit rng: Rng) -> Wanted {
  match rng.below(12) {
    0..=3 => :named(pick(edit rng, uris), pick(edit rng, names))
    4 => :local(pick(edit rng, names))
    5..=8 => :any_name
    9 | 10 => :any_node
    else => pick(edit rng, [:text, :comment])
  }
}

fn random_check(edit rng: Rng, depth: Int, has_scope: Bool) -> Check {
  if has_scope and (depth == 0 or rng.chance(0.6)) {
    picked: Amount =
      pick(edit rng, [:constant(1), :constant(2), :last, :minus(:last, :constant(1))])
    return :equal(:position, picked)
  }

  inner = depth - 1
  match rng.below(if depth == 0 { 4 } else { 9 }) {
    0 => :exists(operand(edit rng, depth))
    1 => :any_equals(operand(edit rng, depth), pick(edit rng, values))
    2 => :first_equals(operand(edit rng, depth), pick(edit rng, values))
    3 => :first_contains(operand(edit rng, depth), pick(edit rng, values))
    4 => :equal(random_amount(edit rng, depth, has_scope), random_amount(edit rng, 0, has_scope))
    5 => :less(random_amount(edit rng, depth, has_scope), random_amount(edit rng, 0, has_scope))
    6 => :opposite(random_check(edit rng, inner, has_scope))
    7 => :both(random_check(edit rng, inner, has_scope), random_check(edit rng, inner, has_scope))
    else => :either(random_check(edit rng, inner, has_scope), random_check(edit rng, inner, false))
  }
}

fn operand(edit rng: Rng, depth: Int) -> Selector {
  if rng.chance(0.2) { pick(edit rng, [:root, :here]) } else { extend(edit rng, :here, depth) }
}

fn random_amount(edit rng: Rng, depth: Int, has_scope: Bool) -> Amount {
  if depth == 0 or rng.chance(0.2) {
    if has_scope and rng.chance(0.6) { return pick(edit rng, [:position, :last]) }
    return if rng.chance(0.7) {
      :constant(rng.between(-1, 3))
    } else {
      :count(operand(edit rng, 0))
    }
  }

  left = random_amount(edit rng, depth - 1, has_scope)
  right = random_amount(edit rng, depth - 1, has_scope)
  pick(edit rng, [:plus(left, right), :minus(left, right), :times(left, right)])
}
