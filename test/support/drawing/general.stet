// Random chains of calls. They lean toward the shapes that the package has to rewrite.

import random { Rng }
import xpath { Axis, Scope }
import ../document { languages, names, uris, values, xml_uri }
import ../recipe { Amount, Check, Operand, Recipe, Selector, Wanted, Words }
import ./choices { pick }
import ./parts { random_plain_match }

pub fn general_recipe(edit rng: Rng) -> Recipe {
  depth = rng.between(1, 3)
  match rng.below(8) {
    0 => :string(random_words(edit rng, depth, false))
    1 => :number(random_amount(edit rng, depth, false))
    2 => :boolean(random_check(edit rng, depth, false))
    else => :nodes(random_selector(edit rng, depth))
  }
}

// allow(may-not-terminate): nearly every call lowers the depth, and none recurses for long at 0.
fn random_selector(edit rng: Rng, depth: Int) -> Selector {
  start: Selector = pick(edit rng, [:root, :here, :step(:root, :descendant, :any_name)])
  extend(edit rng, start, depth)
}

fn extend(edit rng: Rng, take start: Selector, depth: Int) -> Selector {
  var selector = take start
  for _ in 0..rng.between(1, depth + 1) {
    selector = match rng.below(if depth == 0 { 4 } else { 12 }) {
      0 if rng.chance(0.1) => {
        namespaces: Selector = :step(selector, :namespace, random_wanted(edit rng))
        :step(namespaces, :parent, :any_node)
      }
      1 if rng.chance(0.1) => {
        rising: Selector = :step(selector, :ancestor_or_self, :any_node)
        :pick(rising, pick(edit rng, [:overall, :along_axis]), pick(edit rng, [:first, :last]))
      }
      0..=2 => :step(selector, random_axis(edit rng), random_wanted(edit rng))
      3 => :then(selector, fork(edit rng))
      4 if rng.chance(0.2) => :union(selector, operand(edit rng, 0))
      4 => :union(selector, random_selector(edit rng, depth - 1))
      5 if rng.chance(0.05) => :then(selector, random_selector(edit rng, depth - 1))
      5 => :then(selector, extend(edit rng, :here, depth - 1))
      6 => :then(selector, :within(fork(edit rng), :overall, random_check(edit rng, 1, true)))
      7 => :filter(selector, random_check(edit rng, depth - 1, rng.chance(0.05)))
      8 if rng.chance(0.1) => :pick(selector, pick(edit rng, Scope.all), :nth(rng.between(-1, 3)))
      8 => :pick(selector, pick(edit rng, Scope.all), pick(edit rng, [:first, :nth(2), :last]))
      9 if rng.chance(0.5) => :or_else(selector, random_selector(edit rng, depth - 1))
      9 => :then(selector, :or_else(fork(edit rng), extend(edit rng, :here, depth - 1)))
      else => :within(selector, pick(edit rng, Scope.all), random_check(edit rng, depth - 1, true))
    }
  }

  selector
}

// One step, or a union of two that mostly share an axis. Either may have a condition.
fn fork(edit rng: Rng) -> Selector {
  axis = random_axis(edit rng)
  left = branch(edit rng, axis)
  if rng.chance(0.3) { return left }
  other_axis = if rng.chance(0.85) { axis } else { random_axis(edit rng) }
  :union(left, branch(edit rng, other_axis))
}

fn branch(edit rng: Rng, axis: Axis) -> Selector {
  step: Selector = :step(:here, axis, random_wanted(edit rng))
  match rng.below(8) {
    0 => :filter(step, :exists(:step(:here, :attribute, :any_name)))
    1 => :within(step, pick(edit rng, Scope.all), random_check(edit rng, 0, true))
    else => step
  }
}

fn random_axis(edit rng: Rng) -> Axis {
  if rng.chance(0.55) { return pick(edit rng, [:child, :descendant]) }
  pick(edit rng, Axis.all)
}

fn random_wanted(edit rng: Rng) -> Wanted {
  match rng.below(14) {
    0..=3 => :named(pick(edit rng, uris), pick(edit rng, names))
    4 => :local(pick(edit rng, names))
    5..=8 => :any_name
    9 | 10 => :any_node
    11 => pick(edit rng, [:text, :comment])
    12 => pick(edit rng, [:instruction(none), :instruction("a")])
    else => pick(edit rng, [:any_name_in("urn:p"), :any_name_in("urn:q"), :named(xml_uri, "lang")])
  }
}

fn random_check(edit rng: Rng, depth: Int, has_scope: Bool) -> Check {
  if has_scope and (depth == 0 or rng.chance(0.5)) {
    next_to_last: Amount = :calculate(:minus, :last, :constant(1))
    picked: Amount = pick(edit rng, [:constant(1), :constant(2), :last, next_to_last])
    return :compare(:equals, :position, picked)
  }

  inner = depth - 1
  match rng.below(if depth == 0 { 9 } else { 18 }) {
    0 | 1 => :exists(operand(edit rng, depth))
    2 if rng.chance(0.5) => random_plain_match(edit rng, :nodes(operand(edit rng, depth)), values)
    2 | 3 => :any_equals(operand(edit rng, depth), random_operand(edit rng, depth, has_scope))
    4 => :any_differs(operand(edit rng, depth), random_operand(edit rng, depth, has_scope))
    5..=7 => {
      words: Words = if rng.chance(0.6) {
        :of_nodes(:string, operand(edit rng, depth))
      } else {
        random_words(edit rng, depth, has_scope)
      }

      if rng.chance(0.3) { return random_plain_match(edit rng, :string(words), values) }

      :compare_words(pick(edit rng, recipe.WordsTest.all), words, random_words(edit rng, 0, false))
    }
    8 if rng.chance(0.5) => :constant(rng.chance(0.7))
    8 if rng.chance(0.7) => :has_language(:constant(pick(edit rng, languages)))
    8 => :has_language(random_words(edit rng, depth, has_scope))
    9..=12 => {
      left = random_amount(edit rng, depth, has_scope)
      right = random_amount(edit rng, rng.below(2), has_scope)
      comparison = if rng.chance(0.3) { :equals } else { pick(edit rng, recipe.NumberTest.all) }
      if rng.chance(0.5) {
        :compare(comparison, left, right)
      } else {
        :compare(comparison, right, left)
      }
    }
    13 => :opposite(random_check(edit rng, inner, has_scope))
    14 | 15 =>
      :both(random_check(edit rng, inner, has_scope), random_check(edit rng, inner, has_scope))
    else => :either(random_check(edit rng, inner, has_scope), random_check(edit rng, inner, false))
  }
}

fn operand(edit rng: Rng, depth: Int) -> Selector {
  if rng.chance(0.2) { pick(edit rng, [:root, :here]) } else { extend(edit rng, :here, depth) }
}

fn random_operand(edit rng: Rng, depth: Int, has_scope: Bool) -> Operand {
  match rng.below(5) {
    0 => :nodes(operand(edit rng, 0))
    1 => :number(random_amount(edit rng, depth, has_scope))
    2 => :string(random_words(edit rng, depth, has_scope))
    else => :string(:constant(pick(edit rng, values)))
  }
}

fn random_words(edit rng: Rng, depth: Int, has_scope: Bool) -> Words {
  if depth == 0 or rng.chance(0.2) {
    if rng.chance(0.4) {
      return :of_nodes(pick(edit rng, recipe.Property.all), operand(edit rng, 0))
    }

    return :constant(
      if rng.chance(0.7) { pick(edit rng, values) } else { pick(edit rng, ["", " ", "a"]) }
    )
  }

  inner = depth - 1
  words = random_words(edit rng, inner, has_scope)
  other = random_words(edit rng, rng.between(0, inner), has_scope)
  start = random_amount(edit rng, 0, has_scope)
  match rng.below(10) {
    // Engines differ in how they write a very long number, so this one is short.
    0 => :of_amount(start)
    1 => :of_check(random_check(edit rng, inner, has_scope))
    2 => :normalize_space(words)
    3 => :translate(words, other, random_words(edit rng, 0, has_scope))
    4 => :substring_from(words, start)
    5 => :substring(words, start, random_amount(edit rng, inner, has_scope))
    6 => :combine(:concat, words, other)
    else => :combine(pick(edit rng, recipe.Combination.all), words, other)
  }
}

fn random_amount(edit rng: Rng, depth: Int, has_scope: Bool) -> Amount {
  if depth == 0 or rng.chance(0.2) {
    if has_scope and rng.chance(0.6) { return pick(edit rng, [:position, :last]) }
    return match rng.below(10) {
      0 | 1 => :count(operand(edit rng, 0))
      2 | 3 => :float(pick(edit rng, recipe.Float.all))
      else => :constant(rng.between(-1, 3))
    }
  }

  inner = depth - 1
  match rng.below(14) {
    0 => :sum(operand(edit rng, inner))
    1 => :of_nodes(operand(edit rng, inner))
    2 => :of_words(random_words(edit rng, inner, has_scope))
    3 => :of_check(random_check(edit rng, inner, has_scope))
    4 => :length(random_words(edit rng, inner, has_scope))
    5 | 6 =>
      :rounded(pick(edit rng, recipe.Rounding.all), random_amount(edit rng, inner, has_scope))
    else => {
      left = random_amount(edit rng, inner, has_scope)
      right = random_amount(edit rng, inner, has_scope)
      :calculate(pick(edit rng, recipe.Arithmetic.all), left, right)
    }
  }
}
