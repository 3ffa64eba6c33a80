// Random chains that have five of the forms that are written longer, often inside one another. The
// other parts are simple, so that they stay clear of what docs/engines.md says an engine still gets
// wrong.

import random { Rng }
import xpath { Axis, Scope }
import ../document { values }
import ../recipe { Check, Operand, Recipe, Selector }
import ./choices { pick }
import ./parts { from_last, random_plain_match, simple_check, simple_test }

type Form = first_of_union | union_operand | filtered_here | last_after_condition | match_after_last

pub fn mixed_forms_recipe(edit rng: Rng) -> Recipe {
  var path = random_form(edit rng, 1)
  for _ in 0..rng.below(3) { path = surround(edit rng, path) }
  match rng.below(10) {
    0 => :number(:count(path))
    1 => :string(:of_nodes(:string, path))
    2 => :boolean(if path is :filter(_, check) { check } else { :exists(path) })
    else => :nodes(path)
  }
}

// allow(may-not-terminate): each call lowers the depth.
fn random_form(edit rng: Rng, depth: Int) -> Selector {
  match pick(edit rng, Form.all) {
    :first_of_union => {
      step = dotted(edit rng, :within(simple_path(edit rng), :along_axis, from_last(edit rng)))
      :pick(dotted(edit rng, union_with(edit rng, step, depth)), :overall, :first)
    }
    :union_operand => :filter(part(edit rng, depth), union_check(edit rng, depth, 2))
    :filtered_here => {
      start: Selector = if rng.chance(0.6) {
        :here
      } else {
        :step(:here, pick(edit rng, [:self, :descendant_or_self]), :any_node)
      }

      var path: Selector = :here
      for _ in 0..rng.between(1, 2) { path = :filter(path, condition(edit rng, depth)) }
      :then(start, descendants(edit rng, path))
    }
    :last_after_condition => {
      var path = part(edit rng, depth)
      if rng.chance(0.5) { path = union_with(edit rng, path, depth) }
      for _ in 0..rng.between(1, 2) {
        earlier: Check = match rng.below(3) {
          0 => condition(edit rng, depth)
          1 => :compare(:at_most, :position, :constant(3))
          else => from_last(edit rng)
        }

        path = :within(path, :overall, earlier)
      }

      :within(path, :overall, from_last(edit rng))
    }
    :match_after_last => {
      axis: Axis = pick(edit rng, [:ancestor, :ancestor_or_self, :preceding_sibling, :child])
      path: Selector =
        :within(:step(:here, axis, simple_test(edit rng)), :along_axis, from_last(edit rng))
      check = random_plain_match(edit rng, :nodes(dotted(edit rng, path)), ["1", "2", "it's", `'"`])
      :filter(part(edit rng, depth), check)
    }
  }
}

// Each way to go on to the nodes inside a path's.
fn descendants(edit rng: Rng, take path: Selector) -> Selector {
  wanted = if rng.chance(0.2) { :any_node } else { simple_test(edit rng) }
  found: Selector = match rng.below(4) {
    0 => :step(path, :descendant_or_self, wanted)
    1 => :step(:step(path, :descendant_or_self, :any_node), :child, wanted)
    else => :step(path, :descendant, wanted)
  }

  if rng.chance(0.1) { :pick(found, pick(edit rng, Scope.all), :first) } else { found }
}

fn condition(edit rng: Rng, depth: Int) -> Check {
  if rng.chance(0.3) { :exists(part(edit rng, depth)) } else { simple_check(edit rng) }
}

// A union on either side of a comparison, or among some levels of `and` and `or`.
// allow(may-not-terminate): each call lowers the depth or the levels.
fn union_check(edit rng: Rng, depth: Int, levels: Int) -> Check {
  if levels > 0 and rng.chance(0.5) {
    (check, other) = (union_check(edit rng, depth, levels - 1), simple_check(edit rng))
    (left, right) = if rng.chance(0.5) { (check, other) } else { (other, check) }
    return if rng.chance(0.5) { :both(left, right) } else { :either(left, right) }
  }

  attributes: Selector = :step(:here, :attribute, simple_test(edit rng))
  branch = if rng.chance(0.3) { copy attributes } else { simple_path(edit rng) }
  union = union_with(edit rng, branch, depth)
  other: Operand = pick(edit rng, [
    :nodes(attributes),
    :nodes(union),
    :string(:constant(pick(edit rng, values))),
    :string(:of_nodes(:string, attributes)),
    :number(:count(attributes)),
  ])

  pick(edit rng, [
    :exists(union),
    :any_equals(union, other),
    :any_differs(union, other),
    :any_equals(attributes, :nodes(union)),
  ])
}

// Puts a path in some other place in a query.
fn surround(edit rng: Rng, take path: Selector) -> Selector {
  elements: Selector = :step(:root, :descendant, :any_name)
  match rng.below(9) {
    0 => :then(path, simple_path(edit rng))
    1 => :filter(path, simple_check(edit rng))
    2 => :pick(path, :overall, pick(edit rng, [:first, :nth(2), :last]))
    3 => union_with(edit rng, path, 0)
    4 => :then(:pick(elements, :overall, :nth(2)), path)
    5 => :then(simple_path(edit rng), path)
    6 => :filter(elements, :compare(:equals, :count(path), :constant(rng.below(3))))
    7 => :filter(elements, :any_equals(path, :string(:constant(pick(edit rng, values)))))
    else =>
      :filter(elements, if rng.chance(0.5) { :exists(path) } else { :opposite(:exists(path)) })
  }
}

// Adds one or two branches, on either side.
fn union_with(edit rng: Rng, take path: Selector, depth: Int) -> Selector {
  var union = take path
  for _ in 0..rng.between(1, 2) {
    other = part(edit rng, depth)
    union =
      dotted(edit rng, if rng.chance(0.5) { :union(union, other) } else { :union(other, union) })
  }

  union
}

// It may add a step that changes nothing, which libxml2 leaves out.
fn dotted(edit rng: Rng, take path: Selector) -> Selector {
  if rng.chance(0.1) { :step(path, :self, :any_node) } else { path }
}

fn part(edit rng: Rng, depth: Int) -> Selector {
  if depth > 0 and rng.chance(0.2) {
    random_form(edit rng, depth - 1)
  } else {
    simple_path(edit rng)
  }
}

fn simple_path(edit rng: Rng) -> Selector {
  axis: Axis = pick(edit rng, [:child, :child, :child, :descendant, :following_sibling])
  step: Selector = :step(:here, axis, simple_test(edit rng))
  if rng.chance(0.15) { :filter(step, simple_check(edit rng)) } else { step }
}
