// Random chains around `or_else`. The sides are short, so that each is often the one that's chosen,
// and they stay clear of what README.md says an engine still gets wrong.

import random { Rng }
import xpath { Axis, Scope }
import ./document { names, pick, values }
import ./match_recipe { random_plain_match }
import ./recipe { Check, Recipe, Selector, Wanted }

pub fn fallback_recipe(edit rng: Rng) -> Recipe {
  axis = random_axis(edit rng)
  anywhere(edit rng, fallback(edit rng, axis, 2), axis)
}

// A query that has this path in some place. The sides that it's given mostly end on this axis.
pub fn anywhere(edit rng: Rng, take given: Selector, axis: Axis) -> Recipe {
  var path = take given
  for _ in 0..rng.below(4) { path = surround(edit rng, path, axis) }
  match rng.below(10) {
    0 => :number(:count(path))
    1 => :string(:of_nodes(:string, path))
    2 => :boolean(check_on(edit rng, path))
    else => :nodes(path)
  }
}

// Its sides mostly end on this axis.
// allow(may-not-terminate): each call lowers the depth.
fn fallback(edit rng: Rng, axis: Axis, depth: Int) -> Selector {
  :or_else(side(edit rng, axis, depth - 1), side(edit rng, axis, depth - 1))
}

fn side(edit rng: Rng, axis: Axis, depth: Int) -> Selector {
  path: Selector = match rng.below(20) {
    0 | 1 | 2 if depth > 0 => fallback(edit rng, axis, depth)
    3 => :union(step(edit rng, :here, axis), side(edit rng, axis, 0))
    4 => pick(edit rng, [:here, :root])
    5 | 6 => step(edit rng, :root, :descendant)
    7 | 8 => step(edit rng, :step(:here, :child, :any_name), axis)
    9 => step(edit rng, :here, random_axis(edit rng))
    10 if rng.chance(0.5) => {
      backward: Axis =
        pick(edit rng, [:ancestor, :ancestor_or_self, :preceding, :preceding_sibling])
      :pick(step(edit rng, :here, backward), :overall, :last)
    }
    else => step(edit rng, :here, axis)
  }

  if rng.chance(0.2) { narrowed(edit rng, path) } else { path }
}

// Goes on from a path, leads up to it, or puts it in a condition.
fn surround(edit rng: Rng, take path: Selector, axis: Axis) -> Selector {
  match rng.below(12) {
    0..=3 => narrowed(edit rng, path)
    4 if rng.chance(0.3) => :then(:step(:here, :descendant_or_self, :any_node), path)
    4..=6 => :then(start(edit rng), path)
    7 => step(edit rng, path, random_axis(edit rng))
    8 => :then(path, fallback(edit rng, random_axis(edit rng), 1))
    9 => {
      other = side(edit rng, axis, 0)
      pick(edit rng, [
        :union(path, other),
        :union(other, path),
        :or_else(path, other),
        :or_else(other, path),
      ])
    }
    else => :filter(start(edit rng), check_on(edit rng, path))
  }
}

fn start(edit rng: Rng) -> Selector {
  elements: Selector = :step(:root, :descendant, :any_name)
  pick(edit rng, [
    elements,
    elements,
    elements,
    :root,
    :here,
    :pick(elements, :overall, :nth(2)),
    :step(:here, :child, :any_name),
    :step(elements, :attribute, :any_name),
    :step(elements, :child, :text),
  ])
}

fn narrowed(edit rng: Rng, take path: Selector) -> Selector {
  scope = pick(edit rng, Scope.all)
  match rng.below(4) {
    0 => :filter(path, :exists(step(edit rng, :here, pick(edit rng, [:child, :attribute]))))
    1 => :within(path, scope, :compare(:at_most, :position, :constant(2)))

    // Along a backward axis, Java miscounts the last if another condition follows.
    2 if scope is not :along_axis => :pick(path, scope, :last)
    else => :pick(path, scope, pick(edit rng, [:first, :nth(2)]))
  }
}

fn check_on(edit rng: Rng, take path: Selector) -> Check {
  match rng.below(6) {
    0 => :exists(path)
    1 => :opposite(:exists(path))
    2 => :both(:exists(path), :exists(step(edit rng, :here, :attribute)))
    3 => :any_equals(path, :string(:constant(pick(edit rng, values))))
    4 => :compare(:equals, :count(path), :constant(rng.below(3)))
    else => random_plain_match(edit rng, :nodes(path), ["1", "2", "it's", `'"`])
  }
}

fn random_axis(edit rng: Rng) -> Axis {
  if rng.chance(0.6) { return pick(edit rng, [:child, :child, :descendant]) }

  // The engines disagree on namespace nodes, and on what follows an attribute.
  pick(edit rng, Axis.all.filter(axis => axis is not :namespace | :following))
}

fn step(edit rng: Rng, take from: Selector, axis: Axis) -> Selector {
  name = pick(edit rng, names)
  wanted: Wanted = match rng.below(12) {
    0 => :any_name
    1 if axis is :following_sibling => :text  // Java finds namespace nodes beside an attribute.
    1 => pick(edit rng, [:any_node, :text])
    2..=5 => :local(name)
    else => :named("", name)
  }

  :step(from, axis, wanted)
}
