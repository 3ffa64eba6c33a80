// Random chains that count from the last overall of a path with a backward step, in any place in a
// query. They stay clear of what docs/engines.md says an engine still gets wrong.

import random { Rng }
import xpath { Axis }
import ../recipe { Check, Recipe, Selector, Wanted }
import ./choices { pick }
import ./parts { from_last, simple_check, simple_test }
import ./places { anywhere }

pub fn backward_last_recipe(edit rng: Rng) -> Recipe {
  var path = backward_path(edit rng)
  path = match rng.below(10) {
    // Inside a condition, Java still loses the last of this, unless it's counted twice.
    0 => :within(path, :overall, from_last(edit rng))
    1..=4 => onward(edit rng, path)
    5 | 6 => onward(edit rng, with_other_sides(edit rng, path))
    7 => with_other_sides(edit rng, onward(edit rng, path))
    else => with_other_sides(edit rng, path)
  }

  if rng.chance(0.2) {
    path = :within(path, :overall, :compare(:at_most, :position, :constant(3)))
    if rng.chance(0.5) { path = :step(path, :self, :any_node) }
  }

  path = :within(path, :overall, from_last(edit rng))
  if rng.chance(0.5) {
    // Each element asks this afresh, so a wrong node is likely to show.
    is_found: Check = :any_differs(path, :nodes(:step(:here, :parent, :any_node)))
    path = :filter(:step(:root, :descendant, :any_name), is_found)
  }

  anywhere(edit rng, path, :child)
}

// Makes a path one of the two or three sides of a fallback or a union.
fn with_other_sides(edit rng: Rng, take given: Selector) -> Selector {
  var path = take given
  for _ in 0..rng.between(1, 2) {
    other: Selector = match rng.below(8) {
      0 | 1 => :step(:here, :child, :named("", "missing"))
      2 | 3 => onward(edit rng, :here)
      4 => :root
      else => backward_path(edit rng)
    }

    path = match rng.below(4) {
      0 | 1 => :or_else(other, path)
      2 => :or_else(path, other)
      else => :union(other, path)
    }
  }

  // A fallback that `then` has followed may have become a union.
  if rng.chance(0.2) { :then(:step(:here, :self, :any_name), path) } else { path }
}

// It ends in a backward step, which mostly starts from one node.
fn backward_path(edit rng: Rng) -> Selector {
  start: Selector = match rng.below(10) {
    0 | 1 => :filter(:here, simple_check(edit rng))
    2..=4 => onward(edit rng, :here)
    else => :here
  }

  axis: Axis = pick(edit rng, [:ancestor, :ancestor_or_self, :preceding, :preceding_sibling])
  path: Selector = :step(start, axis, wide_test(edit rng))
  match rng.below(8) {
    0 => :filter(path, simple_check(edit rng))
    1 => :within(path, :along_axis, :compare(:at_most, :position, :constant(2)))
    else => path
  }
}

// One more step, which mostly stays on the node or goes to its attributes.
fn onward(edit rng: Rng, take path: Selector) -> Selector {
  match rng.below(10) {
    0..=3 => :step(path, :attribute, wide_test(edit rng))
    4 | 5 => :step(path, :self, :any_node)
    6..=8 => :step(path, :self, wide_test(edit rng))
    else => :step(path, pick(edit rng, [:child, :parent, :descendant]), wide_test(edit rng))
  }
}

// A path has to find several nodes for its last one to be lost.
fn wide_test(edit rng: Rng) -> Wanted {
  if rng.chance(0.4) { :any_name } else { simple_test(edit rng) }
}
