// Puts a path in a random place in a query, since an engine may only misread it in some.

import random { Rng }
import xpath { Axis }
import ../document { values }
import ../recipe { Check, Recipe, Selector }
import ./choices { pick }
import ./parts { fallback, narrowed, random_axis, random_plain_match, random_step, side }

// A query that has this path in some place. The sides that it's given mostly end on this axis.
pub fn anywhere(edit rng: Rng, take given: Selector, axis: Axis) -> Recipe {
  var path = take given
  for _ in 0..rng.below(4) { path = surround(edit rng, path, axis) }
  match rng.below(10) {
    0 => :number(:count(path))
    1 => :string(:of_nodes(:string, path))
    2 => :boolean(check_on(edit rng, path))
    else => :nodes(path)
  }
}

// Goes on from a path, leads up to it, or puts it in a condition.
fn surround(edit rng: Rng, take path: Selector, axis: Axis) -> Selector {
  match rng.below(12) {
    0..=3 => narrowed(edit rng, path)

    // Very rarely, this makes `descendant-or-self::node()[c]/b`, which is a listed fault of Java's.
    // The families' seeds draw none that shows it, but a change to what's drawn may.
    4 if rng.chance(0.3) => :then(:step(:here, :descendant_or_self, :any_node), path)
    4..=6 => :then(start(edit rng), path)
    7 => random_step(edit rng, path, random_axis(edit rng))
    8 => :then(path, fallback(edit rng, random_axis(edit rng), 1))
    9 => {
      other = side(edit rng, axis, 0)
      pick(edit rng, [
        :union(path, other),
        :union(other, path),
        :or_else(path, other),
        :or_else(other, path),
      ])
    }
    else => :filter(start(edit rng), check_on(edit rng, path))
  }
}

fn start(edit rng: Rng) -> Selector {
  elements: Selector = :step(:root, :descendant, :any_name)
  pick(edit rng, [
    elements,
    elements,
    elements,
    :root,
    :here,
    :pick(elements, :overall, :nth(2)),
    :step(:here, :child, :any_name),
    :step(elements, :attribute, :any_name),
    :step(elements, :child, :text),
  ])
}

fn check_on(edit rng: Rng, take path: Selector) -> Check {
  match rng.below(6) {
    0 => :exists(path)
    1 => :opposite(:exists(path))
    2 => :both(:exists(path), :exists(random_step(edit rng, :here, :attribute)))
    3 => :any_equals(path, :string(:constant(pick(edit rng, values))))
    4 => :compare(:equals, :count(path), :constant(rng.below(3)))
    else => random_plain_match(edit rng, :nodes(path), ["1", "2", "it's", `'"`])
  }
}
