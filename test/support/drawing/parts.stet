// The small parts that several kinds of recipe are made of. They stay clear of what docs/engines.md
// says an engine still gets wrong.

import random { Rng }
import xpath { Axis, Scope }
import ../document { names }
import ../recipe { Amount, Check, Ignored, NumberTest, Search, Searched, Selector, Wanted }
import ./choices { pick }

pub fn simple_test(edit rng: Rng) -> Wanted {
  name = pick(edit rng, names)
  pick(edit rng, [:any_name, :named("", name), :local(name)])
}

pub fn simple_check(edit rng: Rng) -> Check {
  exists: Check = :exists(:step(:here, pick(edit rng, [:child, :attribute]), simple_test(edit rng)))
  if rng.chance(0.3) { :opposite(exists) } else { exists }
}

// A condition that depends on how many nodes there are.
pub fn from_last(edit rng: Rng) -> Check {
  next_to_last: Amount = :calculate(:minus, :last, :constant(1))
  is_last: Check = :compare(:equals, :position, :last)
  pick(edit rng, [
    is_last,
    is_last,
    :compare(:equals, :position, next_to_last),
    :compare(:less_than, :position, :last),
    :compare(:greater_than, :last, :constant(2)),
    :both(:exists(:step(:here, :attribute, :any_name)), is_last),
  ])
}

// Any of the matches, with any options, for some of these strings.
pub fn random_plain_match(edit rng: Rng, searched: Searched, strings: [Text]) -> Check {
  var ignored = Ignored.all.filter(_ => rng.chance(0.5))
  rng.shuffle(edit ignored)
  text = pick(edit rng, strings)
  search: Search = pick(edit rng, [
    :equals(text),
    :contains(text),
    :starts_with(text),
    :ends_with(text),
    :has_word(text),
    :is_one_of(strings.filter(_ => rng.chance(0.7))),
  ])

  :matches(searched, ignored, search)
}

pub fn random_axis(edit rng: Rng) -> Axis {
  if rng.chance(0.6) { return pick(edit rng, [:child, :child, :descendant]) }

  // The engines disagree on namespace nodes, and on what follows an attribute.
  pick(edit rng, Axis.all.filter(axis => axis is not :namespace | :following))
}

pub fn random_step(edit rng: Rng, take from: Selector, axis: Axis) -> Selector {
  name = pick(edit rng, names)
  wanted: Wanted = match rng.below(12) {
    0 => :any_name
    1 if axis is :following_sibling => :text  // Java finds namespace nodes beside an attribute.
    1 => pick(edit rng, [:any_node, :text])
    2..=5 => :local(name)
    else => :named("", name)
  }

  :step(from, axis, wanted)
}

// Adds a condition from `draw_check`, a `bound` of 2 on the position, or a pick of one node.
// `is_final` says that no other condition will follow.
pub fn narrowed(
  edit rng: Rng,
  take path: Selector,
  draw_check: fn(edit Rng) -> Check = has_child_or_attribute,
  bound: NumberTest = :at_most,
  is_final: Bool = false,
) -> Selector {
  scope = pick(edit rng, Scope.all)
  match rng.below(4) {
    0 => :filter(path, draw_check(edit rng))
    1 => :within(path, scope, :compare(bound, :position, :constant(2)))
    2 | 3 if is_final => :pick(path, scope, pick(edit rng, [:first, :nth(2), :last]))

    // Along a backward axis, Java miscounts the last if another condition follows.
    2 if scope is not :along_axis => :pick(path, scope, :last)
    else => :pick(path, scope, pick(edit rng, [:first, :nth(2)]))
  }
}

pub fn has_child_or_attribute(edit rng: Rng) -> Check {
  :exists(random_step(edit rng, :here, pick(edit rng, [:child, :attribute])))
}

// Its sides mostly end on this axis. They're short, so that each is often the one that's chosen.
// allow(may-not-terminate): each call lowers the depth.
pub fn fallback(edit rng: Rng, axis: Axis, depth: Int) -> Selector {
  :or_else(side(edit rng, axis, depth - 1), side(edit rng, axis, depth - 1))
}

pub fn side(edit rng: Rng, axis: Axis, depth: Int) -> Selector {
  path: Selector = match rng.below(20) {
    0 | 1 | 2 if depth > 0 => fallback(edit rng, axis, depth)
    3 => :union(random_step(edit rng, :here, axis), side(edit rng, axis, 0))
    4 => pick(edit rng, [:here, :root])
    5 | 6 => random_step(edit rng, :root, :descendant)
    7 | 8 => random_step(edit rng, :step(:here, :child, :any_name), axis)
    9 => random_step(edit rng, :here, random_axis(edit rng))
    10 if rng.chance(0.5) => {
      backward: Axis =
        pick(edit rng, [:ancestor, :ancestor_or_self, :preceding, :preceding_sibling])
      :pick(random_step(edit rng, :here, backward), :overall, :last)
    }
    else => random_step(edit rng, :here, axis)
  }

  if rng.chance(0.2) { narrowed(edit rng, path) } else { path }
}
