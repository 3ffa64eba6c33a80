// Random chains that ask for the name, the local name or the namespace URI of a path, in any place
// in a query. They stay clear of what docs/engines.md says an engine still gets wrong.

import random { Rng }
import xpath { Axis }
import ../document { names }
import ../recipe { Check, Property, Recipe, Selector, Wanted, Words }
import ./choices { pick }
import ./parts { narrowed, simple_check }
import ./places { anywhere }

pub fn node_name_recipe(edit rng: Rng) -> Recipe {
  property: Property = pick(edit rng, [:name, :local_name, :namespace_uri])
  name: Words = :of_nodes(property, random_path(edit rng, 1))
  if rng.chance(0.4) { return :string(name) }

  // Each element asks this afresh, so a wrong node is likely to show.
  is_own: Check = :compare_words(:equals, name, :of_nodes(property, :here))
  path: Selector = :filter(:step(:root, :descendant, :any_name), is_own)
  if rng.chance(0.7) { :nodes(path) } else { anywhere(edit rng, path, :child) }
}

// allow(may-not-terminate): each call lowers the depth.
fn random_path(edit rng: Rng, depth: Int) -> Selector {
  var path: Selector = match rng.below(10) {
    0 if depth > 0 => :union(random_path(edit rng, 0), random_path(edit rng, 0))
    1 if depth > 0 => :or_else(random_path(edit rng, 0), random_path(edit rng, 0))
    2 => :root
    else => :here
  }

  // The engines disagree on namespace nodes, and on what follows an attribute.
  var axes = Axis.all.filter(axis => axis is not :namespace)
  for _ in 0..rng.between(1, 3) {
    if path is not :here { axes.retain(axis => axis is not :following) }
    axis = pick(edit rng, if rng.chance(0.4) { [:child, :descendant] } else { axes[..] })
    wanted = random_wanted(edit rng, axis)

    // Java ignores the condition in `descendant-or-self::node()[c]/b`.
    can_narrow = axis is not :descendant_or_self or wanted is not :any_node
    path = :step(path, axis, wanted)
    if can_narrow and rng.chance(0.3) {
      path = narrowed(edit rng, path, simple_check, :at_least, is_final: true)
    }
  }

  path
}

fn random_wanted(edit rng: Rng, axis: Axis) -> Wanted {
  name = pick(edit rng, names)
  match rng.below(12) {
    0 | 1 => :named("", name)
    2 => :named("urn:p", name)
    3 | 4 => :local(name)
    5 => :any_name_in("urn:p")
    6 => pick(edit rng, [:text, :comment, :instruction(none), :instruction(name)])

    // Java finds namespace nodes beside an attribute.
    7 if axis is not :following_sibling => :any_node
    else => :any_name
  }
}
