// Random fallbacks whose sides have a comparison inside a call, in any place in a query. Outside a
// fallback, Java may still throw an error for that.

import random { Rng }
import xpath { Axis, Scope }
import ../recipe { Amount, Check, NumberTest, Recipe, Selector }
import ./choices { pick }
import ./parts { simple_check, simple_test }
import ./places { anywhere }

pub fn comparison_in_call_recipe(edit rng: Rng) -> Recipe {
  var path: Selector = :or_else(side(edit rng, 1), side(edit rng, 1))
  match rng.below(8) {
    0 => path = :or_else(path, side(edit rng, 0))
    1 => path = :or_else(side(edit rng, 0), path)

    // The position takes the condition onto each side.
    2 => path = :pick(:filter(path, call_on_comparison(edit rng, false)), :per_parent, :first)

    // This makes a union of the sides, unless they're parallel.
    3 => path = :then(:step(:here, pick(edit rng, [:self, :descendant_or_self]), :any_node), path)
    else => {}
  }

  if rng.chance(0.5) { :nodes(path) } else { anywhere(edit rng, path, :child) }
}

// allow(may-not-terminate): each call lowers the depth.
fn side(edit rng: Rng, depth: Int) -> Selector {
  if rng.chance(0.3) {
    return :step(:here, :child, :named("", pick(edit rng, ["a", "missing"])))
  }

  start: Selector = match rng.below(12) {
    0 => :root
    1 => :filter(:here, call_on_comparison(edit rng, false))
    2 => :step(:here, :child, pick(edit rng, [:any_name, :any_node]))
    3 if depth > 0 => :union(side(edit rng, 0), side(edit rng, 0))
    else => :here
  }

  axis: Axis = pick(edit rng, [:child, :child, :descendant, :following_sibling, :ancestor, :self])
  var path: Selector = :step(start, axis, simple_test(edit rng))
  if rng.chance(0.2) { path = :filter(path, simple_check(edit rng)) }
  match rng.below(8) {
    0 | 1 => :within(path, pick(edit rng, Scope.all), call_on_comparison(edit rng, true))
    2 if depth > 0 => :filter(path, :exists(side(edit rng, 0)))
    3 => :step(:filter(path, call_on_comparison(edit rng, false)), :child, :any_name)
    else => :filter(path, call_on_comparison(edit rng, false))
  }
}

fn call_on_comparison(edit rng: Rng, has_scope: Bool) -> Check {
  counted: Amount = if has_scope { :position } else { :count(:step(:here, :child, :any_name)) }
  comparison: Check = if has_scope or rng.chance(0.5) {
    :compare(pick(edit rng, NumberTest.all), counted, :constant(2))
  } else {
    :any_equals(:step(:here, :attribute, simple_test(edit rng)), :string(:constant("1")))
  }

  match rng.below(8) {
    0 => :opposite(:opposite(comparison))
    1 => :compare(:equals, :of_check(comparison), :constant(0))
    2 => :compare_words(:contains, :of_check(comparison), :constant("a"))
    3 => :opposite(:both(comparison, simple_check(edit rng)))
    else => :opposite(comparison)
  }
}
