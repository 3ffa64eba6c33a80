// Continues one path with another. XPath 1.0 allows only a step after a slash, so `a/(b | c)` and
// `a/(b)[1]` have to be said in another way.

import ./problem { Problem }
import ./scopes { counts_in_document_order, with_position }
import ./tree { Condition, Route }

pub fn join(take base: Route, route: Route) -> Route fails Problem {
  proved require base.is_sound() and route.is_sound()
  claim if succeeds { result.is_sound() }

  match route {
    :root => fail :not_relative
    :context => base
    :union(branches) => {
      var joined = join(copy base, branches[0])
      for branch in branches[1..] { joined = joined.with_union(join(copy base, branch)) }
      joined
    }
    :walk(start, steps) => {
      var joined = join(base, start)
      for step in steps { joined = joined.with_step(step) }
      joined
    }
    :group(inner, conditions) => join_group(base, inner, conditions)
  }
}

// The group's positions have to start again from each of the base's nodes. Parentheses around the
// joined path would count across all of them, which is only the same if there's just one.
// Otherwise the group has to be a single step, which can do the counting itself.
fn join_group(take base: Route, inner: Route, conditions: [Condition]) -> Route fails Problem {
  proved require base.is_sound() and Route.group(inner, conditions).is_sound()
  claim if succeeds { result.is_sound() }

  has_one_start = is_at_most_one_node(base)
  var joined = join(base, inner)
  for condition in conditions {
    joined = if condition.scope is none {
      joined.with_condition(condition)
    } else if has_one_start {
      with_position(joined, :overall, condition.check)
    } else if counts_in_document_order(inner) {
      with_position(joined, :along_axis, condition.check)
    } else {
      fail :inexpressible(:overall)
    }
  }

  joined
}

fn is_at_most_one_node(route: Route) -> Bool {
  match route {
    :root | :context => true
    :group(_, conditions) => conditions.any(condition => condition.picked_position() is not none)
    :union(_) | :walk(_, _) => false
  }
}
