// Continues one path with another. XPath 1.0 allows only a step after a slash, so `a/(b | c)` and
// `a/(b)[1]` have to be said in another way.

part joining_proof

import ./problem { Problem }
import ./scopes { counts_in_document_order, has_position, with_position }
import ./tree {
  Axis, Condition, Expr, Route, Stage, Step, ends_with, kept, mentions_in, same_mentions,
}

pub fn join(take base: Route, route: Route) -> Route fails Problem {
  proved require base.is_sound() and route.is_sound()
  claim if succeeds { is_faithful(result, old base, route) }

  match route {
    :root => fail :not_relative
    :context => base
    :union(branches) => {
      var joined = join(copy base, branches[0])
      for at, branch in branches[1..] {
        invariant joined.is_sound() and has_mentions(joined, base, :union(branches[..at + 1]))
        invariant joined.reach().tested().at_most(base.reach().after(route))
        invariant at == 0 or joined is :union(_)
        invariant has_one_node(base) or every done in branches[..at + 1] { can_recount(done) }

        joined = joined.with_union(join(copy base, branch))
      }

      joined
    }
    :fallback(first, second, parallelism) => {
      // From several places, nodes that are counted together could come from both sides.
      stays_apart = parallelism is :parallel or is_at_most_one_node(base)
      (left, right) = (join(copy base, first), join(base, second))
      if stays_apart { :fallback(left, right, parallelism) } else { left.with_union(right) }
    }
    :walk(start, steps) => {
      var joined = join(base, start)
      for at, step in steps {
        invariant is_faithful(joined, old base, :walk(start, steps[..at]))

        if step.role is :root { fail :not_relative }
        proof step_is_not_recounted(old base, start, steps, at)
        joined = joined.with_step(step)
      }

      joined
    }
    :group(inner, conditions) => join_group(base, inner, conditions)
  }
}

// The group's positions have to start again from each of the base's nodes. Parentheses around the
// joined path would count across all of them, which is only the same if there's just one.
// Otherwise the group has to be a single step, which can do the counting itself.
fn join_group(take base: Route, inner: Route, conditions: [Condition]) -> Route fails Problem {
  proved require base.is_sound() and Route.group(inner, conditions).is_sound()
  claim if succeeds { is_faithful(result, old base, :group(inner, conditions)) }

  // Each of these reads a whole route, so it's only asked once, and only if it matters.
  has_one_start = has_position(conditions) and is_at_most_one_node(base)
  can_step_count = has_position(conditions) and counts_in_document_order(inner)
  var joined = join(base, inner)
  for at, condition in conditions {
    invariant is_faithful(joined, old base, :group(inner, conditions[..at]))

    proof condition_comes_last(old base, inner, conditions, at)
    joined = if condition.scope is none {
      joined.with_condition(condition)
    } else if has_one_start {
      with_position(joined, :overall, condition.check)
    } else if can_step_count {
      proof step_can_count(joined, old base, inner, conditions[..at], condition.check)
      with_position(joined, :along_axis, condition.check)
    } else {
      fail :inexpressible(:overall)
    }
  }

  joined
}

pub fn is_at_most_one_node(route: Route) -> Bool {
  claim result == has_one_node(route)

  match route {
    :root | :context => true
    :group(_, conditions) => conditions.any(condition => condition.picked_position() is not none)
    :union(_) | :fallback(_, _, _) | :walk(_, _) => false
  }
}
