// Continues one path with another. XPath 1.0 allows only a step after a slash, so `a/(b | c)` and
// `a/(b)[1]` have to be said in another way.

part joining_proof

import ./problem { Problem }
import ./scopes { counts_in_document_order, with_position }
import ./tree { Axis, Condition, Route, Stage, Step, ends_with, kept, mentions_in, same_mentions }

pub fn join(take base: Route, route: Route) -> Route fails Problem {
  proved require base.is_sound() and route.is_sound()
  claim if succeeds { result.is_sound() }
  claim if succeeds { is_joined(result, old base, route) }
  claim if succeeds { result.reach().at_most((old base).reach().after(route)) }
  claim if succeeds {
    same_mentions(result.mentions(), (old base).mentions() + route.mentions())
  }

  match route {
    :root => fail :not_relative
    :context => base
    :union(branches) => {
      var joined = join(copy base, branches[0])
      for at, branch in branches[1..] {
        invariant same_mentions(
          joined.mentions(),
          base.mentions() + branches[..at + 1].flat_map(done => done.mentions()),
        )
        invariant joined.is_sound()
        invariant joined.reach().tested().at_most(base.reach().after(route))
        invariant at == 0 or joined.reach() is not :rising

        joined = joined.with_union(join(copy base, branch))
      }

      joined
    }
    :walk(start, steps) => {
      var joined = join(base, start)
      spec earlier = counted_after(old base, start.applied())
      for at, step in steps {
        invariant same_mentions(
          joined.mentions(),
          (old base).mentions() + start.mentions() + steps[..at].flat_map(done => done.mentions()),
        )
        invariant joined.is_sound()
        invariant joined.reach().at_most((old base).reach().after(start).after_steps(steps[..at]))
        invariant follows(
          joined,
          old base,
          start.origin(),
          earlier + steps[..at].flat_map(done => done.applied()),
        )

        joined = joined.with_step(step)
      }

      proof steps_are_not_recounted(old base, steps)
      joined
    }
    :group(inner, conditions) => join_group(base, inner, conditions)
  }
}

// The group's positions have to start again from each of the base's nodes. Parentheses around the
// joined path would count across all of them, which is only the same if there's just one.
// Otherwise the group has to be a single step, which can do the counting itself.
fn join_group(take base: Route, inner: Route, conditions: [Condition]) -> Route fails Problem {
  proved require base.is_sound() and Route.group(inner, conditions).is_sound()
  claim if succeeds { result.is_sound() }
  claim if succeeds { is_joined(result, old base, :group(inner, conditions)) }
  claim if succeeds {
    result.reach().at_most((old base).reach().after(inner).after_conditions(conditions))
  }

  claim if succeeds {
    same_mentions(
      result.mentions(),
      (old base).mentions() + inner.mentions() + mentions_in(conditions),
    )
  }

  has_one_start = is_at_most_one_node(base)
  var joined = join(base, inner)
  spec earlier = counted_after(old base, inner.applied())
  for at, condition in conditions {
    invariant same_mentions(
      joined.mentions(),
      (old base).mentions() + inner.mentions() + mentions_in(conditions[..at]),
    )
    invariant joined.is_sound()
    invariant joined.reach()
      .at_most((old base).reach().after(inner).after_conditions(conditions[..at]))
    invariant follows(
      joined,
      old base,
      inner.origin(),
      earlier + counted_after(old base, kept(conditions[..at])),
    )
    invariant has_one_start
      or inner.is_one_forward_step()
      or every done in conditions[..at] { done.scope is none }

    joined = if condition.scope is none {
      joined.with_condition(condition)
    } else if has_one_start {
      with_position(joined, :overall, condition.check)
    } else if counts_in_document_order(inner) {
      prove every axis: Axis {
        if inner.is_one_step(axis) and inner.origin() is :context {
          inner.applied().size > 0 and inner.applied()[0] is :move(_, _)
        }
      } by {
        one_step_moves(inner, axis)
      }

      prove if inner.origin() is :context {
        joined.applied()[(old base).applied().size] is :move(_, _)
      }

      proof tree.forward_step_does_not_rise((old base).reach(), inner)
      proof tree.expr_is_monotone(
        condition.check,
        joined.reach().tested(),
        (old base).reach().after(inner).after_conditions(conditions[..at]).tested(),
      )
      with_position(joined, :along_axis, condition.check)
    } else {
      fail :inexpressible(:overall)
    }
  }

  joined
}

fn is_at_most_one_node(route: Route) -> Bool {
  claim result == has_one_node(route)

  match route {
    :root | :context => true
    :group(_, conditions) => conditions.any(condition => condition.picked_position() is not none)
    :union(_) | :walk(_, _) => false
  }
}
