// What it means for a join to keep the order of two routes, and the scopes of their positions.

part of joining

// All that a join has to keep.
pub spec fn is_faithful(joined: Route, base: Route, route: Route) -> Bool {
  joined.is_sound()
    and is_joined(joined, base, route)
    and has_mentions(joined, base, route)
    and joined.reach().at_most(base.reach().after(route))
}

spec fn has_mentions(joined: Route, base: Route, route: Route) -> Bool {
  same_mentions(joined.mentions(), base.mentions() + route.mentions())
}

// Whether `joined` does what `base` does and then what `route` does, in the same order. Of a route
// that starts with a union, this only covers what comes after the union. It leaves out the order
// of a fallback whose overall position has to be put on each side.
pub spec fn is_joined(joined: Route, base: Route, route: Route) -> Bool {
  (has_one_node(base) or can_recount(route))
    and (follows(joined, base, route.origin(), counted_after(base, route.applied()))
      or (counts_fallback(route) and not has_one_node(base)))
}

spec fn follows(joined: Route, base: Route, origin: Route, added: [Stage]) -> Bool {
  match origin {
    :context => joined.continues(base, added)
    :union(_) => ends_with(joined.applied(), added) and not joined.ends_in_fallback()
    :fallback(_, _, _) => ends_with(joined.applied(), added)
    else => false
  }
}

spec fn counts_fallback(route: Route) -> Bool {
  claim if result { route.origin() is :fallback(_, _, _) }

  match route {
    :walk(start, _) => counts_fallback(start)
    :group(inner, conditions) => counts_fallback(inner)
      or (inner is :fallback(_, _, _)
        and any condition in conditions { condition.scope is not none })
    :root | :context | :union(_) | :fallback(_, _, _) => false
  }
}

spec fn counted_after(base: Route, stages: [Stage]) -> [Stage] {
  if has_one_node(base) { stages } else { stages.map(stage => recounted(stage)) }
}

// From several nodes, an overall position has to start again from each.
spec fn recounted(stage: Stage) -> Stage {
  :keep(Condition { check, scope: some(:overall), is_shared: _ }) = stage else return stage
  :keep(Condition { check, scope: :along_axis })
}

// That only finds the same nodes if each overall position counts one step that goes forward.
spec fn can_recount(route: Route) -> Bool {
  match route {
    :root | :context => true
    :union(branches) => every branch in branches { can_recount(branch) }
    :fallback(first, second, _) => can_recount(first) and can_recount(second)
    :walk(start, _) => can_recount(start)
    :group(inner, conditions) => can_recount(inner)
      and (inner.is_one_forward_step() or every condition in conditions { condition.scope is none })
  }
}

spec fn has_one_node(route: Route) -> Bool {
  match route {
    :root | :context => true
    :group(_, conditions) => any condition in conditions {
      condition.check is :operation(:equal, [:call(:position, []), picked])
        and picked is :number(_)
          | :call(:last, _)
          | :operation(:subtract, [:call(:last, _), :number(_)])
    }
    :union(_) | :fallback(_, _, _) | :walk(_, _) => false
  }
}

proof fn step_is_not_recounted(base: Route, start: Route, steps: [Step], at: Int) {
  require 0 <= at < steps.size, steps[at].is_sound()

  spec (before, after) = (Route.walk(start, steps[..at]), Route.walk(start, steps[..at + 1]))
  claim counted_after(base, after.applied())
    == counted_after(base, before.applied()) + steps[at].applied()
  claim after.mentions() == before.mentions() + steps[at].mentions()
  claim base.reach().after(after) == base.reach().after(before).after_step(steps[at])
}

proof fn condition_comes_last(base: Route, inner: Route, conditions: [Condition], at: Int) {
  require 0 <= at < conditions.size

  spec (before, after) =
    (Route.group(inner, conditions[..at]), Route.group(inner, conditions[..at + 1]))
  claim counted_after(base, after.applied())
    == counted_after(base, before.applied()) + counted_after(base, [Stage.keep(conditions[at])])
  claim after.mentions() == before.mentions() + conditions[at].check.mentions()
  claim base.reach().after(after) == base.reach().after(before).after_condition(conditions[at])
}

// A forward step takes a position as it is, and that position can't pick an attribute out of its
// ancestors.
proof fn step_can_count(
  joined: Route,
  base: Route,
  inner: Route,
  conditions: [Condition],
  check: Expr,
) {
  spec group = Route.group(inner, conditions)
  spec reach = base.reach().after(group)

  require inner.is_one_forward_step(), is_faithful(joined, base, group)

  claim if inner.origin() is :context {
    not joined.ends_in_union() and not joined.ends_in_fallback()
  }

  claim joined.reach()
    .after_condition(Condition { check, scope: :along_axis })
    .at_most(reach.after_condition(Condition { check, scope: :overall }))

  if inner.origin() is :context {
    prove every axis: Axis {
      if inner.is_one_step(axis) {
        any stage in inner.applied() { stage is :move(_, _) }
      }
    } by {
      one_step_moves(inner, axis)
    }
  }

  tree.forward_step_does_not_rise(base.reach(), inner)
  tree.expr_is_monotone(check, joined.reach().tested(), reach.tested())
}

proof fn one_step_moves(route: Route, axis: Axis) {
  require route.is_one_step(axis), route.origin() is :context
  claim any stage in route.applied() { stage is :move(_, _) }

  if route is :group(inner, _) { one_step_moves(inner, axis) }
}
