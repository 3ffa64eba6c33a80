// What it means for a join to keep the order of two routes, and the scopes of their positions.

part of joining

// Whether `joined` does what `base` does and then what `route` does, in the same order. Of a route
// that starts with a union, this only covers what comes after the union.
pub spec fn is_joined(joined: Route, base: Route, route: Route) -> Bool {
  (has_one_node(base) or can_recount(route))
    and follows(joined, base, route.origin(), counted_after(base, route.applied()))
}

spec fn follows(joined: Route, base: Route, origin: Route, added: [Stage]) -> Bool {
  match origin {
    :context => joined.continues(base, added)
    :union(_) => ends_with(joined.applied(), added)
    else => false
  }
}

spec fn counted_after(base: Route, stages: [Stage]) -> [Stage] {
  if has_one_node(base) { stages } else { stages.map(stage => recounted(stage)) }
}

// From several nodes, an overall position has to start again from each.
spec fn recounted(stage: Stage) -> Stage {
  :keep(Condition { check, scope: some(:overall) }) = stage else return stage
  :keep(Condition { check, scope: :along_axis })
}

// That only finds the same nodes if each overall position counts one step that goes forward.
spec fn can_recount(route: Route) -> Bool {
  match route {
    :root | :context => true
    :union(branches) => every branch in branches { can_recount(branch) }
    :walk(start, _) => can_recount(start)
    :group(inner, conditions) => can_recount(inner)
      and (inner.is_one_forward_step() or every condition in conditions { condition.scope is none })
  }
}

spec fn has_one_node(route: Route) -> Bool {
  match route {
    :root | :context => true
    :group(_, conditions) => any condition in conditions {
      condition.check is :operation(:equal, [:call(:position, []), picked])
        and picked is :number(_)
          | :call(:last, _)
          | :operation(:subtract, [:call(:last, _), :number(_)])
    }
    :union(_) | :walk(_, _) => false
  }
}

proof fn steps_are_not_recounted(base: Route, steps: [Step]) {
  require every step in steps { step.is_sound() }

  spec stages = steps.flat_map(step => step.applied())
  claim counted_after(base, stages) == stages

  prove every step in steps {
    every stage in step.applied() { recounted(stage) == stage }
  }
}

proof fn one_step_moves(route: Route, axis: Axis) {
  require route.is_one_step(axis), route.origin() is :context
  claim route.applied().size > 0 and route.applied()[0] is :move(_, _)
}
