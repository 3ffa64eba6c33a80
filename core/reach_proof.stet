// Lemmas about Reach. Most say that a path which starts at a higher rank can't end at a lower one.

part of tree

pub proof fn expr_is_monotone(expr: Expr, low: Reach, high: Reach) {
  claim if low.at_most(high) and expr.looks_inside(low) { expr.looks_inside(high) }

  if expr is :nodes(route) { route_is_monotone(route, low, high) }
  if expr is :call(_, parts) | :operation(_, parts) {
    prove every part in parts {
      if low.at_most(high) and part.looks_inside(low) { part.looks_inside(high) }
    } by {
      expr_is_monotone(part, low, high)
    }
  }
}

pub proof fn route_is_monotone(route: Route, low: Reach, high: Reach) {
  about low.after(route), high.after(route)
  claim if low.at_most(high) { low.after(route).at_most(high.after(route)) }

  match route {
    :root | :context => {}
    :union(branches) => {
      prove every branch in branches {
        if low.at_most(high) { low.after(branch).at_most(high.after(branch)) }
      } by {
        route_is_monotone(branch, low, high)
      }
    }
    :fallback(first, second, _) => {
      route_is_monotone(first, low, high)
      route_is_monotone(second, low, high)
    }
    :walk(start, steps) => {
      route_is_monotone(start, low, high)
      steps_are_monotone(steps, low.after(start), high.after(start))
    }
    :group(inner, conditions) => {
      route_is_monotone(inner, low, high)
      conditions_are_monotone(conditions, low.after(inner), high.after(inner))
    }
  }
}

pub proof fn steps_are_monotone(steps: [Step], low: Reach, high: Reach) {
  about low.after_steps(steps), high.after_steps(steps)
  claim if low.at_most(high) { low.after_steps(steps).at_most(high.after_steps(steps)) }

  if steps.last() is some(last) {
    earlier = steps[..steps.size - 1]
    steps_are_monotone(earlier, low, high)
    step_is_monotone(last, low.after_steps(earlier), high.after_steps(earlier))
  }
}

pub proof fn step_is_monotone(step: Step, low: Reach, high: Reach) {
  claim if low.at_most(high) { low.after_step(step).at_most(high.after_step(step)) }

  conditions_are_monotone(step.conditions, low.after_move(step), high.after_move(step))
}

pub proof fn conditions_are_monotone(conditions: [Condition], low: Reach, high: Reach) {
  about low.after_conditions(conditions), high.after_conditions(conditions)
  claim if low.at_most(high) {
    low.after_conditions(conditions).at_most(high.after_conditions(conditions))
  }

  if conditions.last() is some(last) {
    earlier = conditions[..conditions.size - 1]
    conditions_are_monotone(earlier, low, high)
    condition_is_monotone(last, low.after_conditions(earlier), high.after_conditions(earlier))
  }
}

pub proof fn condition_is_monotone(condition: Condition, low: Reach, high: Reach) {
  about low.after_condition(condition), high.after_condition(condition)
  claim if low.at_most(high) {
    low.after_condition(condition).at_most(high.after_condition(condition))
  }

  expr_is_monotone(condition.check, low.tested(), high.tested())
}

pub proof fn conditions_are_appended(from: Reach, first: [Condition], second: [Condition]) {
  claim from.after_conditions(first + second)
    == from.after_conditions(first).after_conditions(second)

  if second.size > 0 {
    conditions_are_appended(from, first, second[..second.size - 1])
  }
}

// If a path is possible, so is each part of it.
pub proof fn steps_are_possible(from: Reach, steps: [Step]) {
  claim if from.after_steps(steps) is not :inside {
    from is not :inside and every step in steps { are_possible(step.conditions) }
  }

  if steps.last() is some(last) {
    earlier = steps[..steps.size - 1]
    conditions_are_possible(from.after_steps(earlier).after_move(last), last.conditions)
    steps_are_possible(from, earlier)
  }
}

pub proof fn conditions_are_possible(from: Reach, conditions: [Condition]) {
  claim if from.after_conditions(conditions) is not :inside {
    from is not :inside and are_possible(conditions)
  }

  if conditions.last() is some(last) {
    earlier = conditions[..conditions.size - 1]
    expr_is_monotone(last.check, :other, from.after_conditions(earlier).tested())
    conditions_are_possible(from, earlier)
  }
}

pub spec fn are_possible(conditions: [Condition]) -> Bool {
  every condition in conditions { not condition.check.looks_inside(:other) }
}

pub proof fn forward_step_does_not_rise(from: Reach, route: Route) {
  claim if route.is_one_forward_step() { from.after(route) is not :rising }

  if route is :group(inner, _) { forward_step_does_not_rise(from, inner) }
  if route is :fallback(first, second, _) {
    forward_step_does_not_rise(from, first)
    forward_step_does_not_rise(from, second)
  }
}

pub proof fn conditions_never_leave(from: Reach, conditions: [Condition]) {
  claim from.tested().at_most(from.after_conditions(conditions))
}
