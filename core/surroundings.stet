// What's around the part of a query that's being written. An engine may read the same part rightly
// in one place and wrongly in another. The writer passes this down, so nothing has to be put back.

part of writer

// The defaults are those of a whole query.
type Surroundings {
  // Each of these stays true for all that's inside, however deep.
  is_in_parentheses: Bool = false,
  is_in_condition: Bool = false,
  is_in_gate: Bool = false,
  is_in_fallback: Bool = false,

  // These are about one path, so they start afresh for the paths inside its conditions.
  is_in_union: Bool = false,
  is_inspected: Bool = true,  // Java may look through a condition here. See `derails_inspection`.
  counting: Counting = Counting {},
}

fn Surroundings.in_parentheses(self) -> Surroundings {
  Surroundings { ..self, is_in_parentheses: true }
}

fn Surroundings.in_condition(self) -> Surroundings {
  Surroundings {
    is_in_parentheses: @is_in_parentheses,
    is_in_condition: true,
    is_in_gate: @is_in_gate,
    is_in_fallback: @is_in_fallback,
  }
}

fn Surroundings.in_fallback(self) -> Surroundings {
  Surroundings { ..self, is_in_fallback: true, counting: @counting.in_branch() }
}

// A union may be a fallback that `then` has followed. The search of a path's outermost union covers
// those inside it, and repeating it for each would make deep nesting slow.
fn Surroundings.in_union(self, branches: [Route]) -> Surroundings {
  is_in_fallback =
    @is_in_fallback or (not @is_in_union and branches.any(branch => has_loose_gate(branch)))
  Surroundings { ..self, is_in_union: true, is_in_fallback, counting: @counting.in_branch() }
}

fn Surroundings.in_group(self, inner: Route, conditions: [Condition]) -> Surroundings {
  Surroundings { ..self, counting: counting_in_group(inner, conditions, self) }
}

// In what a path's steps start from.
fn Surroundings.in_start(self, steps: [Step]) -> Surroundings {
  Surroundings { ..self, counting: @counting.in_start(steps) }
}

fn Surroundings.at_first_step(self, start: Route, steps: [Step]) -> Surroundings {
  Surroundings { ..self, is_inspected: inspects_first_step(start, steps) }
}

fn Surroundings.after_step(self, step: Step) -> Surroundings {
  Surroundings { ..self, is_inspected: @is_inspected and inspects_next_step(step) }
}

fn Surroundings.in_step(self, step: Step) -> Surroundings {
  Surroundings { ..self, is_in_gate: @is_in_gate or step.role is :gate }
}

// Whether a route has a gate that isn't a `:fallback`'s own. That's all that's left to tell a
// fallback by, once `then` has turned it into a plain union.
// allow(deep-input): it goes only as deep as the caller nested its own calls.
fn has_loose_gate(route: Route) -> Bool {
  claim terminates

  match route {
    :root | :context => false
    :union(branches) => branches.any(branch => has_loose_gate(branch))
    :fallback(inner, _, _) | :group(inner, _) => has_loose_gate(inner)
    :walk(start, steps) => steps.any(step => step.role is :gate) or has_loose_gate(start)
  }
}
