// What's around the part of a query that's being written. An engine may read the same part rightly
// in one place and wrongly in another. The writer passes this down, so nothing has to be put back.

part of writer

type Fact =
  // Each of these holds for all that's inside, however deep.
  | in_parentheses
  | in_condition
  | in_gate
  | in_fallback

  // These are about one path, so they're dropped for the paths inside its conditions.
  | in_union
  | past_inspection   // Java doesn't look through a condition here. See `derails_inspection`.
  | counted_directly  // It's all that's in the parentheses of `(route)[last()]`.
  | counted_on_copy   // Java counts its nodes on a copy. See `counts_on_copy`.

// The facts that hold somewhere. As one bit each they're passed in a register, where a record of
// Bools made writing slower, and left less of the stack for deep nesting.
type Surroundings { bits: Int = 0 }

fn Surroundings.has(self, fact: Fact) -> Bool { (@bits & (1 << Int(fact))) != 0 }

fn Surroundings.set(self, fact: Fact, holds: Bool = true) -> Surroundings {
  bit = 1 << Int(fact)
  Surroundings { bits: if holds { @bits | bit } else { @bits & ~bit } }
}

fn Surroundings.in_parentheses(self) -> Surroundings { @set(:in_parentheses) }

fn Surroundings.in_condition(self) -> Surroundings {
  @set(:in_condition)
    .set(:in_union, false)
    .set(:past_inspection, false)
    .set(:counted_directly, false)
    .set(:counted_on_copy, false)
}

fn Surroundings.in_fallback(self) -> Surroundings { @in_branch().set(:in_fallback) }

// A union may be a fallback that `then` has followed. The search of a path's outermost union covers
// those inside it, and repeating it for each would make deep nesting slow.
fn Surroundings.in_union(self, branches: [Route]) -> Surroundings {
  is_in_fallback =
    @has(:in_fallback) or (not @has(:in_union) and branches.any(branch => has_loose_gate(branch)))
  @in_branch().set(:in_union).set(:in_fallback, is_in_fallback)
}

fn Surroundings.at_first_step(self, start: Route, steps: [Step]) -> Surroundings {
  @set(:past_inspection, not inspects_first_step(start, steps))
}

fn Surroundings.after_step(self, step: Step) -> Surroundings {
  if @has(:past_inspection) or inspects_next_step(step) { self } else { @set(:past_inspection) }
}

fn Surroundings.in_step(self, step: Step) -> Surroundings {
  if step.role is :gate { @set(:in_gate) } else { self }
}

// Whether a route has a gate that isn't a `:fallback`'s own. That's all that's left to tell a
// fallback by, once `then` has turned it into a plain union.
// allow(deep-input): it goes only as deep as the caller nested its own calls.
fn has_loose_gate(route: Route) -> Bool {
  claim terminates

  match route {
    :root | :context => false
    :union(branches) => branches.any(branch => has_loose_gate(branch))
    :fallback(inner, _, _) | :group(inner, _) => has_loose_gate(inner)
    :walk(start, steps) => steps.any(step => step.role is :gate) or has_loose_gate(start)
  }
}
