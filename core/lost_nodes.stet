// Java can lose the later nodes of a backward path, when an overall last() counts them. The cure is
// to put the path's head in parentheses, as in `p[((ancestor::*)/@lang)[last()]]`. This file says
// which paths get it.

part of writer

// A path gets the parentheses in two cases.
// - Java counts its nodes on a copy, and the copy spoils it. That's the fault itself.
// - It's all that a last() counts, and `or_else` has put it behind a gate or inside one. That can
//   bring the fault on in a side that's right by itself, so no more is asked. Some of these paths
//   don't need the cure, as in `a | ((self::node()[not(a)])/ancestor::b/c)[last()]`, but rule 9 in
//   NOTES.md says that a query's text stays the same from one version to the next.
fn loses_later_nodes(start: Route, steps: [Step], around: Surroundings) -> Bool {
  (around.has(:counted_on_copy) and is_spoiled_by_copy(start, steps))
    or (around.has(:counted_directly) and goes_backward_from_gate(start, steps, around))
}

// These three say how the parts of a route are counted. A copy of a route also copies what's in its
// group, its branches, and its start if the steps after that stay near.
fn Surroundings.in_group(self, inner: Route, conditions: [Condition]) -> Surroundings {
  last_count = conditions.count(condition => uses_last(condition.check))
  is_on_copy = @has(:counted_on_copy) or counts_on_copy(inner, last_count, self)
  @set(:counted_directly, last_count > 0).set(:counted_on_copy, is_on_copy)
}

fn Surroundings.in_branch(self) -> Surroundings { @set(:counted_directly, false) }

fn Surroundings.in_start(self, steps: [Step]) -> Surroundings {
  is_on_copy = @has(:counted_on_copy) and steps.all(step => stays_near(step))
  @set(:counted_directly, false).set(:counted_on_copy, is_on_copy)
}

// For the last() of `(path)[last()]`, Java keeps the path's nodes in a list, unless all of that is
// itself in parentheses or in a condition. There it counts them on a copy of the half-read path.
fn counts_on_copy(inner: Route, last_count: Int, around: Surroundings) -> Bool {
  match last_count {
    0 => false

    // Java makes a copy for `a[(@id/ancestor::*)[last()]]` too. But that's a listed fault, and rule
    // 9 in NOTES.md says that those aren't written around.
    1 if around.has(:in_condition) and not around.has(:in_gate) => not ends_backward(inner)
    1 => around.has(:in_parentheses) or around.has(:in_condition)
    else => true  // `counts_rejected_nodes` puts all but the final one in parentheses.
  }
}

// Such a copy uses up the backward step of `ancestor::*/@lang` or `@id/ancestor::*`, so the path
// loses its later nodes. It doesn't if that step is the whole path, or if Java has sorted the
// path's nodes, as it does with any other step that moves. Parentheses around the first step see to
// one or the other.
fn is_spoiled_by_copy(start: Route, steps: [Step]) -> Bool {
  has_other_step = start is :group(:context, _) or (start is :context and steps.size > 1)
  has_other_step
    and steps.count(step => not stays_near(step)) == 1
    and steps.any(step => step.axis.is_backward() and step.role is :own)
}

// Whether a path has a backward step, and starts with a gate or with a near step inside one.
fn goes_backward_from_gate(start: Route, steps: [Step], around: Surroundings) -> Bool {
  is_from_gate = match (start, steps) {
    (:context, [first, ..]) => first.role is :gate or (around.has(:in_gate) and stays_near(first))
    (:group(:context, _), _) => around.has(:in_gate)
    else => false
  }

  is_from_gate and steps.any(step => step.axis.is_backward())
}

fn ends_backward(route: Route) -> Bool { route is :walk(_, [.., last]) and last.axis.is_backward() }

fn stays_near(step: Step) -> Bool { step.axis is :self | :attribute }
