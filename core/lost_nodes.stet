// Java can lose the later nodes of a backward path, when an overall last() counts them. The cure is
// to put the path's head in parentheses, as in `p[((ancestor::*)/@lang)[last()]]`. This file says
// which paths get it.

part of writer

// A path gets the parentheses in two cases.
// - Java counts its nodes on a copy, and the copy spoils it. That's the fault itself.
// - It's all that a last() counts, and `or_else` has put it behind a gate or inside one. That can
//   bring the fault on in a side that's right by itself, so no more is asked. Some of these paths
//   don't need the cure, as in `a | ((self::node()[not(a)])/ancestor::b/c)[last()]`, but rule 9 in
//   NOTES.md says that a query's text stays the same from one version to the next.
fn loses_later_nodes(start: Route, steps: [Step], around: Surroundings) -> Bool {
  (around.counting.is_on_copy and is_spoiled_by_copy(start, steps))
    or (around.counting.is_direct and goes_backward_from_gate(start, steps, around))
}

// How the overall last()s around a route count its nodes. By default, none does.
type Counting {
  is_direct: Bool = false,  // The route is all that's in the parentheses of `(route)[last()]`.
  is_on_copy: Bool = false,
}

// A copy of a route also copies what's in its group, its branches, and its start if the steps after
// that stay near. These three follow it there.
fn counting_in_group(inner: Route, conditions: [Condition], around: Surroundings) -> Counting {
  last_count = conditions.count(condition => uses_last(condition.check))
  Counting {
    is_direct: last_count > 0,
    is_on_copy: around.counting.is_on_copy or counts_on_copy(inner, last_count, around),
  }
}

fn Counting.in_branch(self) -> Counting { Counting { is_on_copy: @is_on_copy } }

fn Counting.in_start(self, steps: [Step]) -> Counting {
  Counting { is_on_copy: @is_on_copy and steps.all(step => stays_near(step)) }
}

// For the last() of `(path)[last()]`, Java keeps the path's nodes in a list, unless all of that is
// itself in parentheses or in a condition. There it counts them on a copy of the half-read path.
fn counts_on_copy(inner: Route, last_count: Int, around: Surroundings) -> Bool {
  match last_count {
    0 => false

    // Java makes a copy for `a[(@id/ancestor::*)[last()]]` too. But that's a listed fault, and rule
    // 9 in NOTES.md says that those aren't written around.
    1 if around.is_in_condition and not around.is_in_gate => not ends_backward(inner)
    1 => around.is_in_parentheses or around.is_in_condition
    else => true  // `counts_rejected_nodes` puts all but the final one in parentheses.
  }
}

// Such a copy uses up the backward step of `ancestor::*/@lang` or `@id/ancestor::*`, so the path
// loses its later nodes. It doesn't if that step is the whole path, or if Java has sorted the
// path's nodes, as it does with any other step that moves. Parentheses around the first step see to
// one or the other.
fn is_spoiled_by_copy(start: Route, steps: [Step]) -> Bool {
  has_other_step = start is :group(:context, _) or (start is :context and steps.size > 1)
  has_other_step
    and steps.count(step => not stays_near(step)) == 1
    and steps.any(step => goes_backward(step) and step.role is :own)
}

// Whether a path has a backward step, and starts with a gate or with a near step inside one.
fn goes_backward_from_gate(start: Route, steps: [Step], around: Surroundings) -> Bool {
  is_from_gate = match (start, steps) {
    (:context, [first, ..]) => first.role is :gate or (around.is_in_gate and stays_near(first))
    (:group(:context, _), _) => around.is_in_gate
    else => false
  }

  is_from_gate and steps.any(step => goes_backward(step))
}

fn ends_backward(route: Route) -> Bool { route is :walk(_, [.., last]) and goes_backward(last) }

fn stays_near(step: Step) -> Bool { step.axis is :self | :attribute }
