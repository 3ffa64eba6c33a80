// When a tree asks for an attribute's children. None of this is built.

part of tree

// Where a path has got to. One with a higher rank is nearer to being impossible.
pub table Reach | rank: Int {
  other         | 0
  rising        | 1  // It's at an attribute and all of its ancestors.
  attribute     | 2  // It's at an attribute, or one of its branches is.
  inside        | 3  // It has asked for an attribute's children or descendants.
}

pub spec fn Reach.at_most(self, limit: Reach) -> Bool { @rank <= limit.rank }

// Whether any path in it asks for an attribute's children, if it's run at `from`.
pub spec fn Expr.looks_inside(self, from: Reach) -> Bool {
  match self {
    :nodes(route) => from.after(route) is :inside
    :call(_, parts) | :operation(_, parts) => any part in parts { part.looks_inside(from) }
    :string(_) | :number(_) => false
  }
}

// Whether it can be a condition on any path, with no scope.
pub spec fn Expr.suits_any_node(self) -> Bool {
  not @needs_position() and not @looks_inside(:attribute)
}

// Where a route gets to, if nothing is known about its start.
pub spec fn Route.reach(self) -> Reach { Reach.other.after(self) }

pub spec fn Reach.after(self, route: Route) -> Reach {
  match route {
    :root => :other
    :context => self
    :union(branches) => {
      if any branch in branches { @after(branch) is :inside } { return :inside }
      if any branch in branches { @after(branch) is :attribute } { :attribute } else { :other }
    }
    :fallback(first, second, _) => @after(first).higher(@after(second))
    :walk(start, steps) => @after(start).after_steps(steps)
    :group(inner, conditions) => @after(inner).after_conditions(conditions)
  }
}

pub spec fn Reach.after_steps(self, steps: [Step]) -> Reach {
  last = steps.last() else return self
  @after_steps(steps[..steps.size - 1]).after_step(last)
}

pub spec fn Reach.after_step(self, step: Step) -> Reach {
  @after_move(step).after_conditions(step.conditions)
}

pub spec fn Reach.after_move(self, step: Step) -> Reach {
  match (self, step.axis) {
    (:inside, _) | (:attribute, :child | :descendant) => :inside

    // Off the attribute axis, only `node()` matches an attribute, so the rest must be descendants.
    (:attribute, :descendant_or_self) if step.node_test is not :any_node => :inside
    (_, :attribute) | (:attribute, :self | :descendant_or_self) => :attribute
    (:attribute, :ancestor_or_self) if step.node_test is :any_node => :rising
    else => :other
  }
}

pub spec fn Reach.after_conditions(self, conditions: [Condition]) -> Reach {
  last = conditions.last() else return self
  @after_conditions(conditions[..conditions.size - 1]).after_condition(last)
}

pub spec fn Reach.after_condition(self, condition: Condition) -> Reach {
  if self is :inside or condition.check.looks_inside(@tested()) { return :inside }
  if self is :rising and condition.keeps_only_the_start() { :attribute } else { @tested() }
}

// Where a union of two paths gets to.
pub spec fn Reach.either(self, other: Reach) -> Reach {
  if @at_most(other) { other.tested() } else { @tested() }
}

// Where a fallback gets to. Unlike a union's branch, a side may be given a position of its own.
pub spec fn Reach.higher(self, other: Reach) -> Reach {
  if @at_most(other) { other } else { self }
}

// A condition is run on each node by itself.
pub spec fn Reach.tested(self) -> Reach {
  if self is :rising { :other } else { self }
}

// On the ancestor-or-self axis, that's the nearest node, or the last in the document.
pub spec fn Condition.keeps_only_the_start(self) -> Bool {
  @check is :operation(:equal, [:call(:position, []), picked])
    and (@scope, picked) is (some(:along_axis), :number("1")) | (some(:overall), :call(:last, _))
}
