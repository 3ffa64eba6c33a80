// Compares routes whatever prefixes their namespaces prefer, since those don't change what's found.

part of tree

pub fn Route.is_same_as(self, other: Route) -> Bool {
  claim if result {
    @reach() == other.reach() and @mentions() == other.mentions()
  }

  claim if result { @is_here() == other.is_here() }

  self == other or @without_preferences() == other.without_preferences()
}

// allow(deep-input): it goes only as deep as the caller nested its own calls.
fn Route.without_preferences(self) -> Route {
  claim result.mentions() == @mentions() and result.is_here() == @is_here()
  claim every from: Reach { from.after(result) == from.after(self) }

  match self {
    :root => :root
    :context => :context
    :union(branches) => :union(branches.map(branch => branch.without_preferences()))
    :fallback(first, second, parallelism) =>
      :fallback(first.without_preferences(), second.without_preferences(), parallelism)
    :walk(start, steps) => :walk(start.without_preferences(), steps_without_preferences(steps))
    :group(inner, conditions) =>
      :group(inner.without_preferences(), conditions_without_preferences(conditions))
  }
}

fn steps_without_preferences(steps: [Step]) -> List<Step> {
  claim result.flat_map(step => step.mentions()) == steps.flat_map(step => step.mentions())
  claim every from: Reach { from.after_steps(result) == from.after_steps(steps) }
  claim result.map(step => step.role) == steps.map(step => step.role)

  var done = List<Step>()
  for step in steps {
    node_test: NodeTest = match step.node_test {
      :named_in(namespace, name) => :named_in(namespace.without_preference(), name)
      :any_name_in(namespace) => :any_name_in(namespace.without_preference())
      other => other
    }

    done.push(Step {
      ..step,
      node_test,
      conditions: conditions_without_preferences(step.conditions),
    })
  }

  done
}

fn conditions_without_preferences(conditions: [Condition]) -> List<Condition> {
  claim mentions_in(result) == mentions_in(conditions)
  claim every from: Reach {
    from.after_conditions(result) == from.after_conditions(conditions)
  }

  var done = List<Condition>()
  for condition in conditions {
    done.push(Condition { check: condition.check.without_preferences(), scope: condition.scope })
  }

  done
}

fn Expr.without_preferences(self) -> Expr {
  claim result.mentions() == @mentions()
  claim every from: Reach { result.looks_inside(from) == @looks_inside(from) }

  // A condition that picks the first or the last node still does.
  claim (result is :number("1")) == (self is :number("1"))
  claim (result is :call(:last, _)) == (self is :call(:last, _))
  claim (result is :call(:position, [])) == (self is :call(:position, []))
  claim every scope: Scope {
    Condition { check: result, scope }.keeps_only_the_start()
      == Condition { check: self, scope }.keeps_only_the_start()
  }

  match self {
    :nodes(route) => :nodes(route.without_preferences())
    :call(function, parts) => :call(function, parts.map(part => part.without_preferences()))
    :operation(operator, parts) =>
      :operation(operator, parts.map(part => part.without_preferences()))
    :string(_) | :number(_) => self
  }
}
