// Says "these nodes, or else those". XPath 1.0 has no way to choose, so it's a union whose second
// side starts with a gate, which stays shut while the first finds anything:
// `a | self::node()[not(a)]/b`.

import ./tree { Condition, Document, Route, Step }

// Puts a gate at the start of each branch. That leaves at most one node to start from, so every
// position still counts the same nodes.
// allow(deep-input): it goes only as deep as the caller nested its own calls.
pub fn gated(route: Route, tried: Route) -> Route {
  proved require route.is_sound() and tried.is_sound() and tried.reach() is not :inside
  claim result.is_sound() and result.reach() == route.reach()
  claim every mention in route.mentions() { result.mentions().has(mention) }
  claim is_gated(result, route, tried)

  match route {
    :context => :walk(:context, [gate(tried)])
    :root if starts_at_root(tried) => :walk(:root, [gate(tried)])

    // After a leading slash, the current node would be lost before the gate could use it.
    :root => :walk(:context, [gate(tried), up_to_root()])
    :union(branches) => :union(each_gated(branches, tried))
    :fallback(first, second, parallelism) =>
      :fallback(gated(first, tried), gated(second, tried), parallelism)
    :walk(start, steps) => gated(start, tried).with_steps(steps)
    :group(inner, conditions) => :group(gated(inner, tried), conditions)
  }
}

fn each_gated(branches: [Route], tried: Route) -> List<Route> {
  proved require every branch in branches { branch.is_sound() }
  proved require tried.is_sound() and tried.reach() is not :inside
  claim result.size == branches.size
  claim every at, branch in result { branch.is_sound() and branch.reach() == branches[at].reach() }
  claim every mention in Route.union(branches).mentions() {
    Route.union(result).mentions().has(mention)
  }

  claim is_gated(:union(result), :union(branches), tried)

  var done = List<Route>()
  for at, branch in branches {
    invariant every mention in Route.union(branches[..at]).mentions() {
      Route.union(done).mentions().has(mention)
    }

    done.push(gated(branch, tried))
  }

  done
}

// Whether a route finds the same nodes wherever it's read from.
// allow(deep-input): it goes only as deep as the caller nested its own calls.
fn starts_at_root(route: Route) -> Bool {
  claim every document: Document, from: Int {
    if result {
      route.finds(document, from) == route.finds(document, document.root)
    }
  }

  match route {
    :root => true
    :context => false
    :union(branches) => branches.all(branch => starts_at_root(branch))
    :fallback(first, second, _) => starts_at_root(first) and starts_at_root(second)
    :walk(start, _) | :group(start, _) => starts_at_root(start)
  }
}

// It's a step of its own, since Java misreads a further condition on some of the steps that `then`
// may put before it.
fn gate(tried: Route) -> Step {
  Step { axis: :self, node_test: :any_node, conditions: [finds_nothing(tried)], role: :gate }
}

fn up_to_root() -> Step {
  parent: Route = :walk(:context, [Step { axis: :parent, node_test: :any_node }])
  Step {
    axis: :ancestor_or_self,
    node_test: :any_node,
    conditions: [finds_nothing(parent)],
    role: :root,
  }
}

fn finds_nothing(take route: Route) -> Condition {
  Condition { check: :call(:not, [:nodes(route)]) }
}

// Whether `behind` finds all that `route` does if `tried` finds nothing, and otherwise nothing.
pub spec fn is_gated(behind: Route, route: Route, tried: Route) -> Bool {
  every document: Document, from: Int {
    behind.finds(document, from)
      == if tried.finds(document, from).is_empty() { route.finds(document, from) } else { [] }
  }
}

// Whether one route finds something just when the other does.
pub spec fn finds_together(one: Route, other: Route) -> Bool {
  every document: Document, from: Int {
    one.finds(document, from).is_empty() == other.finds(document, from).is_empty()
  }
}
