// Paths, which yield nodes.

part of xpath

pub type Nodes {
  route: Route,
  place: Place,

  // The kind of leaf that the path, or one of its branches, is known to end on. If one of
  // them is on an attribute, it's that.
  pub readonly leaf: Leaf?,

  // If the last call was `or_else`, the union of its sides. That finds something just when the
  // route does, and has no gates, so another `or_else` needn't double the expression.
  without_gates: Route? = none,
}
  claim @route.is_sound()

  // No part of it asks for an attribute's children, and `place` knows if it ends on an attribute.
  claim @route.reach().at_most(@place.reach())
  claim @leaf == @place.leaf()
  claim if @without_gates is some(union) { union.is_sound() and union.reach() is not :inside }
  claim if @without_gates is some(union) { falling_back.finds_together(union, @route) }

fn nodes_at(take route: Route, place: Place) -> Nodes {
  proved require route.is_sound() and route.reach().at_most(place.reach())

  Nodes { route, place, leaf: place.leaf() }
}

// The document itself, which is the parent of its top element.
pub fn root() -> Nodes { nodes_at(:root, :elsewhere) }

// The node that the expression is run on.
pub fn here() -> Nodes { nodes_at(:context, :elsewhere) }

// These three start from `here()`.
pub fn child(wanted: any NameOrTest) -> Nodes fails Problem { here().child(wanted) }
pub fn descendant(wanted: any NameOrTest) -> Nodes fails Problem { here().descendant(wanted) }
pub fn attribute(wanted: any NameOrTest) -> Nodes fails Problem { here().attribute(wanted) }

// Goes along an axis from each of these nodes.
pub fn Nodes.step(take self, axis: Axis, wanted: any NameOrTest) -> Nodes fails Problem {
  claim if succeeds {
    result.route.continues((old self).route, [Stage.move(axis, wanted.to_node_test().wanted)])
  }

  step = Step { axis, node_test: wanted.to_node_test().wanted }
  place = leaves.after_step(@place, step)
  nodes_at(@route.with_step(step), place)
}

pub fn Nodes.child(take self, wanted: any NameOrTest) -> Nodes fails Problem {
  @step(:child, wanted)
}

pub fn Nodes.descendant(take self, wanted: any NameOrTest) -> Nodes fails Problem {
  @step(:descendant, wanted)
}

pub fn Nodes.attribute(take self, wanted: any NameOrTest) -> Nodes fails Problem {
  @step(:attribute, wanted)
}

pub fn Nodes.parent(take self) -> Nodes fails Problem { @step(:parent, any_node()) }

// The nodes that are in either.
pub fn Nodes.union(take self, take other: Nodes) -> Nodes {
  claim result.route.alternatives()
    == (old self).route.alternatives() + (old other).route.alternatives()

  nodes_at(@route.with_union(other.route), leaves.after_union(@place, other.place))
}

// These nodes, or the other's if there are none. Both are read from the same place, so in a
// condition or in the path given to `then`, the choice is made afresh for each node.
pub fn Nodes.or_else(take self, other: Nodes) -> Nodes {
  claim every document: tree.Document, from: Int {
    spec first = (old self).finds(document, from)
    result.finds(document, from)
      == if first.is_empty() { other.finds(document, from) } else { first }
  }

  tried = @as_tried()
  without_gates = tried.with_union(other.as_tried())
  parallelism = scopes.parallelism_of(without_gates)
  route: Route = :fallback(@route, falling_back.gated(other.route, tried), parallelism)
  place = leaves.after_fallback(@place, other.place)
  Nodes { route, place, leaf: place.leaf(), without_gates }
}

fn Nodes.as_tried(self) -> Route { @without_gates else @route }

// Follows a path that starts at `here()`, from each of these nodes. If that path has an :overall
// position, it counts the nodes that were found from one of them.
pub fn Nodes.then(take self, path: Nodes) -> Nodes fails Problem {
  claim if succeeds {
    joining.is_joined(result.route, (old self).route, path.route)
  }

  place = leaves.after_then(@place, path.route, path.place)
  nodes_at(joining.join(@route, path.route), place)
}

// Keeps the nodes that meet a condition. Inside it, `here()` is the node that's being tested.
pub fn Nodes.filter(take self, take condition: Boolean) -> Nodes fails Problem {
  claim if succeeds {
    spec added = Condition { check: (old condition).as_condition() }
    result.route.continues((old self).route, [Stage.keep(added)])
  }

  if scopes.uses_position(condition.expr) { fail :position_without_scope }
  added = Condition { check: condition.as_condition() }
  place = leaves.after_filter(@place, added)
  nodes_at(@route.with_condition(added), place)
}

pub fn Nodes.exists(self) -> Boolean { Boolean { expr: :call(:boolean, [:nodes(@route)]) } }

// What nodes can be compared with: a string, a number or other nodes.
pub trait Comparable { to_operand(self) -> Operand }

pub type Operand { expr: Expr }
  claim @expr.is_sound() and not @expr.looks_inside(:other)

pub Nodes is Comparable {
  fn to_operand(self) -> Operand { Operand { expr: :nodes(@route) } }
}

// True if any of the nodes has this value.
pub fn Nodes.equals(self, value: any Comparable) -> Boolean {
  Boolean { expr: operation(:nodes(@route), :equal, value.to_operand().expr) }
}

// True if any of the nodes has another value. With no nodes it's false, unlike `equals(…).not()`.
pub fn Nodes.differs_from(self, value: any Comparable) -> Boolean {
  Boolean { expr: operation(:nodes(@route), :unequal, value.to_operand().expr) }
}

// These four describe the first of the nodes in document order, and are "" if there are none.
pub fn Nodes.string(self) -> String { String { expr: :call(:string, [:nodes(@route)]) } }
pub fn Nodes.name(self) -> String { String { expr: :call(:name, [:nodes(@route)]) } }

pub fn Nodes.local_name(self) -> String { String { expr: :call(:local_name, [:nodes(@route)]) } }

pub fn Nodes.namespace_uri(self) -> String {
  String { expr: :call(:namespace_uri, [:nodes(@route)]) }
}

// The first node's text as a number. It's NaN if that isn't a number, or if there are no nodes.
pub fn Nodes.number(self) -> Number { Number { expr: :call(:number, [:nodes(@route)]) } }

pub fn Nodes.count(self) -> Number { Number { expr: :call(:count, [:nodes(@route)]) } }
pub fn Nodes.sum(self) -> Number { Number { expr: :call(:sum, [:nodes(@route)]) } }

pub fn Nodes.build(self) -> Query {
  claim output.says(result, @route.mentions()) and result.result_type is :nodes

  writer.write(:nodes(@route), :nodes)
}
