// Paths, which yield nodes.

part of xpath

pub type Nodes { route: Route }

// The document itself, which is the parent of its top element.
pub fn root() -> Nodes { Nodes { route: :root } }

// The node that the expression is run on.
pub fn here() -> Nodes { Nodes { route: :context } }

// These three start from `here()`.
pub fn child(wanted: any NameOrTest) -> Nodes fails Problem { here().child(wanted) }
pub fn descendant(wanted: any NameOrTest) -> Nodes fails Problem { here().descendant(wanted) }
pub fn attribute(wanted: any NameOrTest) -> Nodes fails Problem { here().attribute(wanted) }

// Goes along an axis from each of these nodes.
pub fn Nodes.step(take self, axis: Axis, wanted: any NameOrTest) -> Nodes fails Problem {
  Nodes { route: @route.with_step(Step { axis, node_test: wanted.to_node_test().wanted }) }
}

pub fn Nodes.child(take self, wanted: any NameOrTest) -> Nodes fails Problem {
  @step(:child, wanted)
}

pub fn Nodes.descendant(take self, wanted: any NameOrTest) -> Nodes fails Problem {
  @step(:descendant, wanted)
}

pub fn Nodes.attribute(take self, wanted: any NameOrTest) -> Nodes fails Problem {
  @step(:attribute, wanted)
}

pub fn Nodes.parent(take self) -> Nodes fails Problem { @step(:parent, any_node()) }

pub fn Nodes.build(self) -> Query { writer.write(@route) }
