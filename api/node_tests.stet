// What a step looks for.

part of xpath

pub type NodeTest { wanted: tree.NodeTest }

// A step takes a NodeTest, or a string, which is a name in no namespace.
pub trait NameOrTest { to_node_test(self) -> NodeTest fails Problem }

pub NodeTest is NameOrTest {
  fn to_node_test(self) -> NodeTest { self }
}

pub Str is NameOrTest {
  fn to_node_test(self) -> NodeTest { NodeTest { wanted: :named(checked_name(self)) } }
}

pub Text is NameOrTest {
  fn to_node_test(self) -> NodeTest { NodeTest { wanted: :named(checked_name(self)) } }
}

// `*`, which matches any element, or on the attribute axis any attribute.
pub fn any_name() -> NodeTest { NodeTest { wanted: :any_name } }

pub fn any_node() -> NodeTest { NodeTest { wanted: :any_node } }

pub fn text_node() -> NodeTest { NodeTest { wanted: :text } }

pub fn comment() -> NodeTest { NodeTest { wanted: :comment } }

// Matches the processing instructions that have this target, or all of them if it's left out.
pub fn processing_instruction(target: Str? = none) -> NodeTest fails Problem {
  NodeTest { wanted: :processing_instruction(target.map(checked_name)) }
}
