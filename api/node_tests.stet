// What a step looks for.

part of xpath

pub type NodeTest { wanted: tree.NodeTest }

// A step takes a NodeTest, or a string, which is a name in no namespace.
pub trait NameOrTest { to_node_test(self) -> NodeTest fails Problem }

pub NodeTest is NameOrTest {
  fn to_node_test(self) -> NodeTest { self }
}

pub Str is NameOrTest {
  fn to_node_test(self) -> NodeTest { NodeTest { wanted: :named(checked_name(self)) } }
}

pub Text is NameOrTest {
  fn to_node_test(self) -> NodeTest { NodeTest { wanted: :named(checked_name(self)) } }
}

// `*`, which matches any element, or on the attribute axis any attribute.
pub fn any_name() -> NodeTest { NodeTest { wanted: :any_name } }

pub fn any_node() -> NodeTest { NodeTest { wanted: :any_node } }

pub fn text_node() -> NodeTest { NodeTest { wanted: :text } }

pub fn comment() -> NodeTest { NodeTest { wanted: :comment } }

// Matches the processing instructions that have this target, or all of them if it's left out.
pub fn processing_instruction(target: Str? = none) -> NodeTest fails Problem {
  NodeTest { wanted: :processing_instruction(target.map(checked_name)) }
}

// Matches this name in every namespace, and in none.
pub fn in_any_namespace(name: Str) -> NodeTest fails Problem {
  NodeTest { wanted: :named_in_any_namespace(checked_name(name)) }
}

pub type Namespace { checked: namespaces.Namespace }

// The prefix needn't be the document's. It's only a preference, and is given a number if another
// namespace in the same expression has it already.
pub fn Namespace.new(uri: Str, prefix: Str = "ns") -> Namespace fails Problem {
  Namespace { checked: namespaces.Namespace(uri, prefix) }
}

pub fn Namespace.name(self, name: Str) -> NodeTest fails Problem {
  NodeTest { wanted: :named_in(@checked, checked_name(name)) }
}

pub fn Namespace.any_name(self) -> NodeTest { NodeTest { wanted: :any_name_in(@checked) } }
