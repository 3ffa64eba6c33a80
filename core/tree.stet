// An expression before it's written as text.

import ./names { Name }
import ./namespaces { Namespace }

pub table Axis       | spelling: Str {
  child              | "child"
  descendant         | "descendant"
  descendant_or_self | "descendant-or-self"
  parent             | "parent"
  ancestor           | "ancestor"
  ancestor_or_self   | "ancestor-or-self"
  following_sibling  | "following-sibling"
  preceding_sibling  | "preceding-sibling"
  following          | "following"
  preceding          | "preceding"
  attribute          | "attribute"
  namespace          | "namespace"
  self               | "self"
}

pub type NodeTest =
  | named(Name)
  | named_in(Namespace, Name)
  | named_in_any_namespace(Name)
  | any_name_in(Namespace)
  | any_name
  | any_node
  | text
  | comment
  | processing_instruction(Name?)

pub data Step { axis: Axis, node_test: NodeTest }

pub type Route = root | context | walk(Route, List<Step>)

pub fn Route.with_step(take self, take step: Step) -> Route {
  match take self {
    :walk(start, steps) => :walk(start, steps + [step])
    start => :walk(start, [step])
  }
}
