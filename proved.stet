// Laws about several calls. This file is only here for its proofs, and users can't import it.

import ./core/output { binds, has_part }
import ./core/quoting { quoted }
import ./core/tree { Document }
import ./xpath { Axis, Boolean, Namespace, NodeTest, Nodes, Query, Scope }

// The calls that narrow or widen some nodes, or lead up to them, but don't move away from them.
pub type Change =
  | filter(Boolean)
  | filter_within(Scope, Boolean)
  | first(Scope)
  | nth(Int, Scope)
  | last(Scope)
  | self_step(NodeTest)
  | union_on_left(Nodes)
  | union_on_right(Nodes)
  | tried_first(Nodes)
  | tried_second(Nodes)
  | continued_from(Nodes)

fn changed(take nodes: Nodes, change: Change) -> Nodes {
  claim if succeeds and (old nodes).leaf == :attribute { result.leaf == :attribute }
  claim every text: Text {
    if succeeds and (old nodes).has_string(text) { result.has_string(text) }
  }

  claim every uri: Text {
    if succeeds and (old nodes).has_namespace(uri) { result.has_namespace(uri) }
  }

  match change {
    :filter(condition) => nodes.filter(condition)
    :filter_within(scope, condition) => nodes.filter_within(scope, condition)
    :first(scope) => nodes.first(scope)
    :nth(index, scope) => nodes.nth(index, scope)
    :last(scope) => nodes.last(scope)
    :self_step(test) => nodes.step(:self, test)
    :union_on_left(other) => other.union(nodes)
    :union_on_right(other) => nodes.union(other)
    :tried_first(other) => nodes.or_else(other)
    :tried_second(other) => other.or_else(nodes)
    :continued_from(before) => before.then(nodes)
  }
}

// Whatever is done in between, a path can't ask for an attribute's children or descendants.
pub fn refuses_attribute_children(
  start: Nodes,
  attribute: NodeTest,
  changes: [Change],
  axis: Axis,
  wanted: NodeTest,
) -> Bool {
  require axis is :child | :descendant
  claim if succeeds { result }

  var nodes = start.attribute(attribute)
  for change in changes {
    invariant nodes.leaf == :attribute

    nodes = changed(nodes, change)
  }

  _ = nodes.step(axis, wanted) catch problem { return problem is :impossible(_) }
  false
}

// Refusing everything would satisfy that law. This one says that an element allows any step.
pub fn step_from_elements(start: Nodes, axis: Axis, wanted: NodeTest) -> Nodes {
  claim succeeds

  start.parent().child(xpath.any_name()).step(axis, wanted)
}

// Any call that makes a longer path out of some nodes.
pub type Call = change(Change) | step(Axis, NodeTest) | then(Nodes) | as_condition_of(Nodes)

fn extended(take nodes: Nodes, call: Call) -> Nodes {
  claim every text: Text {
    if succeeds and (old nodes).has_string(text) { result.has_string(text) }
  }

  claim every uri: Text {
    if succeeds and (old nodes).has_namespace(uri) { result.has_namespace(uri) }
  }

  match call {
    :change(change) => changed(nodes, change)
    :step(axis, test) => nodes.step(axis, test)
    :then(path) => nodes.then(path)
    :as_condition_of(other) => other.filter(nodes.exists())
  }
}

pub type Search =
  | any_equals
  | any_differs
  | any_contains
  | any_starts_with
  | any_ends_with
  | equals
  | differs_from
  | contains
  | starts_with
  | ends_with

fn filtered(start: Nodes, searched: Nodes, search: Search, text: Text) -> Nodes {
  claim if succeeds { result.has_string(text) }

  condition = match search {
    :any_equals => searched.equals(text)
    :any_differs => searched.differs_from(text)
    :any_contains => searched.contains(text)
    :any_starts_with => searched.starts_with(text)
    :any_ends_with => searched.ends_with(text)
    :equals => searched.string().equals(text)
    :differs_from => searched.string().differs_from(text)
    :contains => searched.string().contains(text)
    :starts_with => searched.string().starts_with(text)
    :ends_with => searched.string().ends_with(text)
  }

  start.filter(condition)
}

// Whatever is done to the path afterward, the expression has a search string in its quoted form.
pub fn search_is_quoted(
  start: Nodes,
  searched: Nodes,
  search: Search,
  text: Text,
  calls: [Call],
) -> Query {
  claim if succeeds { has_part(result.expression.bytes, quoted(text.bytes)) }

  var nodes = filtered(start, searched, search, text)
  for call in calls {
    invariant nodes.has_string(text)

    nodes = extended(nodes, call)
  }

  nodes.build()
}

// Likewise, it has a prefix that's bound to a step's namespace.
pub fn namespace_is_bound(
  start: Nodes,
  axis: Axis,
  uri: Text,
  prefix: Str,
  name: Str?,
  calls: [Call],
) -> Query {
  claim if succeeds { binds(result, uri) }

  namespace = Namespace(uri, prefix)
  var nodes =
    start.step(axis, if name is some(local) { namespace.name(local) } else { namespace.any_name() })
  for call in calls {
    invariant nodes.has_namespace(uri)

    nodes = extended(nodes, call)
  }

  nodes.build()
}

// However three fallbacks are grouped, the answer is one whole side and never a mixture, and no
// earlier side finds anything.
pub fn three_in_a_row(a: Nodes, b: Nodes, c: Nodes, groups_first_two: Bool) -> Nodes {
  claim every document: Document, from: Int {
    spec sides = [a.finds(document, from), b.finds(document, from), c.finds(document, from)]
    result.finds(document, from) == (sides.first_where(side => not side.is_empty()) else [])
  }

  if groups_first_two { a.or_else(b).or_else(c) } else { a.or_else(b.or_else(c)) }
}
