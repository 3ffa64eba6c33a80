// Works out what a chain of calls should select, straight from what each call means. It never sees
// an expression, and rewrites nothing.

import xpath { Axis, Scope }
import ./document { Document }
import ./recipe { Amount, Check, Selector, Wanted }

// A selected node, and the node that the last step reached it from.
data Hit { node: Int, from: Int? }

data Focus { node: Int, position: Int, size: Int }

// Returns the selected nodes in document order.
pub fn select(document: Document, selector: Selector, context: Int) -> List<Int> {
  nodes_of(hits(document, selector, context))
}

fn nodes_of(found: [Hit]) -> List<Int> { Set.of(found.map(hit => hit.node)).keys().sorted() }

fn hits(document: Document, selector: Selector, context: Int) -> List<Hit> {
  match selector {
    :root => [Hit { node: 0, from: none }]
    :here => [Hit { node: context, from: none }]
    :step(start, axis, wanted) =>
      select(document, start, context).flat_map(from => step(document, from, axis, wanted))
    :union(left, right) => hits(document, left, context) + hits(document, right, context)
    :then(first, second) => {
      var found = Set<Hit>()
      for start in hits(document, first, context) {
        for hit in hits(document, second, start.node) {
          found.add(Hit { node: hit.node, from: hit.from else start.from })
        }
      }

      found.keys()
    }
    :filter(start, check) => keep(document, hits(document, start, context), :overall, check)
    :within(start, scope, check) => keep(document, hits(document, start, context), scope, check)
  }
}

fn step(document: Document, from: Int, axis: Axis, wanted: Wanted) -> List<Hit> {
  var found = List<Hit>()
  for index, node in document.nodes {
    has_name = node.kind == if axis is :attribute { :attribute } else { :element }
    is_wanted = match wanted {
      :named(uri, name) => has_name and node.uri == uri and node.name == name
      :local(name) => has_name and node.name == name
      :any_name => has_name
      :any_node => true
      :text => node.kind is :text
      :comment => node.kind is :comment
    }

    if is_wanted and document.leads(axis, from, index) { found.push(Hit { node: index, from }) }
  }

  found
}

fn keep(document: Document, found: [Hit], scope: Scope, check: Check) -> List<Hit> {
  groups = found.group_by(hit => match scope {
    :overall => none
    :per_parent => document.nodes[hit.node].parent
    :along_axis => hit.from
  })

  var kept = List<Hit>()
  for key, group in groups {
    var order = nodes_of(group)
    if scope is :along_axis and key is some(from) { order.sort_by(node => (node - from).abs()) }
    for index, node in order {
      if holds(document, check, Focus { node, position: index + 1, size: order.size }) {
        kept.append(group.filter(hit => hit.node == node))
      }
    }
  }

  kept
}

fn holds(document: Document, check: Check, focus: Focus) -> Bool {
  match check {
    :exists(nodes) => not select(document, nodes, focus.node).is_empty()
    :any_equals(nodes, text) => values(document, nodes, focus).has(text)
    :first_equals(nodes, text) => (values(document, nodes, focus).first() else "") == text
    :first_contains(nodes, text) => (values(document, nodes, focus).first() else "").contains(text)
    :equal(left, right) => amount(document, left, focus) == amount(document, right, focus)
    :less(left, right) => amount(document, left, focus) < amount(document, right, focus)
    :opposite(inner) => not holds(document, inner, focus)
    :both(left, right) => holds(document, left, focus) and holds(document, right, focus)
    :either(left, right) => holds(document, left, focus) or holds(document, right, focus)
  }
}

fn values(document: Document, nodes: Selector, focus: Focus) -> List<Text> {
  select(document, nodes, focus.node).map(node => document.string_value(node))
}

fn amount(document: Document, of: Amount, focus: Focus) -> Int {
  match of {
    :constant(value) => value
    :position => focus.position
    :last => focus.size
    :count(nodes) => select(document, nodes, focus.node).size
    :plus(left, right) => amount(document, left, focus) + amount(document, right, focus)
    :minus(left, right) => amount(document, left, focus) - amount(document, right, focus)
    :times(left, right) => amount(document, left, focus) * amount(document, right, focus)
  }
}
