import ./document { Node }

// <list><item/><item/><list><item/></list></list>
fn lists() -> Document {
  elements = [(0, "list"), (1, "item"), (1, "item"), (1, "list"), (4, "item")].map(
    ((parent, name)) => Node { kind: :element, parent, name }
  )

  Document { nodes: [Node { kind: :root, parent: none }] + elements, xml: "" }
}

fn first(nodes: Selector, scope: Scope) -> Selector { :pick(nodes, scope, :first) }

test "the model tells the scopes apart" {
  items: Selector = :step(:root, :descendant, :named("", "item"))
  expect select(lists(), items, 0) == [2, 3, 5]
  expect select(lists(), first(items, :overall), 0) == [2]
  expect select(lists(), first(items, :per_parent), 0) == [2, 5]

  ancestors: Selector = :step(:here, :ancestor, :any_name)
  expect select(lists(), first(ancestors, :overall), 5) == [1]
  expect select(lists(), first(ancestors, :along_axis), 5) == [4]
}
