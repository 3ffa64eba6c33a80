import xpath { Axis, any_node, attribute, child, here, position }

test "an attribute has nothing inside it" {
  axis: Axis = each(:child, :descendant, :descendant_or_self, :attribute, :namespace)
  expect child("a").attribute("id").step(axis, "b") fails :impossible(:attribute)
  expect attribute("id").child(xpath.text_node()) fails :impossible(:attribute)
}

test "descendant-or-self looks inside an attribute unless it can find the attribute itself" {
  (id, text) = (attribute("id"), xpath.text_node())
  start = each(id, id.union(child(text)), child(text).union(id))
  expect start.step(:descendant_or_self, text) fails :impossible(:attribute)
}

test "nor has any other leaf" {
  expect child(xpath.text_node()).child("b") fails :impossible(:text)
  expect child(xpath.comment()).attribute("b") fails :impossible(:comment)
  expect child(xpath.processing_instruction()).child("b") fails :impossible(:processing_instruction)
  expect here().step(:namespace, "p").child("b") fails :impossible(:namespace)
}

test "it's still an attribute after whatever doesn't move" {
  id = attribute("id")
  same = each(
    id.filter(here().equals("x")),
    id.first(each(xpath.Scope.all)),
    id.step(each(:self, :descendant_or_self), any_node()),
    id.then(here()),
    child("a").then(id),
    id.union(child("a")),
    child("a").union(id),
    id.then(here().parent().union(here())),
  )

  expect same.child("b") fails :impossible(:attribute)
}

test "a condition or a continuation can't look inside an attribute either" {
  inside = each(
    child("b"),
    here().step(:self, any_node()).descendant("b"),
    here().filter(child("b").exists()),
    here().step(:self, any_node()).filter(child("b").exists()),
    here().union(child("b")),
    child("b").first(:overall).parent(),
    here()
      .step(:descendant_or_self, any_node())
      .union(here().step(:descendant_or_self, "b"))
      .first(:along_axis),
  )

  id = attribute("id")
  expect id.then(inside) fails :impossible(:attribute)
  expect id.filter(inside.count().plus(1).equals(2).not()) fails :impossible(:attribute)
  expect id.filter_within(:overall, position().equals(inside.count())) fails :impossible(:attribute)
}

test "picking an attribute back out of its ancestors doesn't hide it" {
  id = attribute("id")
  rising = here().step(:ancestor_or_self, any_node())
  same = each(
    rising.first(:along_axis),
    rising.last(:overall),
    rising.filter_within(:along_axis, position().equals(1.0)),
  )

  expect id.step(:ancestor_or_self, any_node()).first(:along_axis).child("b") fails :impossible(
    :attribute
  )
  expect id.then(rising).last(:overall).child("b") fails :impossible(:attribute)
  expect id.first(:overall).then(same).child("b") fails :impossible(:attribute)
  expect id.then(same.child("b")) fails :impossible(:attribute)
  expect id.filter(same.child("b").exists()) fails :impossible(:attribute)
  expect child(xpath.text_node()).filter(same.child("b").exists()) fails :impossible(:text)
}

test "a position that may pick an ancestor can be followed down" {
  rising = attribute("id").step(:ancestor_or_self, any_node())
  picked = each(
    rising.first(:overall),
    rising.last(:along_axis),
    rising.nth(2, :along_axis),
    rising.filter(child("a").exists()).first(:along_axis),
    rising.then(here().step(:self, any_node()).last(:overall)),
  )

  expect picked.child("b") succeeds
}

test "a path can leave an attribute, and then go down" {
  id = attribute("id")
  expect id.parent().child("b").build().expression == "@id/../b"
  expect id.then(here().parent()).child("b").build().expression == "@id/../b"
  expect id.filter(here().parent().child("b").exists()).build().expression == "@id[../b]"
  expect id.filter(xpath.root().child("b").exists()).build().expression == "@id[/b]"
  expect id.step(:ancestor_or_self, any_node()).child("b").build().expression
    == "@id/ancestor-or-self::node()/b"
}

test "nodes that may be elements can have children" {
  expect child(any_node()).child("b").build().expression == "node()/b"
  expect child("a").filter(attribute("id").exists()).child("b").build().expression == "a[@id]/b"
}

test "the refusal says why" {
  _ = attribute("id").child("b") catch problem {
    expect "{problem}" == "the path is impossible: attribute nodes have no children or attributes"
    return
  }

  expect false
}
