import xpath { Axis, Nodes, any_node, attribute, child, comment, here, position, text_node }

test "an attribute has nothing inside it" {
  axis: Axis = each(:child, :descendant, :descendant_or_self, :attribute, :namespace)
  expect child("a").attribute("id").step(axis, "b") fails :impossible(:attribute)
  expect attribute("id").child(text_node()) fails :impossible(:attribute)
}

test "descendant-or-self looks inside an attribute unless it can find the attribute itself" {
  (id, text) = (attribute("id"), text_node())
  start = each(id, id.union(child(text)), child(text).union(id))
  expect start.step(:descendant_or_self, text) fails :impossible(:attribute)
}

test "nor has any other leaf" {
  expect child(text_node()).child("b") fails :impossible(:text)
  expect child(comment()).attribute("b") fails :impossible(:comment)
  expect child(xpath.processing_instruction()).child("b") fails :impossible(:processing_instruction)
  expect here().step(:namespace, "p").child("b") fails :impossible(:namespace)
}

test "it's still an attribute after whatever doesn't move" {
  id = attribute("id")
  same = each(
    id.filter(here().equals("x")),
    id.first(each(xpath.Scope.all)),
    id.step(each(:self, :descendant_or_self), any_node()),
    id.then(here()),
    child("a").then(id),
    id.union(child("a")),
    child("a").union(id),
    id.then(here().parent().union(here())),
  )

  expect same.child("b") fails :impossible(:attribute)
}

test "a condition or a continuation can't look inside an attribute either" {
  inside = each(
    child("b"),
    here().step(:self, any_node()).descendant("b"),
    here().filter(child("b").exists()),
    here().step(:self, any_node()).filter(child("b").exists()),
    here().union(child("b")),
    child("b").first(:overall).parent(),
    here()
      .step(:descendant_or_self, any_node())
      .union(here().step(:descendant_or_self, "b"))
      .first(:along_axis),
  )

  id = attribute("id")
  expect id.then(inside) fails :impossible(:attribute)
  expect id.filter(inside.count().plus(1).equals(2).not()) fails :impossible(:attribute)
  expect id.filter_within(:overall, position().equals(inside.count())) fails :impossible(:attribute)
}

test "picking an attribute back out of its ancestors doesn't hide it" {
  id = attribute("id")
  rising = here().step(:ancestor_or_self, any_node())
  same = each(
    rising.first(:along_axis),
    rising.last(:overall),
    rising.filter_within(:along_axis, position().equals(1.0)),
  )

  expect id.step(:ancestor_or_self, any_node()).first(:along_axis).child("b") fails :impossible(
    :attribute
  )
  expect id.then(rising).last(:overall).child("b") fails :impossible(:attribute)
  expect id.first(:overall).then(same).child("b") fails :impossible(:attribute)
  expect id.then(same.child("b")) fails :impossible(:attribute)
  expect id.filter(same.child("b").exists()) fails :impossible(:attribute)
  expect child(text_node()).filter(same.child("b").exists()) fails :impossible(:text)
}

test "a position that may pick an ancestor can be followed down" {
  rising = attribute("id").step(:ancestor_or_self, any_node())
  picked = each(
    rising.first(:overall),
    rising.last(:along_axis),
    rising.nth(2, :along_axis),
    rising.filter(child("a").exists()).first(:along_axis),
    rising.then(here().step(:self, any_node()).last(:overall)),
  )

  expect picked.child("b") succeeds
}

test "a path can leave an attribute, and then go down" {
  id = attribute("id")
  expect id.parent().child("b").build().expression == "@id/../b"
  expect id.then(here().parent()).child("b").build().expression == "@id/../b"
  expect id.filter(here().parent().child("b").exists()).build().expression == "@id[../b]"
  expect id.filter(xpath.root().child("b").exists()).build().expression == "@id[/b]"
  expect id.step(:ancestor_or_self, any_node()).child("b").build().expression
    == "@id/ancestor-or-self::node()/b"
}

test "nodes that may be elements can have children" {
  expect child(any_node()).child("b").build().expression == "node()/b"
  expect child("a").filter(attribute("id").exists()).child("b").build().expression == "a[@id]/b"
}

test "a union is built if one of its branches can take the step or the condition" {
  (text, not_hidden) = (child(text_node()), attribute("hidden").exists().not())
  expect text.union(child("span")).filter(not_hidden).build().expression
    == "(text() | span)[not(@hidden)]"

  expect text.union(child("p")).child("b").build().expression == "(text() | p)/b"
  expect text.filter(here().union(here().parent()).child("b").exists()).build().expression
    == "text()[(. | ..)/b]"
}

test "it's refused if none can, or if one is on an attribute" {
  (text, paragraph, id) = (child(text_node()), child("p"), attribute("id"))
  expect text.filter(attribute("hidden").exists().not()) fails :impossible(:text)
  expect text.union(child(comment())).child("b") fails :impossible(:text)
  expect text.union(paragraph).step(:self, text_node()).child("b") fails :impossible(:text)
  expect id.union(paragraph).child("b") fails :impossible(:attribute)
  expect text.union(paragraph).union(id).child("b") fails :impossible(:attribute)
}

test "a branch that looks inside a leaf isn't excused by those beside it" {
  either = child("b").union(here().parent())
  expect child(text_node()).then(either) fails :impossible(:text)
  expect child(text_node()).filter(either.exists()) fails :impossible(:text)
}

test "a union that was counted as one step keeps its branches" {
  (text, comments) = (child(text_node()), child(comment()))
  mixed = text.union(child("p")).first(:per_parent)
  expect each(mixed, child("a").then(mixed)).child("b") succeeds

  leaves = text.union(comments).first(:per_parent)
  beside = here().union(here().parent().then(leaves))
  expect each(leaves, child("a").then(leaves), text.then(beside)).child("b") fails :impossible(_)

  either = text.union(comments)
  themselves =
    either.step(:descendant_or_self, text_node()).union(either.step(:descendant_or_self, comment()))
  expect child("a").then(themselves.first(:along_axis)) succeeds
}

// One step that stays on a leaf, leaves it or looks inside it.
fn short_paths() -> List<Nodes> {
  var paths: List<Nodes> = [here(), here().parent(), child("b"), attribute("b")]
  for axis in [Axis.self, :descendant_or_self] {
    for test in [any_node(), xpath.any_name(), text_node(), comment()] {
      paths.push(here().step(axis, test))
    }
  }

  paths
}

fn is_refused(start: Nodes, path: Nodes, as_condition: Bool) -> Bool {
  _ = (if as_condition {
    start.filter(path.exists())
  } else {
    start.then(path)
  }) catch :impossible(_) {
    return true
  }

  false
}

test "a call on a union is refused just if it is on every branch, or on an attribute" {
  set_time_limit(120s)
  branches = [
    attribute("id"),
    child("p"),
    child(text_node()),
    child(comment()),
    child(xpath.processing_instruction()),
    here().step(:namespace, "n"),
  ]

  (first, as_condition) = (each(short_paths()), each(false, true))
  var paths = List<Nodes>()
  for second in short_paths() {
    paths.push(first.union(second))
    if is_refused(first, second, as_condition: false) { continue }
    paths.extend([first.then(second), first.filter(second.exists())])
  }

  for path in paths {
    for chosen in 1..1 << branches.size {
      indexes =
        List.filled_by(branches.size, index => index).filter(index => ((chosen >> index) & 1) == 1)
      var union = copy branches[indexes[0]]
      for index in indexes[1..] { union = branches[index].union(union) }
      alone = indexes.filter(index => is_refused(branches[index], path, as_condition))
      expect is_refused(union, path, as_condition) == (alone == indexes or alone.has(0))
    }
  }
}

test "the refusal says why" {
  _ = attribute("id").child("b") catch problem {
    expect "{problem}" == "the path is impossible: attribute nodes have no children or attributes"
    return
  }

  expect false
}
