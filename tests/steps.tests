import xpath { any_name, any_node, attribute, child, descendant, here, root }

test "a path starts at the root or at the current node" {
  expect root().build().expression == "/"
  expect here().build().expression == "."
  expect root().child("a").child("b").build().expression == "/a/b"
  expect child("a").child("b").build().expression == "a/b"
}

test "steps are abbreviated" {
  expect root().descendant("a").descendant("b").build().expression == "//a//b"
  expect descendant("a").attribute("id").build().expression == ".//a/@id"
  expect attribute(any_name()).parent().build().expression == "@*/.."
  expect child("a").step(:self, any_node()).build().expression == "a/."
}

test "descendant-or-self::node() is a double slash before another step" {
  anywhere = here().step(:descendant_or_self, any_node())
  expect root().then(anywhere).attribute("id").build().expression == "//@id"
  expect anywhere.attribute("id").build().expression == ".//@id"
  expect child("a").then(anywhere).child("b").first(:per_parent).build().expression == "a//b[1]"
  expect child("a").then(anywhere).then(anywhere).descendant("b").build().expression == "a//b"
  expect anywhere.descendant("b").first(:along_axis).build().expression == ".//descendant::b[1]"
  expect anywhere.filter(child("a").exists()).child("b").build().expression
    == "descendant-or-self::node()[a]/b"
}

test "it stays long before a dot, since libxml2 misreads the short form" {
  expect here().step(:descendant_or_self, any_node()).step(:self, any_node()).build().expression
    == "descendant-or-self::node()/."
}

test "the other axes are spelled out" {
  axis = each(xpath.Axis.all.filter(axis => axis is not :child | :descendant | :attribute))
  expect here().step(axis, "a").build().expression == "{axis.name.replace("_", "-")}::a"
}

test "each kind of node has a test" {
  expect child(any_node()).build().expression == "node()"
  expect child(xpath.text_node()).build().expression == "text()"
  expect child(xpath.comment()).build().expression == "comment()"
  expect child(xpath.processing_instruction()).build().expression == "processing-instruction()"
  expect child(xpath.processing_instruction("php")).build().expression
    == "processing-instruction('php')"
}

test "XPath can't be passed as a name" {
  text = each("*", "a/b", "a[1]", "text()", "@id", "..", "a | b", "x:a", "a')")
  expect child(text) fails :invalid_name(_)
  expect child("{text}b c") fails :invalid_name(_)
  expect xpath.processing_instruction(text) fails :invalid_name(_)
}

test "a path can be continued in two ways" {
  books = root().descendant("book")
  expect books.child("title").build().expression == "//book/title"
  expect books.attribute("id").build().expression == "//book/@id"
}
