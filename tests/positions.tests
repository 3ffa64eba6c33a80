import xpath { attribute, child, descendant, here, last_position, position, root }

test "each scope has its own form" {
  items = root().descendant("li")
  expect items.first(:overall).build().expression == "(//li)[1]"
  expect items.first(:per_parent).build().expression == "//li[1]"
  expect items.first(:along_axis).build().expression == "/descendant::li[1]"
  expect descendant("li").last(:along_axis).build().expression == "descendant::li[last()]"
}

test "the nearest ancestor isn't the first in the document" {
  sections = here().step(:ancestor, "section")
  expect sections.first(:along_axis).build().expression == "ancestor::section[1]"
  expect sections.first(:overall).build().expression == "(ancestor::section)[1]"
}

test "a position stays on its side of other conditions" {
  is_done = attribute("done").exists()
  items = root().descendant("li")
  expect items.filter(is_done).nth(2, :per_parent).build().expression == "//li[@done][2]"
  expect items.nth(2, :per_parent).filter(is_done).build().expression == "//li[2][@done]"
  expect items.filter(is_done).nth(2, :overall).build().expression == "(//li[@done])[2]"
  expect items.nth(2, :overall).filter(is_done).build().expression == "(//li)[2][@done]"
}

test "positions and steps follow one another" {
  items = root().descendant("li")
  expect items.last(:per_parent).first(:overall).child("a").first(:overall).build().expression
    == "((//li[last()])[1]/a)[1]"

  expect items.filter_within(:overall, position().at_most(3)).last(:overall).build().expression
    == "((//li)[position() <= 3])[last()]"
}

test "a condition can calculate with positions" {
  is_odd = position().remainder(2).equals(1)
  is_next_to_last = position().equals(last_position().minus(1))
  expect child("tr").filter_within(:per_parent, is_odd).build().expression
    == "tr[position() mod 2 = 1]"

  expect child("tr").filter_within(:per_parent, is_next_to_last).build().expression
    == "tr[last() - 1]"
}

test "a position needs a scope, however deep it is in a condition" {
  expect child("a").filter(position().equals(1)) fails :position_without_scope
  expect child("a")
    .filter(last_position().string().contains("1").not()) fails :position_without_scope
}

test "a position in an inner path belongs to that path" {
  expect descendant("a").filter(child("b").nth(2, :per_parent).exists()).build().expression
    == ".//a[b[2]]"
}

test "a condition without a position is the same in any scope" {
  ancestors = here().step(:ancestor, "a")
  expect ancestors.filter_within(each(xpath.Scope.all), child("b").exists()).build().expression
    == "ancestor::a[b]"
}

test "positions start at one" {
  index = each(0, -1, Int.min_value())
  expect child("a").nth(index, :overall) fails :position_below_one(_)
}

test "a scope that can't be kept is refused" {
  expect here().step(:ancestor, "a").first(:per_parent) fails :inexpressible(:per_parent)
  expect root().first(:per_parent) fails :inexpressible(:per_parent)
  expect child("a").first(:overall).first(:along_axis) fails :inexpressible(:along_axis)
  expect descendant("a").first(:along_axis).first(:per_parent) fails :inexpressible(:per_parent)
  expect descendant("a").first(:per_parent).first(:along_axis) fails :inexpressible(:along_axis)
}
