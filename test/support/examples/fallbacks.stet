// What `or_else` finds. Its examples of the forms that are written longer are in longer_forms.stet.

import xpath { attribute, child, root }
import ../batch { Batch }

pub fn add_all(edit batch: Batch) {
  the_second_side_is_only_for_when_the_first_finds_nothing(edit batch)
  a_side_may_start_at_the_root(edit batch)
  an_empty_attribute_counts_as_found(edit batch)
  a_row_gives_the_first_side_that_finds_anything(edit batch)
  then_chooses_afresh_for_each_node(edit batch)
  a_position_counts_in_the_chosen_side(edit batch)
  a_name_is_that_of_the_chosen_sides_first_node(edit batch)
}

fn the_second_side_is_only_for_when_the_first_finds_nothing(edit batch: Batch) {
  xml = `<r>{has_both}<e><published>1</published>{updated}<updated>2</updated></e>`
    + `{has_second}<e>{published}<published>3</published></e>{has_neither}<e/></r>`
  date = child("updated").or_else(child("published"))
  batch.add_nodes(xml, date, ["updated"], from: "has_both")
  batch.add_string(xml, date.string(), "2", from: "has_both")
  batch.add_nodes(xml, date, ["published"], from: "has_second")
  batch.add_nodes(xml, date, [], from: "has_neither")
  batch.add_nodes(xml, root().descendant("e").then(date), ["updated", "published"])
}

fn a_side_may_start_at_the_root(edit batch: Batch) {
  headings = root().descendant("h1").or_else(root().descendant("h2"))
  batch.add_nodes(`<r>{a}<h2>a</h2>{b}<h2>b</h2></r>`, headings, ["a", "b"])
  batch.add_nodes(`<r><h2>a</h2>{h1}<h1/><h2>b</h2></r>`, headings, ["h1"])

  xml = `<r>{shared}<title/>{with_own}<e>{own}<h1/></e>{without}<e/></r>`
  own_or_shared = child("h1").or_else(root().descendant("title"))
  batch.add_nodes(xml, own_or_shared, ["own"], from: "with_own")
  batch.add_nodes(xml, own_or_shared, ["shared"], from: "without")
}

fn an_empty_attribute_counts_as_found(edit batch: Batch) {
  xml = `<r>{alt}<img alt="a" title="b"/>{no_alt}<img title="b"/>`
    + `{empty_alt}<img alt="" title="b"/><img/></r>`
  (images, caption) = (root().descendant("img"), attribute("alt").or_else(attribute("title")))
  batch.add_nodes(xml, images.filter(caption.equals("b")), ["no_alt"])
  batch.add_nodes(xml, images.filter(caption.ignoring_case().equals("B")), ["no_alt"])
  batch.add_nodes(xml, images.filter(caption.exists()), ["alt", "no_alt", "empty_alt"])
}

fn a_row_gives_the_first_side_that_finds_anything(edit batch: Batch) {
  xml = `<r><e><c>1</c><b>2</b>{a}<a>3</a></e><e><c>4</c>{b}<b>5</b></e><e>{c}<c>6</c></e></r>`
  (entries, a, b, c) = (root().descendant("e"), child("a"), child("b"), child("c"))
  batch.add_nodes(xml, entries.then(a.or_else(b).or_else(c)), ["a", "b", "c"])
  batch.add_nodes(xml, entries.then(a.or_else(b.or_else(c))), ["a", "b", "c"])

  // docs/rules.md says that Java's default limits allow this many.
  var nine = child("x1")
  for name in ["x2", "x3", "x4", "x5", "x6", "a", "b", "c"] { nine = nine.or_else(child(name)) }
  batch.add_nodes(xml, entries.then(nine), ["a", "b", "c"])
}

fn then_chooses_afresh_for_each_node(edit batch: Batch) {
  xml = `<r><table><tr><td>h</td></tr><tbody><tr>{a}<td>a</td>{b}<td>b</td></tr></tbody></table>`
    + `<table><tr>{c}<td>c</td></tr></table></r>`
  (tables, rows) = (root().descendant("table"), child("tbody").child("tr").or_else(child("tr")))
  for cells in [tables.then(rows).child("td"), tables.then(rows.child("td"))] {
    batch.add_nodes(xml, cells, ["a", "b", "c"])
    batch.add_number(xml, cells.count(), 3.0)
  }
}

fn a_position_counts_in_the_chosen_side(edit batch: Batch) {
  xml = `<r><e><b/><b/>{a}<a/></e><e>{first_b}<b/>{second_b}<b/></e></r>`
  (entries, either) = (child("e"), child("a").or_else(child("b")))
  batch.add_nodes(xml, entries.then(either).first(:overall), ["a"])
  batch.add_nodes(xml, entries.then(either).first(:per_parent), ["a", "first_b"])
  batch.add_nodes(xml, entries.then(either.last(:overall)), ["a", "second_b"])

  // The first entry has no second `a`, but its `a` was still chosen.
  batch.add_nodes(xml, entries.then(either.nth(2, :per_parent)), ["second_b"])
}

fn a_name_is_that_of_the_chosen_sides_first_node(edit batch: Batch) {
  all = root().descendant("a")
  name = all.child("z").or_else(all.child(xpath.any_name())).name()
  batch.add_string("<r><s><a><x/></a></s><a><y/></a></r>", name, "x")
}
