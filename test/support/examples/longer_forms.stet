// What the forms that are written longer find. An engine would get most of them wrong if they were
// short. tests/longer_forms.tests has their text.

import xpath { any_name, attribute, child, here, last_position, position, root }
import ../batch { Batch }

pub fn add_all(edit batch: Batch) {
  the_first_of_a_union_sees_each_whole_branch(edit batch)
  an_operand_after_a_union_is_not_a_branch(edit batch)
  a_condition_on_here_holds_before_descendants(edit batch)
  the_last_overall_counts_only_nodes_that_passed(edit batch)
  the_last_of_the_ancestors_attributes_is_the_nearest(edit batch)
  a_backward_last_is_kept_inside_parentheses(edit batch)
  a_backward_last_is_kept_behind_a_gate(edit batch)
  a_backward_last_is_kept_inside_a_gate(edit batch)
  a_fallback_of_backward_sides_keeps_its_last(edit batch)
  a_name_is_that_of_the_first_node_in_the_document(edit batch)
  a_fallback_may_have_a_comparison_inside_a_call(edit batch)
}

fn the_first_of_a_union_sees_each_whole_branch(edit batch: Batch) {
  rule_or_last = child("hr").union(child("p").last(:per_parent))
  batch.add_nodes(`<r><p/>{rule}<hr/><p/></r>`, rule_or_last.first(:overall), ["rule"])
}

fn an_operand_after_a_union_is_not_a_branch(edit batch: Batch) {
  (rows, cells) = (root().descendant("tr"), child("th").union(child("td")))
  with_ids = `<t><tr><td>x</td></tr>{has_both}<tr id="1"><td>y</td></tr><tr id="2"/></t>`
  batch.add_nodes(with_ids, rows.filter(cells.exists().and(attribute("id").exists())), ["has_both"])

  with_keys = `<t><tr k="z"><td>x</td></tr>{same}<tr k="y"><td>y</td></tr>`
    + `{done}<tr><th>It's "done"</th></tr></t>`
  batch.add_nodes(with_keys, rows.filter(cells.equals(attribute("k"))), ["same"])
  batch.add_nodes(with_keys, rows.filter(cells.equals(`It's "done"`)), ["done"])
}

fn a_condition_on_here_holds_before_descendants(edit batch: Batch) {
  if_it_has_c = here().filter(child("c").exists()).descendant("b")
  batch.add_nodes("<r><a><b/></a></r>", if_it_has_c, [])
  batch.add_nodes(`<r><a>{b}<b/></a><c/></r>`, if_it_has_c, ["b"])
}

fn the_last_overall_counts_only_nodes_that_passed(edit batch: Batch) {
  (list, items) = (`<ul><li/><li/>{third}<li/>{fourth}<li/></ul>`, root().descendant("li"))
  first_three = items.filter_within(:overall, position().at_most(3))
  batch.add_nodes(list, items.last(:overall), ["fourth"])
  batch.add_nodes(list, first_three.last(:overall), ["third"])

  marked = child("a").union(child("b")).filter(attribute("x").exists())
  batch.add_nodes(`<r><a x=""/>{b}<b x=""/><a/></r>`, marked.last(:overall), ["b"])
}

fn the_last_of_the_ancestors_attributes_is_the_nearest(edit batch: Batch) {
  xml = `<r {en}lang="en"><d {fr}lang="fr">{inner}<p k="x">1</p></d>{outer}<p k="y">2</p></r>`
  paragraphs = root().descendant("p")
  inherited = here().step(:ancestor, any_name()).attribute("lang").last(:overall)
  batch.add_nodes(xml, paragraphs.filter(inherited.equals("fr")), ["inner"])
  batch.add_nodes(xml, paragraphs.filter(inherited.starts_with("f")), ["inner"])
  batch.add_nodes(xml, paragraphs.filter(inherited.equals("en")), ["outer"])

  or_key = inherited.or_else(attribute("k"))
  batch.add_nodes(xml, or_key, ["fr"], from: "inner")
  batch.add_nodes(xml, or_key, ["en"], from: "outer")

  with_own = `<r lang="en"><d lang="FR">{french}<p>1</p><p lang="de">2</p></d><p>3</p></r>`
  is_listed = attribute("lang").or_else(inherited).ignoring_case().is_one_of(["fr", "it"])
  batch.add_nodes(with_own, paragraphs.filter(is_listed), ["french"])
}

fn a_backward_last_is_kept_inside_parentheses(edit batch: Batch) {
  xml = `<r><a/>{b}<b/>{p}<p/></r>`
  nearest = here().filter(xpath.boolean(true)).step(:preceding, any_name()).last(:overall)
  batch.add_nodes(xml, nearest.last(:overall), ["b"], from: "p")
  batch.add_nodes(xml, nearest.union(child("z")).first(:overall), ["b"], from: "p")
}

const nested = `<r>{a}<a>{b}<b id="1">{c}<c/></b></a></r>`

fn a_backward_last_is_kept_behind_a_gate(edit batch: Batch) {
  parent = child("z").or_else(here().step(:ancestor, any_name()).last(:overall))
  batch.add_nodes(nested, root().descendant("c").filter(parent.name().equals("b")), ["c"])

  xml = `<r><b><c>1</c><b>{second}<c>2</c>{p}<p/></b></b></r>`
  last = here().step(:ancestor, "b").child("c").last(:overall)
  batch.add_nodes(xml, child("a").or_else(last), ["second"], from: "p")
  batch.add_nodes(xml, root().descendant("p").filter(last.exists()), ["p"])
}

// The gate has a copy of the first side. If that found nothing, the `c` would be found too.
fn a_backward_last_is_kept_inside_a_gate(edit batch: Batch) {
  (id, above) = (attribute("id"), here().step(:ancestor, any_name()))
  owner = id.then(above).last(:overall)
  batch.add_nodes(nested, owner.or_else(child("c")), ["b"], from: "b")

  parent_if_marked = here().filter(id.exists()).then(above).last(:overall)
  batch.add_nodes(nested, parent_if_marked.or_else(child("c")), ["a"], from: "b")
}

fn a_fallback_of_backward_sides_keeps_its_last(edit batch: Batch) {
  (h1, h2) = (here().step(:preceding_sibling, "h1"), here().step(:preceding_sibling, "h2"))
  (paragraphs, heading) = (root().descendant("p"), h1.or_else(h2).last(:overall))

  xml = `<r><h2>a</h2><p k="x">1</p><h2>b</h2><p k="y">2</p>{c}<h2>c</h2>{third}<p k="z">3</p></r>`
  batch.add_nodes(xml, paragraphs.filter(heading.equals("c")), ["third"])
  batch.add_nodes(xml, heading.or_else(attribute("k")), ["c"], from: "third")

  with_both = `<r><h2>a</h2><p>1</p><h1>b</h1><h2>c</h2>{second}<p>2</p></r>`
  batch.add_nodes(with_both, paragraphs.filter(heading.equals("b")), ["second"])
  batch.add_nodes(with_both, paragraphs.filter(heading.equals("c")), [])

  // A miscount would also show in all but the last.
  around = here().step(:ancestor_or_self, "s").or_else(here().step(:ancestor_or_self, any_name()))
  but_last = around.filter_within(:overall, position().differs_from(last_position()))
  deep = `{top}<r>{outer}<d><d>{p}<p/></d></d></r>`
  batch.add_nodes(deep, but_last.or_else(here()).parent(), ["/", "top", "outer"], from: "p")
}

fn a_name_is_that_of_the_first_node_in_the_document(edit batch: Batch) {
  xml = "<r><s><a><x/></a></s><a><y/></a></r>"
  inside = root().descendant("a").child(any_name())
  batch.add_string(xml, inside.name(), "x")
  batch.add_string(xml, inside.local_name(), "x")
  batch.add_string(xml, root().descendant("z").child(any_name()).name(), "")

  with_uris = `<r><s><a><x xmlns="urn:x"/></a></s><a><y xmlns="urn:y"/></a></r>`
  batch.add_string(with_uris, inside.namespace_uri(), "urn:x")
  batch.add_string("<r>text<a/></r>", xpath.descendant(any_name()).name(), "a")
}

fn a_fallback_may_have_a_comparison_inside_a_call(edit batch: Batch) {
  either = child("a").or_else(child("b").filter(attribute("k").equals("x").not()))
  batch.add_nodes(`<r>{y}<b k="y"/><b k="x"/>{no_key}<b/></r>`, either, ["y", "no_key"])
  batch.add_nodes(`<r><b k="y"/>{a}<a/></r>`, either, ["a"])

  xml = `<r><e><b k="x"/></e>{has_y}<e><b k="y"/></e>{has_a}<e><a/></e></r>`
  entries = root().descendant("e").filter(either.exists())
  batch.add_nodes(xml, entries.union(child("z")), ["has_y", "has_a"])

  three = `<r><b>1</b>{second}<b>2</b>{third}<b>3</b></r>`
  later = child("b").filter_within(:per_parent, position().equals(1).not())
  batch.add_nodes(three, child("a").or_else(later), ["second", "third"])
}
