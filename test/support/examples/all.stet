// Queries on small documents, with answers that were worked out by hand. Each engine runs them all.

import xpath { attribute, child, here, position, root, text_node }
import ../batch { Batch }
import ./fallbacks
import ./matches
import ./parsing

pub fn add_examples(edit batch: Batch) {
  rule_or_last = child("hr").union(child("p").last(:per_parent))
  batch.add_example("<r><p/><hr/><p/></r>", rule_or_last.first(:overall), [3])

  (rows, cells) = (root().descendant("tr"), child("th").union(child("td")))
  with_ids = `<t><tr><td>x</td></tr><tr id="1"><td>y</td></tr><tr id="2"/></t>`
  batch.add_example(with_ids, rows.filter(cells.exists().and(attribute("id").exists())), [5])

  with_keys =
    `<t><tr k="z"><td>x</td></tr><tr k="y"><td>y</td></tr><tr><th>It's "done"</th></tr></t>`
  batch.add_example(with_keys, rows.filter(cells.equals(attribute("k"))), [6])
  batch.add_example(with_keys, rows.filter(cells.equals(`It's "done"`)), [10])

  if_it_has_c = here().filter(child("c").exists()).descendant("b")
  batch.add_example("<r><a><b/></a></r>", if_it_has_c, [])
  batch.add_example("<r><a><b/></a><c/></r>", if_it_has_c, [3])

  (list, items) = ("<ul><li/><li/><li/><li/></ul>", root().descendant("li"))
  first_three = items.filter_within(:overall, position().at_most(3))
  batch.add_example(list, items.last(:overall), [5])
  batch.add_example(list, first_three.last(:overall), [4])

  marked = child("a").union(child("b")).filter(attribute("x").exists())
  batch.add_example(`<r><a x=""/><b x=""/><a/></r>`, marked.last(:overall), [4])

  shown = child(text_node()).union(child("span")).filter(attribute("hidden").exists().not())
  batch.add_example(`<p>one<span hidden="">two</span><span>three</span></p>`, shown, [2, 6])

  matches.add_all(edit batch)
  fallbacks.add_all(edit batch)
  parsing.add_all(edit batch)
  add_nearest_ancestors(edit batch)
  add_inherited_attributes(edit batch)
  add_repeated_lasts(edit batch)
  add_nearest_headings(edit batch)
  add_all_but_the_last(edit batch)
  add_names(edit batch)
  add_negated_comparisons(edit batch)
  add_match_on_inherited_attribute(edit batch)
  add_last_below_ancestors(edit batch)
  add_negated_comparison_in_condition(edit batch)
  add_negated_position(edit batch)
}

fn add_nearest_ancestors(edit batch: Batch) {
  (xml, above) = (`<r><a><b id="1"><c/></b></a></r>`, here().step(:ancestor, xpath.any_name()))
  parent = child("z").or_else(above.last(:overall))
  batch.add_example(xml, root().descendant("c").filter(parent.name().equals("b")), [5])

  (id, inner) = (attribute("id"), child("c"))
  owner = id.then(above).last(:overall)
  batch.add_answer(xml, owner.or_else(inner).build(), 3, :nodes([3]))

  parent_if_marked = here().filter(id.exists()).then(above).last(:overall)
  batch.add_answer(xml, parent_if_marked.or_else(inner).build(), 3, :nodes([2]))
}

fn add_inherited_attributes(edit batch: Batch) {
  xml = `<r lang="en"><d lang="fr"><p k="x">1</p></d><p k="y">2</p></r>`
  paragraphs = root().descendant("p")
  inherited = here().step(:ancestor, xpath.any_name()).attribute("lang").last(:overall)
  batch.add_example(xml, paragraphs.filter(inherited.equals("fr")), [5])
  batch.add_example(xml, paragraphs.filter(inherited.starts_with("f")), [5])
  batch.add_example(xml, paragraphs.filter(inherited.equals("en")), [8])

  or_key = inherited.or_else(attribute("k"))
  batch.add_answer(xml, or_key.build(), 5, :nodes([4]))
  batch.add_answer(xml, or_key.build(), 8, :nodes([2]))
}

fn add_repeated_lasts(edit batch: Batch) {
  xml = "<r><a/><b/><p/></r>"
  nearest = here().filter(xpath.boolean(true)).step(:preceding, xpath.any_name()).last(:overall)
  batch.add_answer(xml, nearest.last(:overall).build(), 4, :nodes([3]))
  batch.add_answer(xml, nearest.union(child("z")).first(:overall).build(), 4, :nodes([3]))
}

fn add_nearest_headings(edit batch: Batch) {
  (h1, h2) = (here().step(:preceding_sibling, "h1"), here().step(:preceding_sibling, "h2"))
  (paragraphs, heading) = (root().descendant("p"), h1.or_else(h2).last(:overall))

  xml = `<r><h2>a</h2><p k="x">1</p><h2>b</h2><p k="y">2</p><h2>c</h2><p k="z">3</p></r>`
  batch.add_example(xml, paragraphs.filter(heading.equals("c")), [14])
  batch.add_answer(xml, heading.or_else(attribute("k")).build(), 14, :nodes([12]))

  with_both = "<r><h2>a</h2><p>1</p><h1>b</h1><h2>c</h2><p>2</p></r>"
  batch.add_example(with_both, paragraphs.filter(heading.equals("b")), [10])
  batch.add_example(with_both, paragraphs.filter(heading.equals("c")), [])
}

fn add_all_but_the_last(edit batch: Batch) {
  around =
    here().step(:ancestor_or_self, "s").or_else(here().step(:ancestor_or_self, xpath.any_name()))
  outer = around.filter_within(:overall, position().differs_from(xpath.last_position()))
  parents = outer.or_else(here()).parent()
  batch.add_answer("<r><d><d><p/></d></d></r>", parents.build(), 4, :nodes([0, 1, 2]))
}

fn add_names(edit batch: Batch) {
  xml = "<r><s><a><x/></a></s><a><y/></a></r>"
  inside = root().descendant("a").child(xpath.any_name())
  batch.add_answer(xml, inside.name().build(), 1, :string("x"))
  batch.add_answer(xml, inside.local_name().build(), 1, :string("x"))

  missing = root().descendant("z").child(xpath.any_name())
  batch.add_answer(xml, missing.name().build(), 1, :string(""))

  with_uris = `<r><s><a><x xmlns="urn:x"/></a></s><a><y xmlns="urn:y"/></a></r>`
  batch.add_answer(with_uris, inside.namespace_uri().build(), 1, :string("urn:x"))

  first_element = xpath.descendant(xpath.any_name())
  batch.add_answer("<r>text<a/></r>", first_element.name().build(), 1, :string("a"))
}

fn add_negated_comparisons(edit batch: Batch) {
  either = child("a").or_else(child("b").filter(attribute("k").equals("x").not()))
  batch.add_example(`<r><b k="y"/><b k="x"/><b/></r>`, either, [2, 6])
  batch.add_example(`<r><b k="y"/><a/></r>`, either, [4])
}

fn add_match_on_inherited_attribute(edit batch: Batch) {
  xml = `<r lang="en"><d lang="FR"><p>1</p><p lang="de">2</p></d><p>3</p></r>`
  inherited = here().step(:ancestor, xpath.any_name()).attribute("lang").last(:overall)
  is_listed = attribute("lang").or_else(inherited).ignoring_case().is_one_of(["fr", "it"])
  batch.add_example(xml, root().descendant("p").filter(is_listed), [5])
}

fn add_last_below_ancestors(edit batch: Batch) {
  xml = "<r><b><c>1</c><b><c>2</c><p/></b></b></r>"
  last = here().step(:ancestor, "b").child("c").last(:overall)
  batch.add_answer(xml, child("a").or_else(last).build(), 8, :nodes([6]))
  batch.add_example(xml, root().descendant("p").filter(last.exists()), [8])
}

fn add_negated_comparison_in_condition(edit batch: Batch) {
  xml = `<r><e><b k="x"/></e><e><b k="y"/></e><e><a/></e></r>`
  either = child("a").or_else(child("b").filter(attribute("k").equals("x").not()))
  entries = root().descendant("e").filter(either.exists())
  batch.add_example(xml, entries.union(child("z")), [5, 8])
}

fn add_negated_position(edit batch: Batch) {
  later = child("b").filter_within(:per_parent, position().equals(1).not())
  batch.add_example("<r><b>1</b><b>2</b><b>3</b></r>", child("a").or_else(later), [4, 6])
}
