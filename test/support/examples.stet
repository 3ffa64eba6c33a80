// Queries on small documents, with answers that were worked out by hand. Each engine runs them all.

import xpath { attribute, child, here, position, root, text_node }
import ./comparison { Comparison }

pub fn add_examples(edit comparison: Comparison) {
  rule_or_last = child("hr").union(child("p").last(:per_parent))
  comparison.add_example("<r><p/><hr/><p/></r>", rule_or_last.first(:overall), [3])

  (rows, cells) = (root().descendant("tr"), child("th").union(child("td")))
  with_ids = `<t><tr><td>x</td></tr><tr id="1"><td>y</td></tr><tr id="2"/></t>`
  comparison.add_example(with_ids, rows.filter(cells.exists().and(attribute("id").exists())), [5])

  with_keys =
    `<t><tr k="z"><td>x</td></tr><tr k="y"><td>y</td></tr><tr><th>It's "done"</th></tr></t>`
  comparison.add_example(with_keys, rows.filter(cells.equals(attribute("k"))), [6])
  comparison.add_example(with_keys, rows.filter(cells.equals(`It's "done"`)), [10])

  if_it_has_c = here().filter(child("c").exists()).descendant("b")
  comparison.add_example("<r><a><b/></a></r>", if_it_has_c, [])
  comparison.add_example("<r><a><b/></a><c/></r>", if_it_has_c, [3])

  (list, items) = ("<ul><li/><li/><li/><li/></ul>", root().descendant("li"))
  first_three = items.filter_within(:overall, position().at_most(3))
  comparison.add_example(list, items.last(:overall), [5])
  comparison.add_example(list, first_three.last(:overall), [4])

  marked = child("a").union(child("b")).filter(attribute("x").exists())
  comparison.add_example(`<r><a x=""/><b x=""/><a/></r>`, marked.last(:overall), [4])

  shown = child(text_node()).union(child("span")).filter(attribute("hidden").exists().not())
  comparison.add_example(`<p>one<span hidden="">two</span><span>three</span></p>`, shown, [2, 6])

  add_words(edit comparison)
  add_suffixes(edit comparison)
  add_lists(edit comparison)
  add_computed_searches(edit comparison)
}

fn add_words(edit comparison: Comparison) {
  xml = `<r><a class="btn-primary"/><a class="big&#9;btn"/><a class="BTN"/><a/></r>`
  (links, class) = (child("a"), attribute("class"))
  comparison.add_example(xml, links.filter(class.string().has_word("btn")), [4])
}

fn add_suffixes(edit comparison: Comparison) {
  xml = `<r><a href="a.pdf"/><a href="a.pdf.html"/><a href="B.PDF"/><a href="pdf"/><a/></r>`
  (links, href) = (child("a"), attribute("href"))
  comparison.add_example(xml, links.filter(href.string().ends_with(".pdf")), [2])
  comparison.add_example(xml, links.filter(href.string().ends_with("")), [2, 4, 6, 8, 10])
}

fn add_lists(edit comparison: Comparison) {
  xml =
    `<r><i v="a"/><i v="b"/><i v="a|b"/><i v="a,b"/><i v=""/><i/><i v="s999"/><i v="s1000"/></r>`
  (items, value) = (child("i"), attribute("v"))
  thousand = List.filled_by(1000, index => "s{index}")
  comparison.add_example(xml, items.filter(value.string().is_one_of(["a", "b"])), [2, 4])
  comparison.add_example(xml, items.filter(value.string().is_one_of(["a|b", ""])), [6, 10, 12])
  comparison.add_example(xml, items.filter(value.string().is_one_of(thousand)), [13])
}

fn add_computed_searches(edit comparison: Comparison) {
  xml = `<r><t h="x y" k="y"/><t h="x y" k="x y"/><t h="x y" k=""/><t h="xy" k="y"/></r>`
  (whole, key) = (attribute("h").string(), attribute("k").string())
  comparison.add_example(xml, child("t").filter(whole.ends_with(key)), [2, 5, 8, 11])
  comparison.add_example(xml, child("t").filter(whole.has_word(key)), [2])
}
