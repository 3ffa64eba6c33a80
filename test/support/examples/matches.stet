// What the matches and their options find.

import xpath { attribute, child, here, root, text_node }
import ../batch { Batch }

pub fn add_all(edit batch: Batch) {
  a_word_is_a_whole_piece(edit batch)
  a_suffix_ends_the_text(edit batch)
  each_node_is_matched_by_its_own_text(edit batch)
  any_kind_of_node_can_be_matched(edit batch)
  each_option_ignores_just_its_own_differences(edit batch)
  case_is_folded_beyond_ascii(edit batch)
  a_list_matches_whole_values(edit batch)
  a_list_of_a_thousand_runs_with_any_options(edit batch)
  a_search_string_may_be_computed(edit batch)
  matches_and_positions_apply_in_order(edit batch)
}

fn a_word_is_a_whole_piece(edit batch: Batch) {
  xml = `<r><a class="btn-primary"/>{big}<a class="big&#9;btn"/>{upper}<a class="BTN"/><a/></r>`
  (links, class) = (child("a"), attribute("class"))
  batch.add_nodes(xml, links.filter(class.string().has_word("btn")), ["big"])
  batch.add_nodes(xml, links.filter(class.has_word("btn")), ["big"])
  batch.add_nodes(xml, links.filter(class.ignoring_spacing().has_word(" btn ")), ["big"])
  batch.add_nodes(xml, links.filter(class.ignoring_case().has_word("btn")), ["big", "upper"])
}

fn a_suffix_ends_the_text(edit batch: Batch) {
  xml = `<r>{pdf}<a href="a.pdf"/>{html}<a href="a.pdf.html"/>{upper}<a href="B.PDF"/>`
    + `{no_dot}<a href="pdf"/>{no_href}<a/></r>`
  (links, href) = (child("a"), attribute("href"))
  batch.add_nodes(xml, links.filter(href.string().ends_with(".pdf")), ["pdf"])
  batch.add_nodes(xml, links.filter(href.ends_with(".pdf")), ["pdf"])
  batch.add_nodes(xml, links.filter(href.ignoring_case().ends_with(".pdf")), ["pdf", "upper"])

  // A missing attribute's string is empty, but there's no node to match.
  with_href: List<Text> = ["pdf", "html", "upper", "no_dot"]
  batch.add_nodes(xml, links.filter(href.string().ends_with("")), with_href + ["no_href"])
  batch.add_nodes(xml, links.filter(href.ends_with("")), with_href)
}

fn each_node_is_matched_by_its_own_text(edit batch: Batch) {
  (xml, texts) = ("<p>Total: <b>3</b> items left 😀</p>", child(text_node()))
  batch.add_check(xml, texts.contains("items"), true)
  batch.add_check(xml, texts.ends_with("t 😀"), true)
  batch.add_check(xml, texts.string().contains("items"), false)
  batch.add_check(xml, texts.contains("Total: items"), false)
  batch.add_check(xml, texts.ignoring_spacing().contains("Total: items"), false)
}

fn any_kind_of_node_can_be_matched(edit batch: Batch) {
  xml = `<r xmlns:n="urn:n"><!--a note--><?run it now?></r>`
  batch.add_check(xml, child(xpath.comment()).has_word("note"), true)
  batch.add_check(xml, child(xpath.processing_instruction()).starts_with("it"), true)
  batch.add_check(xml, here().step(:namespace, xpath.any_name()).ends_with(":n"), true)
  batch.add_check(xml, root().contains("note"), false)
  batch.add_check(xml, root().is_one_of([""]), true)
}

fn each_option_ignores_just_its_own_differences(edit batch: Batch) {
  xml = `<r>{spaced}<b> Sign&#160; in&#10;</b>{upper}<b>SIGN IN</b>{both}<b> SIGN  IN</b>`
    + "<b>Signin</b></r>"
  buttons = child("b")
  batch.add_nodes(xml, buttons.filter(here().equals("Sign in")), [])
  batch.add_nodes(xml, buttons.filter(here().ignoring_spacing().equals("Sign in")), ["spaced"])
  batch.add_nodes(xml, buttons.filter(here().ignoring_case().equals("Sign in")), ["upper"])

  with_both = here().ignoring_case().ignoring_spacing()
  batch.add_nodes(xml, buttons.filter(with_both.equals("Sign in")), ["spaced", "upper", "both"])
}

fn case_is_folded_beyond_ascii(edit batch: Batch) {
  xml = `<r>{summer}<t>L'ÉTÉ "ΟΔΟΣ"</t><t>STRASSE</t></r>`
  (texts, in_any_case) = (child("t"), here().ignoring_case())
  batch.add_nodes(xml, texts.filter(in_any_case.equals(`l'été "οδος"`)), ["summer"])
  batch.add_nodes(xml, texts.filter(in_any_case.equals(`l'ete "οδος"`)), [])
  batch.add_nodes(xml, texts.filter(in_any_case.equals("straße")), [])
}

fn a_list_matches_whole_values(edit batch: Batch) {
  xml = `<r>{a}<i v="a"/>{b}<i v="b"/>{bar}<i v="a|b"/><i v="a,b"/>{empty}<i v=""/>{missing}<i/>`
    + `{s999}<i v="s999"/><i v="s1000"/></r>`
  (items, value, text) = (child("i"), attribute("v"), attribute("v").string())
  thousand = List.filled_by(1000, index => "s{index}")
  batch.add_nodes(xml, items.filter(text.is_one_of(["a", "b"])), ["a", "b"])
  batch.add_nodes(xml, items.filter(text.is_one_of(["a|b", ""])), ["bar", "empty", "missing"])
  batch.add_nodes(xml, items.filter(text.is_one_of(thousand)), ["s999"])
  batch.add_nodes(xml, items.filter(value.is_one_of(["a", "b"])), ["a", "b"])
  batch.add_nodes(xml, items.filter(value.is_one_of(["a|b", ""])), ["bar", "empty"])
  batch.add_nodes(xml, items.filter(value.is_one_of([])), [])
  batch.add_nodes(xml, items.filter(value.is_one_of(thousand)), ["s999"])
}

// The values have either quotation mark by turns, and between them every character up to U+D7FF
// that XML allows.
fn a_list_of_a_thousand_runs_with_any_options(edit batch: Batch) {
  var values = List.filled_by(1000, index => "{if index % 2 == 0 { "'" } else { `"` }}k {index}")
  for code in 0x20..=0xd7ff {
    char = Char.of(u32(code)) else panic("the surrogates come later")
    if char is not '\'' | '"' { values[2 + code % 998].push_char(char) }
  }

  xml = `<r>{exact}<i>'k 0</i>{upper}<i>"K 1</i>{spaced}<i> 'k  0</i>{both}<i> "K 1</i>`
    + "<i>'k 1</i><i/></r>"
  (items, case, spacing) =
    (child("i"), here().ignoring_case(), child(text_node()).ignoring_spacing())
  batch.add_nodes(xml, items.filter(here().is_one_of(values)), ["exact"])
  batch.add_nodes(xml, items.filter(case.is_one_of(values)), ["exact", "upper"])
  batch.add_nodes(xml, items.filter(spacing.is_one_of(values)), ["exact", "spaced"])

  with_both = items.filter(spacing.ignoring_case().is_one_of(values))
  batch.add_nodes(xml, with_both, ["exact", "upper", "spaced", "both"])
}

fn a_search_string_may_be_computed(edit batch: Batch) {
  xml = `<r>{word}<t h="x y" k="y"/>{two_words}<t h="x y" k="x y"/>{empty}<t h="x y" k=""/>`
    + `{part}<t h="xy" k="y"/></r>`
  (all, whole, key) = (child("t"), attribute("h").string(), attribute("k").string())
  batch.add_nodes(xml, all.filter(whole.ends_with(key)), ["word", "two_words", "empty", "part"])
  batch.add_nodes(xml, all.filter(whole.has_word(key)), ["word"])
}

fn matches_and_positions_apply_in_order(edit batch: Batch) {
  xml = `<r><ul><li>a</li>{b}<li class="on x">b</li>{c}<li class="on">c</li></ul>`
    + `<ul>{d}<li class="on">d</li></ul></r>`
  (items, is_on) = (root().descendant("li"), attribute("class").has_word("on"))
  batch.add_nodes(xml, items.filter(is_on).first(:per_parent), ["b", "d"])
  batch.add_nodes(xml, items.first(:per_parent).filter(is_on), ["d"])
  batch.add_check(xml, items.first(:per_parent).ends_with("d"), true)
  batch.add_check(xml, items.first(:overall).ends_with("d"), false)

  farthest = here().step(:preceding_sibling, "li").last(:along_axis)
  batch.add_nodes(xml, items.filter(farthest.contains("a")), ["b", "c"])
}
