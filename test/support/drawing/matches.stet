// Random matches on awkward text. A search string is mostly a part of the document that has been
// changed a little, so that it matches or nearly does.

import random { Rng }
import ../document { Document, Node }
import ../recipe { Check, Recipe, Selector, Words }
import ./choices { pick }
import ./parts { random_plain_match }

// The characters in a row are easily taken for each other.
const lookalikes: List<Text> = [
  "aA",
  "kK\u{212a}",
  "sSſßẞ",
  "σςΣ",
  "eéÉ\u{301}",
  "iIİı",
  "𐐀𐐨😀😁",
  " \t\n\r\u{a0}",
  "   \u{a0}\u{2003}\u{85}",
  "|||-+",
  `'"`,
  ",)]<&%",
]

fn random_text(edit rng: Rng) -> Text {
  var text = ""
  for _ in 0..rng.below(6) {
    text.push_char(pick(edit rng, pick(edit rng, lookalikes).char_list()))
  }

  text
}

fn changed(edit rng: Rng, text: Str) -> Text {
  var out = ""
  for char in text.chars {
    row = lookalikes.first_where(alike => alike.chars.has(char)) else panic("it came from a row")
    out.push_char(if rng.chance(0.25) { pick(edit rng, row.char_list()) } else { char })
  }

  out
}

fn random_part(edit rng: Rng, text: Str) -> Text {
  chars = text.char_list()
  start = if rng.chance(0.5) { 0 } else { rng.between(0, chars.size) }
  end = if rng.chance(0.5) { chars.size } else { rng.between(start, chars.size) }
  changed(edit rng, chars[start..end].map(char => "{char}").join(""))
}

// `<r><t h="…" k="…">…</t>…</r>`, where k is like a part of h. Each of the three may be missing.
pub fn text_document(edit rng: Rng) -> Document {
  var nodes: List<Node> = [
    Node { kind: :root, parent: none },
    Node { kind: :element, parent: 0, name: "r" },
  ]
  var xml = "<r>"
  for _ in 0..12 {
    (parent, whole) = (nodes.size, random_text(edit rng))
    nodes.push(Node { kind: :element, parent: 1, name: "t" })
    xml.add("<t")
    for (name, value) in [("h", whole), ("k", random_part(edit rng, whole))] {
      if rng.chance(0.1) { continue }
      nodes.push(Node { kind: :attribute, parent, name, value })
      xml.add(" {name}='{as_references(value)}'")
    }

    value = random_text(edit rng)
    if not value.is_empty() { nodes.push(Node { kind: :text, parent, value }) }
    xml.add(">{as_references(value)}</t>")
  }

  Document { nodes, xml: xml + "</r>" }
}

// A parser would otherwise change the whitespace.
fn as_references(text: Str) -> Text { text.char_list().map(char => "&#{Int(char)};").join("") }

// Selects the elements of a `text_document` that pass a match, or those that fail it.
pub fn match_recipe(edit rng: Rng, document: Document) -> Recipe {
  check = random_match(edit rng, document)
  if rng.chance(0.7) {
    return :nodes(:filter(:step(:root, :descendant, :named("", "t")), check))
  }

  // After this start, Java throws an error for `not(a = b)`.
  all: Selector = :step(:step(:root, :descendant, :any_name), :child, :any_node)
  :nodes(
    :filter(:within(all, :overall, :compare(:at_least, :position, :constant(1))), :opposite(check))
  )
}

fn random_match(edit rng: Rng, document: Document) -> Check {
  path = random_path(edit rng)
  text: Words = :of_nodes(:string, path)
  strings = List.filled_by(4, _ => random_search_string(edit rng, document))
  if rng.chance(0.8) {
    return random_plain_match(edit rng, pick(edit rng, [:string(text), :nodes(path)]), strings)
  }

  computed: Words = pick(edit rng, [:of_nodes(:string, attribute("k")), :constant(strings[0])])
  :compare_words(pick(edit rng, [:ends_with, :has_word]), text, computed)
}

fn attribute(name: Str) -> Selector { :step(:here, :attribute, :named("", name)) }

fn random_path(edit rng: Rng) -> Selector {
  text: Selector = :step(:here, :child, :text)
  all_attributes: Selector = :step(:here, :attribute, :any_name)
  pick(edit rng, [
    :here,
    attribute("h"),
    attribute("h"),
    all_attributes,
    :union(text, attribute("k")),
  ])
}

fn random_search_string(edit rng: Rng, document: Document) -> Text {
  random_part(
    edit rng,
    pick(edit rng, document.nodes.filter(node => node.kind is :attribute | :text)).value,
  )
}
