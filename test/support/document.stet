// Small random documents, and XPath's axes over them.

import random { Rng }
import xpath { Axis }

pub type Kind = root | element | attribute | text | comment

pub data Node { kind: Kind, parent: Int?, uri: Text = "", name: Text = "", value: Text = "" }

// A node is known by its index in document order.
pub data Document { nodes: List<Node>, xml: Text }

// "div" is also an operator.
pub const names: List<Text> = ["a", "b", "div"]
pub const uris: List<Text> = ["", "", "", "urn:p", "urn:q"]
pub const values: List<Text> = ["1", "2", " -1.5  ", "it's", `"`, `'"`, `é "'] | //*['`]

pub fn pick<T: Copy>(edit rng: Rng, choices: [T]) -> T { choices[rng.below(choices.size)] }

pub fn random_document(edit rng: Rng) -> Document {
  var document = Document { nodes: [Node { kind: :root, parent: none }], xml: "" }
  document.add_element(edit rng, 0, 0)
  document
}

// allow(may-not-terminate): it stops at a depth of 3.
fn Document.add_element(edit self, edit rng: Rng, parent: Int, depth: Int) {
  index = @nodes.size
  (name, uri) = (pick(edit rng, names), pick(edit rng, uris))
  @nodes.push(Node { kind: :element, parent, uri, name })
  @xml.add("<{name} xmlns='{uri}'")
  for attribute in names {
    if not rng.chance(0.3) { continue }
    value = pick(edit rng, values)
    @nodes.push(Node { kind: :attribute, parent: index, name: attribute, value })
    @xml.add(" {attribute}='{value.replace("'", "&apos;")}'")
  }

  @xml.add(">")
  for _ in 0..(if depth < 3 { rng.between(2, 4) } else { 0 }) {
    value = pick(edit rng, values)
    follows_text = @nodes.last() is some(last) and last.kind is :text and last.parent == index
    if rng.chance(0.75) {
      @add_element(edit rng, index, depth + 1)
    } else if follows_text or rng.chance(0.2) {
      @nodes.push(Node { kind: :comment, parent: index, value })
      @xml.add("<!--{value}-->")
    } else {
      @nodes.push(Node { kind: :text, parent: index, value })
      @xml.add(value)
    }
  }

  @xml.add("</{name}>")
}

// Whether an axis leads from one node to another, as section 2.2 of XPath 1.0 has it.
pub fn Document.leads(self, axis: Axis, from: Int, to: Int) -> Bool {
  (start, end) = (@nodes[from], @nodes[to])
  is_content = end.kind is not :attribute
  are_siblings = start.parent == end.parent and start.kind is not :attribute and is_content
  match axis {
    :self => to == from
    :child => end.parent == from and is_content
    :attribute => end.parent == from and not is_content
    :parent => start.parent == to
    :descendant => @is_inside(to, from) and is_content
    :descendant_or_self => to == from or (@is_inside(to, from) and is_content)
    :ancestor => @is_inside(from, to)
    :ancestor_or_self => to == from or @is_inside(from, to)
    :following_sibling => to > from and are_siblings
    :preceding_sibling => to < from and are_siblings
    :following => to > from and is_content and not @is_inside(to, @skipped_by_following(from))
    :preceding => to < from and is_content and not @is_inside(from, to)
    :namespace => panic("these documents have no namespace nodes")
  }
}

// In XPath 1.0, an element's content follows its attributes. libxml2 departs from that and skips
// it, even for a bare `following::*`, so the model has to as well.
fn Document.skipped_by_following(self, from: Int) -> Int {
  if @nodes[from] is Node { kind: :attribute, parent: some(element), .. } { element } else { from }
}

// allow(may-not-terminate): a parent always has a smaller index.
fn Document.is_inside(self, inner: Int, outer: Int) -> Bool {
  @nodes[inner].parent is some(parent) and (parent == outer or @is_inside(parent, outer))
}

pub fn Document.string_value(self, index: Int) -> Text {
  var value = copy @nodes[index].value
  for inner, node in @nodes {
    if node.kind is :text and @is_inside(inner, index) { value.add(node.value) }
  }

  value
}
