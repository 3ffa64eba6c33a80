// Small random documents, and XPath's axes over them.

import random { Rng }
import xpath { Axis }
import ./drawing/choices { pick }

pub type Kind = root | element | namespace | attribute | text | comment | instruction

pub data Node {
  kind: Kind,
  parent: Int?,
  uri: Text = "",
  prefix: Text = "",
  name: Text = "",
  value: Text = "",
}

// A node is known by its index in document order.
pub data Document { nodes: List<Node>, xml: Text }

// "div" is also an operator.
pub const names: List<Text> = ["a", "b", "div"]
pub const uris: List<Text> = ["", "", "", "urn:p", "urn:q"]
pub const xml_uri = "http://www.w3.org/XML/1998/namespace"
pub const languages: List<Text> = ["en", "EN-gb", "eng"]
pub const values: List<Text> = ["1", "2", " -1.5  ", "it's", `"`, `'"`, `é "'] | //*['`]

// A prefix and its URI. The default namespace has an empty prefix.
type Binding = (Text, Text)

pub fn random_document(edit rng: Rng) -> Document {
  var document = Document { nodes: [Node { kind: :root, parent: none }], xml: "" }
  document.add_element(edit rng, 0, [("xml", xml_uri)], 0)
  document
}

// allow(may-not-terminate): it stops at a depth of 3.
fn Document.add_element(edit self, edit rng: Rng, parent: Int, inherited: [Binding], depth: Int) {
  index = @nodes.size
  (name, uri) = (pick(edit rng, names), pick(edit rng, uris))

  // Only the deepest elements declare a default namespace, so that none has to undo one.
  element = Node {
    kind: :element,
    parent,
    uri,
    prefix: if depth < 3 { prefix_of(uri) } else { "" },
    name,
  }

  attributes = random_attributes(edit rng, index)
  @xml.add("<{element.full_name()}")
  var bindings = copy inherited
  for node in [element] + attributes {
    if node.uri.is_empty() or bindings.has((node.prefix, node.uri)) { continue }
    bindings.push((node.prefix, node.uri))
    @xml.add(" xmlns{if node.prefix.is_empty() { "" } else { ":" }}{node.prefix}='{node.uri}'")
  }

  for node in attributes {
    @xml.add(" {node.full_name()}='{node.value.replace("'", "&apos;")}'")
  }

  @xml.add(">")

  @nodes.push(element)
  for (prefix, value) in bindings {
    @nodes.push(Node { kind: :namespace, parent: index, name: prefix, value })
  }

  @nodes.append(attributes)
  for _ in 0..(if depth < 3 { rng.between(2, 4) } else { 0 }) {
    if rng.chance(0.7) {
      @add_element(edit rng, index, bindings, depth + 1)
    } else {
      @add_leaf(edit rng, index)
    }
  }

  @xml.add("</{element.full_name()}>")
}

// These are also among `names`, so that a step on the namespace axis can find them.
fn prefix_of(uri: Str) -> Text {
  match uri {
    "urn:p" => "a"
    "urn:q" => "b"
    else => ""
  }
}

fn random_attributes(edit rng: Rng, parent: Int) -> List<Node> {
  var attributes = List<Node>()
  for name in names {
    if not rng.chance(0.3) { continue }
    (uri, value) = (pick(edit rng, uris), pick(edit rng, values))
    attributes.push(Node { kind: :attribute, parent, uri, prefix: prefix_of(uri), name, value })
  }

  if rng.chance(0.2) {
    value = pick(edit rng, languages)
    attributes.push(Node {
      kind: :attribute,
      parent,
      uri: xml_uri,
      prefix: "xml",
      name: "lang",
      value,
    })
  }

  // Java puts attributes in this order, however they're written.
  attributes.sorted_by(node => node.full_name())
}

fn Document.add_leaf(edit self, edit rng: Rng, parent: Int) {
  value = pick(edit rng, values)
  follows_text = @nodes.last() is some(last) and last.kind is :text and last.parent == parent
  if not follows_text and rng.chance(0.6) {
    @nodes.push(Node { kind: :text, parent, value })
    @xml.add(value)
  } else if rng.chance(0.5) {
    @nodes.push(Node { kind: :comment, parent, value })
    @xml.add("<!--{value}-->")
  } else {
    name = pick(edit rng, names)
    @nodes.push(Node { kind: :instruction, parent, name, value: value.trim_start() })
    @xml.add("<?{name} {value}?>")
  }
}

pub fn Document.nodes_where(self, is_wanted: fn(Kind) -> Bool) -> List<Int> {
  List.filled_by(@nodes.size, node => node).filter(node => is_wanted(@nodes[node].kind))
}

pub fn Node.full_name(self) -> Text {
  if @prefix.is_empty() { @name } else { "{@prefix}:{@name}" }
}

// The kind of node that a test by name finds on an axis.
pub fn named_kind(axis: Axis) -> Kind {
  match axis {
    :attribute => :attribute
    :namespace => :namespace
    else => :element
  }
}

// Whether an axis leads from one node to another, as section 2.2 of XPath 1.0 has it.
pub fn Document.leads(self, axis: Axis, from: Int, to: Int) -> Bool {
  (start, end) = (@nodes[from], @nodes[to])
  is_content = end.kind is not :attribute | :namespace
  are_siblings =
    start.parent == end.parent and start.kind is not :attribute | :namespace and is_content
  match axis {
    :self => to == from
    :child => end.parent == from and is_content
    :attribute | :namespace => end.parent == from and end.kind == named_kind(axis)
    :parent => start.parent == to
    :descendant => @is_inside(to, from) and is_content
    :descendant_or_self => to == from or (@is_inside(to, from) and is_content)
    :ancestor => @is_inside(from, to)
    :ancestor_or_self => to == from or @is_inside(from, to)
    :following_sibling => to > from and are_siblings
    :preceding_sibling => to < from and are_siblings
    :following => to > from and is_content and not @is_inside(to, @skipped_by_following(from))
    :preceding => to < from and is_content and not @is_inside(from, to)
  }
}

// In XPath 1.0, an element's content follows its attributes. libxml2 departs from that and skips
// it, even for a bare `following::*`, so the model has to as well.
fn Document.skipped_by_following(self, from: Int) -> Int {
  if @nodes[from] is Node { kind: :attribute | :namespace, parent: some(element), .. } {
    element
  } else {
    from
  }
}

// allow(may-not-terminate): a parent always has a smaller index.
fn Document.is_inside(self, inner: Int, outer: Int) -> Bool {
  @nodes[inner].parent is some(parent) and (parent == outer or @is_inside(parent, outer))
}

pub fn Document.string_value(self, index: Int) -> Text {
  var value = copy @nodes[index].value
  for inner, node in @nodes {
    if node.kind is :text and @is_inside(inner, index) { value.add(node.value) }
  }

  value
}

// Whether the nearest xml:lang around a node is this language, or a variety of it.
pub fn Document.has_language(self, index: Int, language: Str) -> Bool {
  nearest = @nodes.last_where(
    node => node.uri == xml_uri
      and node.parent is some(owner)
      and @leads(:ancestor_or_self, index, owner)
  )
  nearest is some(node) and "{node.value}-".lower_ascii().starts_with("{language}-".lower_ascii())
}
