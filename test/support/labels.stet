// Names for the nodes of a hand-written document, so that an answer needn't count them.
//
// A label in braces goes just before an element, an attribute or some text, as in
// `<r>{link}<a {target}href="x">{caption}Home</a></r>`. The root always has the label "/".

pub type Labeled { pub readonly xml: Text, numbers: Map<Text, Int> }

pub fn Labeled.new(source: Str) -> Labeled {
  pieces = source.split('{').list()
  var xml: Text = pieces[0], numbers = Map<Text, Int>()
  numbers["/"] = 0
  for piece in pieces[1..] {
    (label, rest) = piece.cut('}')
    if numbers.has(label) { panic("two nodes have the label {label}") }
    numbers[label] = count_nodes(xml)
    xml.add(rest else panic("a label isn't closed"))
  }

  Labeled { xml, numbers }
}

// A node's place in document order, where the root is 0.
pub fn Labeled.number(self, label: Str) -> Int {
  @numbers.get(label) else panic("no node has the label {label}")
}

// How many nodes have begun in the first part of a document. It isn't a parser: an attribute needs
// double quotation marks, and CDATA has to follow some text, which it's merged into.
fn count_nodes(xml: Str) -> Int {
  var count = 1
  for piece in xml.split('<').list()[1..] {
    if piece.starts_with("!ENTITY") or piece.starts_with("![CDATA[") { continue }
    (tag, text) = piece.cut('>')
    if not tag.starts_with("/") { count += 1 + tag.count(`="`) - tag.count(" xmlns") }
    if not (text else "").is_empty() { count += 1 }
  }

  count
}
