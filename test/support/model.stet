// Works out what a chain of calls should yield, straight from what each call means. It never sees
// an expression, and rewrites nothing.

import unicode
import xpath { Axis, Scope }
import ./document { Document, named_kind }
import ./recipe {
  Amount, Check, Ignored, Operand, Property, Recipe, Search, Selector, Wanted, Words,
}
import ./values { Value, to_number }

// A selected node, and the node that the last step reached it from.
data Hit { node: Int, from: Int? }

data Focus { node: Int, position: Int, size: Int }

pub fn work_out(document: Document, recipe: Recipe, context: Int) -> Value {
  focus = Focus { node: context, position: 1, size: 1 }
  match recipe {
    :nodes(selector) => :nodes(select(document, selector, context))
    :string(words) => :string(text(document, words, focus))
    :number(of) => :number(amount(document, of, focus))
    :boolean(check) => :boolean(holds(document, check, focus))
  }
}

// Returns the selected nodes in document order.
// allow(may-not-terminate): each call is on a part of the recipe.
pub fn select(document: Document, selector: Selector, context: Int) -> List<Int> {
  nodes_of(hits(document, selector, context))
}

fn nodes_of(found: [Hit]) -> List<Int> { Set.of(found.map(hit => hit.node)).keys().sorted() }

fn hits(document: Document, selector: Selector, context: Int) -> List<Hit> {
  match selector {
    :root => [Hit { node: 0, from: none }]
    :here => [Hit { node: context, from: none }]
    :step(start, axis, wanted) =>
      select(document, start, context).flat_map(from => step(document, from, axis, wanted))
    :union(left, right) => hits(document, left, context) + hits(document, right, context)
    :or_else(first, second) => {
      found = hits(document, first, context)
      if found.is_empty() { hits(document, second, context) } else { found }
    }
    :then(first, second) => {
      var found = Set<Hit>()
      for start in hits(document, first, context) {
        for hit in hits(document, second, start.node) {
          found.add(Hit { node: hit.node, from: hit.from else start.from })
        }
      }

      found.keys()
    }
    :filter(start, check) => keep(document, hits(document, start, context), :overall, check)
    :within(start, scope, check) => keep(document, hits(document, start, context), scope, check)
    :pick(start, scope, pick) =>
      keep(document, hits(document, start, context), scope, pick.as_check())
  }
}

fn step(document: Document, from: Int, axis: Axis, wanted: Wanted) -> List<Hit> {
  var found = List<Hit>()
  for index, node in document.nodes {
    has_name = node.kind == named_kind(axis)
    is_wanted = match wanted {
      :named(uri, name) => has_name and node.uri == uri and node.name == name
      :local(name) => has_name and node.name == name
      :any_name_in(uri) => has_name and node.uri == uri
      :any_name => has_name
      :any_node => true
      :text => node.kind is :text
      :comment => node.kind is :comment
      :instruction(target) => node.kind is :instruction and (target is none or target == node.name)
    }

    if is_wanted and document.leads(axis, from, index) { found.push(Hit { node: index, from }) }
  }

  found
}

fn keep(document: Document, found: [Hit], scope: Scope, check: Check) -> List<Hit> {
  groups = found.group_by(hit => match scope {
    :overall => none
    :per_parent => document.nodes[hit.node].parent
    :along_axis => hit.from
  })

  var kept = List<Hit>()
  for key, group in groups {
    var order = nodes_of(group)
    if scope is :along_axis and key is some(from) { order.sort_by(node => (node - from).abs()) }
    for index, node in order {
      if holds(document, check, Focus { node, position: index + 1, size: order.size }) {
        kept.append(group.filter(hit => hit.node == node))
      }
    }
  }

  kept
}

fn holds(document: Document, check: Check, focus: Focus) -> Bool {
  match check {
    :constant(value) => value
    :exists(nodes) => not select(document, nodes, focus.node).is_empty()
    :any_equals(nodes, other) => equalities(document, nodes, other, focus).has(true)
    :any_differs(nodes, other) => equalities(document, nodes, other, focus).has(false)
    :compare_words(test, left, right) => {
      (a, b) = (text(document, left, focus), text(document, right, focus))
      match test {
        :equals => a == b
        :differs_from => a != b
        :contains => a.contains(b)
        :starts_with => a.starts_with(b)
        :ends_with => a.ends_with(b)
        :has_word => values.words(a).has(b)
      }
    }
    :matches(:string(words), ignored, search) =>
      is_match(text(document, words, focus), ignored, search)
    :matches(:nodes(nodes), ignored, search) =>
      texts(document, nodes, focus).any(found => is_match(found, ignored, search))
    :compare(comparison, left, right) => {
      (a, b) = (amount(document, left, focus), amount(document, right, focus))
      match comparison {
        :equals => a == b
        :differs_from => a != b
        :less_than => a < b
        :at_most => a <= b
        :greater_than => a > b
        :at_least => a >= b
      }
    }
    :has_language(words) => document.has_language(focus.node, text(document, words, focus))
    :opposite(inner) => not holds(document, inner, focus)
    :both(left, right) => holds(document, left, focus) and holds(document, right, focus)
    :either(left, right) => holds(document, left, focus) or holds(document, right, focus)
  }
}

fn is_match(original: Str, ignored: [Ignored], search: Search) -> Bool {
  found = as_read(original, ignored)
  match search {
    :equals(wanted) => found == as_read(wanted, ignored)
    :contains(part) => found.contains(as_read(part, ignored))
    :starts_with(prefix) => found.starts_with(as_read(prefix, ignored))
    :ends_with(suffix) => found.ends_with(as_read(suffix, ignored))
    :has_word(word) => values.words(found).has(as_read(word, ignored))
    :is_one_of(list) => list.any(wanted => found == as_read(wanted, ignored))
  }
}

// A text without the differences that are ignored.
pub fn as_read(original: Str, ignored: [Ignored]) -> Text {
  var out: Text = original
  if ignored.has(:spacing) {
    out = values.normalize_space(values.translate(out, "\u{a0}", " "))
  }

  if not ignored.has(:case) { return out }

  out.char_list()
    .map(char => if char.utf8_size() == 4 { "{char}" } else { unicode.fold_simple("{char}") })
    .join("")
}

// For each of the nodes and each value of the operand, whether they're equal.
fn equalities(document: Document, nodes: Selector, other: Operand, focus: Focus) -> List<Bool> {
  found = texts(document, nodes, focus)
  match other {
    :nodes(others) => texts(document, others, focus).flat_map(b => found.map(a => a == b))
    :string(words) => {
      wanted = text(document, words, focus)
      found.map(value => value == wanted)
    }
    :number(of) => {
      wanted = amount(document, of, focus)
      found.map(value => to_number(value) == wanted)
    }
  }
}

fn texts(document: Document, nodes: Selector, focus: Focus) -> List<Text> {
  select(document, nodes, focus.node).map(node => document.string_value(node))
}

fn text(document: Document, of: Words, focus: Focus) -> Text {
  match of {
    :constant(value) => value
    :of_nodes(property, nodes) => {
      first = select(document, nodes, focus.node).first() else return ""
      property_of(document, property, first)
    }
    :of_amount(number) => values.to_text(amount(document, number, focus))
    :of_check(check) => "{holds(document, check, focus)}"
    :combine(combination, left, right) => {
      (a, b) = (text(document, left, focus), text(document, right, focus))
      match combination {
        :concat => a + b
        :before => values.before(a, b)
        :after => values.after(a, b)
      }
    }
    :normalize_space(words) => values.normalize_space(text(document, words, focus))
    :translate(words, from, to) => {
      (from_text, to_text) = (text(document, from, focus), text(document, to, focus))
      values.translate(text(document, words, focus), from_text, to_text)
    }
    :substring_from(words, start) =>
      values.substring(text(document, words, focus), amount(document, start, focus), none)
    :substring(words, start, length) => {
      (first, count) = (amount(document, start, focus), amount(document, length, focus))
      values.substring(text(document, words, focus), first, count)
    }
  }
}

fn property_of(document: Document, property: Property, node: Int) -> Text {
  match property {
    :string => document.string_value(node)
    :name => document.nodes[node].full_name()
    :local_name => document.nodes[node].name
    :namespace_uri => document.nodes[node].uri
  }
}

fn amount(document: Document, of: Amount, focus: Focus) -> F64 {
  match of {
    :constant(value) => F64(value)
    :float(float) => float.value
    :position => F64(focus.position)
    :last => F64(focus.size)
    :count(nodes) => F64(select(document, nodes, focus.node).size)
    :sum(nodes) => texts(document, nodes, focus).sum(value => to_number(value))
    :of_nodes(nodes) => to_number(texts(document, nodes, focus).first() else "")
    :of_words(words) => to_number(text(document, words, focus))
    :of_check(check) => if holds(document, check, focus) { 1.0 } else { 0.0 }
    :length(words) => F64(text(document, words, focus).char_count())
    :calculate(arithmetic, left, right) => {
      (a, b) = (amount(document, left, focus), amount(document, right, focus))
      match arithmetic {
        :plus => a + b
        :minus => a - b
        :times => a * b
        :divided_by => a / b
        :remainder => a % b
      }
    }
    :rounded(:floor, inner) => amount(document, inner, focus).floor()
    :rounded(:ceiling, inner) => amount(document, inner, focus).ceil()
    :rounded(:round, inner) => values.round(amount(document, inner, focus))
  }
}
