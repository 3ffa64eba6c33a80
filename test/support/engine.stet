// A small XPath 1.0 engine, so that the tests can run an expression on any machine. It works from
// the expression's text, and knows nothing of the calls that made it.

import xpath { Axis }
import ./document { Document, named_kind }
import ./reader { Term, Test }
import ./values { Value }

// It isn't valid XPath, though it follows the grammar.
pub type Invalid = needs_nodes | unbound_prefix(Text) | unknown_function(Text)

type Engine { document: read Document, namespaces: read Map<Text, Text> }

data Focus { node: Int, position: Int, size: Int }

pub fn run(document: Document, term: Term, namespaces: Map<Text, Text>, context: Int) -> Value {
  Engine { document, namespaces }.value(term, Focus { node: context, position: 1, size: 1 })
}

// allow(may-not-terminate): each call is on a part of the term.
fn Engine.value(self, term: Term, focus: Focus) -> Value fails Invalid {
  match term {
    :literal(text) => :string(text)
    :number(number) => :number(number)
    :negative(inner) => :number(-@number(@value(inner, focus)))
    :binary(operator, left, right) => @apply(operator, @value(left, focus), @value(right, focus))
    :call(function, arguments) =>
      @call(function, arguments.map(argument => @value(argument, focus)), focus)
    :root => :nodes([0])
    :context => :nodes([focus.node])
    :filter(inner, conditions) => :nodes(@keep(nodes(@value(inner, focus)), conditions))
    :step(from, axis, test, conditions) => {
      starts = nodes(@value(from, focus))
      in_order(starts.flat_map(start => @keep(@along(start, axis, test), conditions)))
    }
  }
}

fn nodes(value: Value) -> List<Int> fails Invalid {
  :nodes(found) = value else fail :needs_nodes
  found
}

fn in_order(found: [Int]) -> Value { :nodes(Set.of(found).keys().sorted()) }

// Returns the nodes that pass a test, in the order that positions count them.
fn Engine.along(self, start: Int, axis: Axis, test: Test) -> List<Int> fails Invalid {
  uri = if test is :name(some(prefix), _) {
    @namespaces.get(prefix) else fail :unbound_prefix(prefix)
  } else {
    ""
  }

  var found = List<Int>()
  for index, node in @document.nodes {
    passes = match test {
      :name(none, "*") => node.kind == named_kind(axis)
      :name(_, name) =>
        node.kind == named_kind(axis) and node.uri == uri and (name == "*" or name == node.name)
      :kind("node") => true
      :kind("processing-instruction") => node.kind is :instruction
      :kind(kind) => node.kind.name == kind
      :target(target) => node.kind is :instruction and node.name == target
    }

    if passes and @document.leads(axis, start, index) { found.push(index) }
  }

  if axis is :ancestor | :ancestor_or_self | :preceding | :preceding_sibling { found.reverse() }
  found
}

fn Engine.keep(self, take found: List<Int>, conditions: [Term]) -> List<Int> fails Invalid {
  var kept = take found
  for condition in conditions {
    var passed = List<Int>()
    for index, node in kept {
      value = @value(condition, Focus { node, position: index + 1, size: kept.size })
      passes = if value is :number(position) { position == F64(index + 1) } else { truth(value) }
      if passes { passed.push(node) }
    }

    kept = passed
  }

  kept
}

fn Engine.apply(self, operator: Str, left: Value, right: Value) -> Value fails Invalid {
  match operator {
    "|" => in_order(nodes(left) + nodes(right))
    "or" => :boolean(truth(left) or truth(right))
    "and" => :boolean(truth(left) and truth(right))
    "+" => :number(@number(left) + @number(right))
    "-" => :number(@number(left) - @number(right))
    "*" => :number(@number(left) * @number(right))
    "div" => :number(@number(left) / @number(right))
    "mod" => :number(@number(left) % @number(right))
    else => {
      (lefts, rights) = (@compared(left, right), @compared(right, left))
      :boolean(lefts.any(a => rights.any(b => @compare(operator, a, b))))
    }
  }
}

// In a comparison, nodes stand for each of their strings, unless the other side is a truth value.
fn Engine.compared(self, value: Value, other: Value) -> List<Value> {
  :nodes(found) = value else return [value]
  if other is :boolean(_) { return [:boolean(truth(value))] }
  found.map(node => Value.string(@document.string_value(node)))
}

fn Engine.compare(self, operator: Str, left: Value, right: Value) -> Bool {
  (a, b) = (@number(left), @number(right))
  are_equal = match (left, right) {
    (:boolean(_), _) | (_, :boolean(_)) => truth(left) == truth(right)
    (:number(_), _) | (_, :number(_)) => a == b
    else => left == right
  }

  match operator {
    "=" => are_equal
    "!=" => not are_equal
    "<" => a < b
    "<=" => a <= b
    ">" => a > b
    else => a >= b
  }
}

// This leaves out id(), and most of the forms that default to the current node.
fn Engine.call(self, function: Str, arguments: [Value], focus: Focus) -> Value fails Invalid {
  texts = arguments.map(argument => @text(argument))
  numbers = arguments.map(argument => @number(argument))
  match (function, arguments.size) {
    ("position", 0) => :number(F64(focus.position))
    ("last", 0) => :number(F64(focus.size))
    ("count", 1) => :number(F64(nodes(arguments[0]).size))
    ("sum", 1) => :number(nodes(arguments[0]).sum(node => @number(:nodes([node]))))
    ("local-name", 0) => :string(@document.nodes[focus.node].name)
    ("name" | "local-name" | "namespace-uri", 1) => {
      node = @document.nodes[nodes(arguments[0]).first() else return :string("")]
      if function == "name" { return :string(node.full_name()) }
      :string(if function == "local-name" { node.name } else { node.uri })
    }
    ("string", 1) => :string(texts[0])
    ("concat", count) if count >= 2 => :string(texts.join(""))
    ("contains", 2) => :boolean(texts[0].contains(texts[1]))
    ("starts-with", 2) => :boolean(texts[0].starts_with(texts[1]))
    ("substring-before", 2) => :string(values.before(texts[0], texts[1]))
    ("substring-after", 2) => :string(values.after(texts[0], texts[1]))
    ("substring", 2 | 3) => :string(values.substring(texts[0], numbers[1], numbers.get(2)))
    ("string-length", 1) => :number(F64(texts[0].char_count()))
    ("normalize-space", 1) => :string(values.normalize_space(texts[0]))
    ("translate", 3) => :string(values.translate(texts[0], texts[1], texts[2]))
    ("boolean", 1) => :boolean(truth(arguments[0]))
    ("not", 1) => :boolean(not truth(arguments[0]))
    ("true" | "false", 0) => :boolean(function == "true")
    ("lang", 1) => :boolean(@document.has_language(focus.node, texts[0]))
    ("number", 1) => :number(numbers[0])
    ("floor", 1) => :number(numbers[0].floor())
    ("ceiling", 1) => :number(numbers[0].ceil())
    ("round", 1) => :number(values.round(numbers[0]))
    else => fail :unknown_function(function)
  }
}

fn Engine.text(self, value: Value) -> Text {
  match value {
    :nodes(found) => @document.string_value(found.first() else return "")
    :string(text) => text
    :number(number) => values.to_text(number)
    :boolean(is_true) => "{is_true}"
  }
}

fn Engine.number(self, value: Value) -> F64 {
  match value {
    :nodes(_) | :string(_) => values.to_number(@text(value))
    :number(number) => number
    :boolean(is_true) => if is_true { 1.0 } else { 0.0 }
  }
}

fn truth(value: Value) -> Bool {
  match value {
    :nodes(found) => not found.is_empty()
    :string(text) => not text.is_empty()
    :number(number) => number != 0.0 and not number.is_nan()
    :boolean(is_true) => is_true
  }
}
