// Puts a value of each type in each place of the interface, and checks that the compiler accepts
// just the right ones.

import exec
import io

table Type | spelling: Str {
  nodes    | "Nodes"
  string   | "String"
  number   | "Number"
  boolean  | "Boolean"
  test     | "NodeTest"
  str      | "Str"
  text     | "Text"
  int      | "Int"
  float    | "F64"
  bool     | "Bool"
}

// Some calls, each of which has `it` in a place that allows just these types.
data Place { allowed: List<Type>, calls: List<Text> }

const places: List<Place> = [
  Place {
    allowed: [:nodes],
    calls: [
      "nodes.union(it)",
      "nodes.or_else(it)",
      "nodes.then(it)",
      "it.union(nodes)",
      "it.or_else(nodes)",
      "it.then(nodes)",
      "it.parent()",
      `it.child("a")`,
      `it.descendant("a")`,
      `it.attribute("a")`,
      `it.step(:self, "a")`,
      "it.filter(boolean)",
      "it.filter_within(:overall, boolean)",
      "it.first(:overall)",
      "it.nth(2, :overall)",
      "it.last(:overall)",
      "it.exists()",
      "it.count()",
      "it.sum()",
      "it.name()",
      "it.local_name()",
      "it.namespace_uri()",
    ],
  },

  // XPath would take a number here for a position.
  Place {
    allowed: [:boolean],
    calls: [
      "nodes.filter(it)",
      "nodes.filter_within(:overall, it)",
      "boolean.and(it)",
      "boolean.or(it)",
      "it.and(boolean)",
      "it.or(boolean)",
      "it.not()",
    ],
  },
  Place { allowed: [:int], calls: ["nodes.nth(it, :overall)"] },
  Place {
    allowed: [:test, :str, :text],
    calls: [
      "xpath.child(it)",
      "xpath.descendant(it)",
      "xpath.attribute(it)",
      "nodes.child(it)",
      "nodes.descendant(it)",
      "nodes.attribute(it)",
      "nodes.step(:self, it)",
    ],
  },
  Place {
    allowed: [:nodes, :string, :str, :text, :number, :int, :float],
    calls: ["nodes.equals(it)", "nodes.differs_from(it)"],
  },
  Place {
    allowed: [:string, :str, :text],
    calls: [
      "string.equals(it)",
      "string.differs_from(it)",
      "string.contains(it)",
      "string.starts_with(it)",
      "string.ends_with(it)",
      "string.has_word(it)",
      "string.concat(it)",
      "string.before(it)",
      "string.after(it)",
      `string.translate(it, "")`,
      `string.translate("", it)`,
      "xpath.has_language(it)",
    ],
  },

  // The matches on nodes, lists and the options take no computed string.
  Place {
    allowed: [:str, :text],
    calls: [
      "nodes.contains(it)",
      "nodes.starts_with(it)",
      "nodes.ends_with(it)",
      "nodes.has_word(it)",
      "nodes.is_one_of([it])",
      "string.is_one_of([it])",
      "string.ignoring_spacing().equals(it)",
      "string.ignoring_spacing().contains(it)",
      "string.ignoring_spacing().starts_with(it)",
      "string.ignoring_spacing().ends_with(it)",
      "string.ignoring_spacing().has_word(it)",
      "string.ignoring_spacing().is_one_of([it])",
    ],
  },
  Place {
    allowed: [:number, :int, :float],
    calls: [
      "number.equals(it)",
      "number.differs_from(it)",
      "number.less_than(it)",
      "number.at_most(it)",
      "number.greater_than(it)",
      "number.at_least(it)",
      "number.plus(it)",
      "number.minus(it)",
      "number.times(it)",
      "number.divided_by(it)",
      "number.remainder(it)",
      "xpath.number(it)",
      "string.substring_from(it)",
      "string.substring(it, 1)",
      "string.substring(1, it)",
    ],
  },

  // Nor can a caller reach the tree, and give it another type.
  Place { allowed: [], calls: ["it.expr", "it.route", "it.wanted"] },
]

// A caller's function. Each fits on one line, so that an error's line says which was refused.
data Use { source: Text, is_allowed: Bool }

fn main() -> u8 {
  uses = all_uses()
  io.make_folders("tmp")
  refused = refused_uses(uses)
  var wrong = 0
  for index, use in uses {
    if refused.has(index) != use.is_allowed { continue }
    wrong += 1
    Console.print("{if use.is_allowed { "refused" } else { "accepted" }}: {use.source}")
  }

  Console.print("{uses.size} uses: {refused.size} were refused, and {wrong} are wrong")
  if wrong == 0 { 0 } else { 1 }
}

fn all_uses() -> List<Use> {
  others = "nodes: Nodes, string: String, number: Number, boolean: Boolean"
  var uses = List<Use>()
  for place in places {
    for call in place.calls {
      for type in Type.all {
        source = "pub fn use{uses.size}(it: {type.spelling}, {others}) \{ _ = {call} }"
        uses.push(Use { source, is_allowed: place.allowed.has(type) })
      }
    }
  }

  uses
}

// Returns the indexes of the uses that have an error.
fn refused_uses(uses: [Use]) -> Set<Int> {
  header = "import xpath \{ Boolean, NodeTest, Nodes, Number, String }\n"
  io.save("tmp/misuse.stet", header + uses.map(use => "{use.source}\n").join(""))
  report = exec.run("stet check -v tmp/misuse.stet").error.utf8_lossy()

  var refused = Set<Int>()
  for line in report.lines() {
    if line.split(':').list() is ["tmp/misuse.stet", number, _, " error", ..] {
      refused.add((number.to_int() else panic("a line number is a number")) - 2)
    }
  }

  refused
}
