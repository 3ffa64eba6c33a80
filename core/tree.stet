// An expression before it's written as text.

part preferences, order, soundness, reach, reach_proof, mentions, finding

import ./names { Name }
import ./namespaces { Namespace }

pub table Axis       | spelling: Str {
  child              | "child"
  descendant         | "descendant"
  descendant_or_self | "descendant-or-self"
  parent             | "parent"
  ancestor           | "ancestor"
  ancestor_or_self   | "ancestor-or-self"
  following_sibling  | "following-sibling"
  preceding_sibling  | "preceding-sibling"
  following          | "following"
  preceding          | "preceding"
  attribute          | "attribute"
  namespace          | "namespace"
  self               | "self"
}

// Along these, the nearest node is the last in the document.
pub fn Axis.is_backward(self) -> Bool {
  self is :ancestor | :ancestor_or_self | :preceding | :preceding_sibling
}

// The kinds of node that have no children and no attributes.
pub type Leaf = attribute | namespace | text | comment | processing_instruction

pub type NodeTest =
  | named(Name)
  | named_in(Namespace, Name)
  | named_in_any_namespace(Name)
  | any_name_in(Namespace)
  | any_name
  | any_node
  | text
  | comment
  | processing_instruction(Name?)

// A test by name matches only elements, except on the attribute and namespace axes.
pub fn NodeTest.is_by_name(self) -> Bool {
  match self {
    :named(_) | :named_in(_, _) | :named_in_any_namespace(_) | :any_name_in(_) | :any_name => true
    :any_node | :text | :comment | :processing_instruction(_) => false
  }
}

// The kind of leaf that a test asks for, if it names one.
pub fn NodeTest.leaf(self) -> Leaf? {
  match self {
    :text => :text
    :comment => :comment
    :processing_instruction(_) => :processing_instruction
    else => none
  }
}

// The test that matches the same kind of node, whatever its name.
pub fn NodeTest.without_name(self) -> NodeTest {
  if @is_by_name() { return :any_name }
  if self is :processing_instruction(_) { :processing_instruction(none) } else { self }
}

// A higher precedence binds more tightly.
pub table Operator | spelling: Str | precedence: Int {
  either           | "or"          | 1
  both             | "and"         | 2
  equal            | "="           | 3
  unequal          | "!="          | 3
  less             | "<"           | 4
  at_most          | "<="          | 4
  greater          | ">"           | 4
  at_least         | ">="          | 4
  add              | "+"           | 5
  subtract         | "-"           | 5
  multiply         | "*"           | 6
  divide           | "div"         | 6
  remainder        | "mod"         | 6
}

pub table Function | spelling: Str {
  name             | "name"
  local_name       | "local-name"
  namespace_uri    | "namespace-uri"
  string           | "string"
  concat           | "concat"
  contains         | "contains"
  starts_with      | "starts-with"
  substring_before | "substring-before"
  substring_after  | "substring-after"
  substring        | "substring"
  string_length    | "string-length"
  normalize_space  | "normalize-space"
  translate        | "translate"
  boolean          | "boolean"
  not              | "not"
  true             | "true"
  false            | "false"
  lang             | "lang"
  number           | "number"
  position         | "position"
  last             | "last"
  count            | "count"
  sum              | "sum"
  floor            | "floor"
  ceiling          | "ceiling"
  round            | "round"
}

// A number's digits, with a point if it has a fraction and a sign if it's negative.
pub type Digits = Text where it.bytes.all(byte => byte is '0'..='9' | '.' | '-')

pub type Expr =
  | nodes(Route)
  | string(Text)
  | number(Digits)
  | call(Function, List<Expr>)
  | operation(Operator, List<Expr>)  // It has two or more operands, and applies from the left.

pub type ResultType = nodes | string | number | boolean

pub type Scope = overall | per_parent | along_axis

// It has a scope exactly if its check uses a position.
pub data Condition {
  check: Expr,
  scope: Scope? = none,
  is_shared: Bool = false,  // It was given to a whole fallback, and then put on each side.
}

// If the condition picks one position, as `position() = 2` does, this returns that number.
pub fn Condition.picked_position(self) -> read Expr? {
  // So a condition is written as a bare number only if it asks for that position.
  claim if result is some(picked) {
    @check == :operation(:equal, [:call(:position, []), picked]) and picked.yields() is :number
  }

  if @check is :operation(:equal, [:call(:position, []), picked]) and is_fixed(picked) {
    return picked
  }

  none
}

// Whether a number is plainly the same for all the nodes that are counted.
fn is_fixed(number: Expr) -> Bool {
  number is :number(_) | :call(:last, _) | :operation(:subtract, [:call(:last, _), :number(_)])
}

pub data Step {
  axis: Axis,
  node_test: NodeTest,
  conditions: List<Condition> = [],

  // If a union was merged into it, the tests that its branches had, without their names.
  branch_tests: List<NodeTest> = [],
  role: Role = :own,
}

// Why a step is there. `or_else` adds the last two.
pub type Role =
  | own   // The caller asked for it.
  | gate  // It stays on its node, but only if the other side finds nothing from there.
  | root  // It goes from a gate to the root, where the caller's path starts.

// It's more than a gate once `then` has put the caller's own conditions on it.
pub fn Step.is_only_gate(self) -> Bool { @role is :gate and @conditions.size == 1 }

pub type Route =
  | root
  | context
  | union(List<Route>)             // It has two or more branches, and none is a union.
  | walk(Route, List<Step>)        // It has at least one step.
  | group(Route, List<Condition>)  // The conditions see the route's nodes as one list.

  // A union whose second side is behind a gate, so each side can count its own positions. Unless
  // its sides are parallel, it's read from just one place.
  | fallback(Route, Route, Parallelism)

// Parallel sides differ only in their last step's test and conditions. So wherever they're read
// from, a node that the last step starts at can't lead to both.
pub type Parallelism = parallel | not_parallel

pub fn Route.has_branches(self) -> Bool { self is :union(_) | :fallback(_, _, _) }

// A run of one operator is kept flat, so that a long one doesn't make a deep tree.
pub fn operation(take left: Expr, operator: Operator, take right: Expr) -> Expr {
  claim if (old left).is_sound() and (old right).is_sound() { result.is_sound() }
  claim every from: Reach {
    result.looks_inside(from) == ((old left).looks_inside(from) or (old right).looks_inside(from))
  }

  claim result.mentions() == (old left).mentions() + (old right).mentions()
  claim if (old left).suits_any_node() and (old right).suits_any_node() { result.suits_any_node() }

  match take left {
    :operation(earlier, operands) if earlier == operator => :operation(operator, operands + [right])
    other => :operation(operator, [other, right])
  }
}

// If this just applies `conversion` to some nodes, this returns the nodes.
pub fn Expr.without_conversion(take self, conversion: Function) -> Expr {
  var expr = take self
  if edit expr is :call(function, arguments)
      and function == conversion
      and arguments is [:nodes(_)] {
    return arguments.remove(0)
  }

  expr
}

pub fn Route.with_step(take self, take step: Step) -> Route {
  claim result.continues(old self, (old step).applied())
  claim if (old self).is_sound() and (old step).is_sound() { result.is_sound() }
  claim result.reach() == (old self).reach().after_step(old step)
  claim result.mentions() == (old self).mentions() + (old step).mentions()

  match take self {
    :walk(start, steps) => :walk(start, steps + [step])
    start => :walk(start, [step])
  }
}

pub fn Route.with_steps(take self, steps: [Step]) -> Route {
  claim if (old self).is_sound() and every step in steps { step.is_sound() } { result.is_sound() }
  claim result.reach() == (old self).reach().after_steps(steps)
  claim result.mentions() == (old self).mentions() + steps.flat_map(step => step.mentions())
  claim every document: Document, from: Int {
    result.finds(document, from) == walked(document, (old self).finds(document, from), steps)
  }

  prove every document: Document, from: Int {
    if self is :walk(start, earlier) {
      walked(document, start.finds(document, from), earlier + steps)
        == walked(document, @finds(document, from), steps)
    }
  } by {
    if self is :walk(start, earlier) {
      steps_are_appended(document, start.finds(document, from), earlier, steps)
    }
  }

  match take self {
    :walk(start, earlier) => :walk(start, earlier + steps)
    start => :walk(start, steps)
  }
}

// Puts a condition after all those that the route ends with.
pub fn Route.with_condition(take self, take condition: Condition) -> Route {
  claim result.continues(old self, [Stage.keep(old condition)])
  claim if (old self).is_sound() and (old condition).is_sound() and (old condition).scope is none {
    result.is_sound()
  }

  claim result.reach() == (old self).reach().after_condition(old condition)
  claim result.mentions() == (old self).mentions() + (old condition).check.mentions()

  var route = take self
  match edit route {
    :walk(_, steps) => steps[steps.size - 1].conditions.push(condition)
    :group(_, conditions) => conditions.push(condition)
    :root | :context | :union(_) | :fallback(_, _, _) => return :group(route, [condition])
  }

  route
}

pub fn Route.with_union(take self, take other: Route) -> Route {
  claim result.alternatives() == (old self).alternatives() + (old other).alternatives()
  claim if (old self).is_sound() and (old other).is_sound() { result.is_sound() }
  claim result.reach() == (old self).reach().either((old other).reach())
  claim result.mentions() == (old self).mentions() + (old other).mentions()
  claim every document: Document, from: Int {
    result.finds(document, from)
      == (old self).finds(document, from) + (old other).finds(document, from)
  }

  :union(@branches() + other.branches())
}

fn Route.branches(take self) -> List<Route> {
  match take self {
    :union(branches) => branches
    single => [single]
  }
}
