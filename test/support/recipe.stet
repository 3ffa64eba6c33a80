// A chain of calls as data, so that it can be both made and worked out by the model.

import xpath { Axis, Boolean, Namespace, NodeTest, Nodes, Number, Scope }

pub type Wanted = named(Text, Text) | local(Text) | any_name | any_node | text | comment

pub type Selector =
  | root
  | here
  | step(Selector, Axis, Wanted)
  | union(Selector, Selector)
  | then(Selector, Selector)
  | filter(Selector, Check)
  | within(Selector, Scope, Check)

pub type Check =
  | exists(Selector)
  | any_equals(Selector, Text)
  | first_equals(Selector, Text)
  | first_contains(Selector, Text)
  | equal(Amount, Amount)
  | less(Amount, Amount)
  | opposite(Check)
  | both(Check, Check)
  | either(Check, Check)

pub type Amount =
  | constant(Int)
  | position
  | last
  | count(Selector)
  | plus(Amount, Amount)
  | minus(Amount, Amount)
  | times(Amount, Amount)

pub fn Selector.make(self) -> Nodes {
  match self {
    :root => xpath.root()
    :here => xpath.here()
    :step(from, axis, wanted) => from.make().step(axis, wanted.make())
    :union(left, right) => left.make().union(right.make())
    :then(first, second) => first.make().then(second.make())
    :filter(from, check) => from.make().filter(check.make())
    :within(from, scope, check) => from.make().filter_within(scope, check.make())
  }
}

fn Wanted.make(self) -> NodeTest {
  match self {
    :named("", name) => xpath.NameOrTest.to_node_test(name)
    :named(uri, name) => Namespace(uri).name(name)  // They all ask for the same prefix.
    :local(name) => xpath.in_any_namespace(name)
    :any_name => xpath.any_name()
    :any_node => xpath.any_node()
    :text => xpath.text_node()
    :comment => xpath.comment()
  }
}

fn Check.make(self) -> Boolean {
  match self {
    :exists(nodes) => nodes.make().exists()
    :any_equals(nodes, text) => nodes.make().equals(text)
    :first_equals(nodes, text) => nodes.make().string().equals(text)
    :first_contains(nodes, text) => nodes.make().string().contains(text)
    :equal(left, right) => left.make().equals(right.make())
    :less(left, right) => left.make().less_than(right.make())
    :opposite(check) => check.make().not()
    :both(left, right) => left.make().and(right.make())
    :either(left, right) => left.make().or(right.make())
  }
}

fn Amount.make(self) -> Number {
  match self {
    :constant(value) => xpath.number(value)
    :position => xpath.position()
    :last => xpath.last_position()
    :count(nodes) => nodes.make().count()
    :plus(left, right) => left.make().plus(right.make())
    :minus(left, right) => left.make().minus(right.make())
    :times(left, right) => left.make().times(right.make())
  }
}
