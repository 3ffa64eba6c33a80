// A chain of calls as data, so that it can be both made and worked out by the model.

import xpath { Axis, Boolean, Matcher, Namespace, NodeTest, Nodes, Number, Query, Scope, String }

pub type Recipe = nodes(Selector) | string(Words) | number(Amount) | boolean(Check)

pub type Wanted =
  | named(Text, Text)
  | local(Text)
  | any_name_in(Text)
  | any_name
  | any_node
  | text
  | comment
  | instruction(Text?)

pub type Selector =
  | root
  | here
  | step(Selector, Axis, Wanted)
  | union(Selector, Selector)
  | or_else(Selector, Selector)
  | then(Selector, Selector)
  | filter(Selector, Check)
  | within(Selector, Scope, Check)
  | pick(Selector, Scope, Pick)

pub type Pick = first | nth(Int) | last

pub type Check =
  | constant(Bool)
  | exists(Selector)
  | any_equals(Selector, Operand)
  | any_differs(Selector, Operand)
  | compare_words(WordsTest, Words, Words)
  | matches(Searched, List<Ignored>, Search)
  | compare(NumberTest, Amount, Amount)
  | has_language(Words)
  | opposite(Check)
  | both(Check, Check)
  | either(Check, Check)

pub type Operand = nodes(Selector) | string(Words) | number(Amount)
pub type WordsTest = equals | differs_from | contains | starts_with | ends_with | has_word
pub type NumberTest = equals | differs_from | less_than | at_most | greater_than | at_least

// A match with plain search strings. In `compare_words`, even a constant counts as computed.
pub type Searched = string(Words) | nodes(Selector)
pub type Ignored = case | spacing

pub type Search =
  | equals(Text)
  | contains(Text)
  | starts_with(Text)
  | ends_with(Text)
  | has_word(Text)
  | is_one_of(List<Text>)

pub type Words =
  | constant(Text)
  | of_nodes(Property, Selector)
  | of_amount(Amount)
  | of_check(Check)
  | combine(Combination, Words, Words)
  | normalize_space(Words)
  | translate(Words, Words, Words)
  | substring_from(Words, Amount)
  | substring(Words, Amount, Amount)

pub type Property = string | name | local_name | namespace_uri
pub type Combination = concat | before | after

pub type Amount =
  | constant(Int)
  | float(Float)
  | position
  | last
  | count(Selector)
  | sum(Selector)
  | of_nodes(Selector)
  | of_words(Words)
  | of_check(Check)
  | length(Words)
  | calculate(Arithmetic, Amount, Amount)
  | rounded(Rounding, Amount)

pub type Arithmetic = plus | minus | times | divided_by | remainder
pub type Rounding = floor | ceiling | round

// A recipe names its floats, so that one with a NaN still equals itself.
pub table Float     | value: F64 {
  half              | 0.5
  negative          | -2.5
  negative_zero     | -0.0
  infinity          | F64.infinity()
  negative_infinity | -F64.infinity()
  nan               | F64.nan()
}

// The condition that a call of `first`, `nth` or `last` stands for.
pub fn Pick.as_check(self) -> Check {
  match self {
    :first => :compare(:equals, :position, :constant(1))
    :nth(index) => :compare(:equals, :position, :constant(index))
    :last => :compare(:equals, :position, :last)
  }
}

pub fn Recipe.build(self) -> Query {
  match self {
    :nodes(selector) => selector.make().build()
    :string(words) => words.make().build()
    :number(amount) => amount.make().build()
    :boolean(check) => check.make().build()
  }
}

pub fn Selector.make(self) -> Nodes {
  match self {
    :root => xpath.root()
    :here => xpath.here()
    :step(from, :child, wanted) => from.make().child(wanted.make())
    :step(from, :descendant, wanted) => from.make().descendant(wanted.make())
    :step(from, :attribute, wanted) => from.make().attribute(wanted.make())
    :step(from, :parent, :any_node) => from.make().parent()
    :step(from, axis, wanted) => from.make().step(axis, wanted.make())
    :union(left, right) => left.make().union(right.make())
    :or_else(first, second) => first.make().or_else(second.make())
    :then(first, second) => first.make().then(second.make())
    :filter(from, check) => from.make().filter(check.make())
    :within(from, scope, check) => from.make().filter_within(scope, check.make())
    :pick(from, scope, :first) => from.make().first(scope)
    :pick(from, scope, :nth(index)) => from.make().nth(index, scope)
    :pick(from, scope, :last) => from.make().last(scope)
  }
}

fn Wanted.make(self) -> NodeTest {
  match self {
    :named("", name) => xpath.NameOrTest.to_node_test(name)
    :named(uri, name) => Namespace(uri).name(name)  // They all ask for the same prefix.
    :local(name) => xpath.in_any_namespace(name)
    :any_name_in(uri) => Namespace(uri, "ns2").any_name()  // That's also a numbered prefix.
    :any_name => xpath.any_name()
    :any_node => xpath.any_node()
    :text => xpath.text_node()
    :comment => xpath.comment()
    :instruction(none) => xpath.processing_instruction()
    :instruction(some(target)) => xpath.processing_instruction(target)
  }
}

fn Check.make(self) -> Boolean {
  match self {
    :constant(value) => xpath.boolean(value)
    :exists(nodes) => nodes.make().exists()
    :any_equals(nodes, :string(:constant(text))) => nodes.make().equals(text)
    :any_equals(nodes, :number(:constant(number))) => nodes.make().equals(number)
    :any_equals(nodes, :number(:float(float))) => nodes.make().equals(float.value)
    :any_equals(nodes, :nodes(other)) => nodes.make().equals(other.make())
    :any_equals(nodes, :string(words)) => nodes.make().equals(words.make())
    :any_equals(nodes, :number(amount)) => nodes.make().equals(amount.make())
    :any_differs(nodes, :nodes(other)) => nodes.make().differs_from(other.make())
    :any_differs(nodes, :string(words)) => nodes.make().differs_from(words.make())
    :any_differs(nodes, :number(amount)) => nodes.make().differs_from(amount.make())
    :compare_words(:equals, left, right) => left.make().equals(right.make())
    :compare_words(:differs_from, left, right) => left.make().differs_from(right.make())
    :compare_words(:contains, left, right) => left.make().contains(right.make())
    :compare_words(:starts_with, left, right) => left.make().starts_with(right.make())
    :compare_words(:ends_with, left, right) => left.make().ends_with(right.make())
    :compare_words(:has_word, left, right) => left.make().has_word(right.make())
    :matches(:string(words), [], search) => search.make_on_string(words.make())
    :matches(:nodes(nodes), [], search) => search.make_on_nodes(nodes.make())
    :matches(searched, ignored, search) => search.make_on_matcher(searched.make(ignored))
    :compare(:equals, left, right) => left.make().equals(right.make())
    :compare(:differs_from, left, right) => left.make().differs_from(right.make())
    :compare(:less_than, left, right) => left.make().less_than(right.make())
    :compare(:at_most, left, right) => left.make().at_most(right.make())
    :compare(:greater_than, left, right) => left.make().greater_than(right.make())
    :compare(:at_least, left, right) => left.make().at_least(right.make())
    :has_language(words) => xpath.has_language(words.make())
    :opposite(check) => check.make().not()
    :both(left, right) => left.make().and(right.make())
    :either(left, right) => left.make().or(right.make())
  }
}

fn Search.make_on_string(self, searched: String) -> Boolean {
  match self {
    :equals(text) => searched.equals(text)
    :contains(part) => searched.contains(part)
    :starts_with(prefix) => searched.starts_with(prefix)
    :ends_with(suffix) => searched.ends_with(suffix)
    :has_word(word) => searched.has_word(word)
    :is_one_of(values) => searched.is_one_of(values)
  }
}

fn Search.make_on_nodes(self, searched: Nodes) -> Boolean {
  match self {
    :equals(text) => searched.equals(text)
    :contains(part) => searched.contains(part)
    :starts_with(prefix) => searched.starts_with(prefix)
    :ends_with(suffix) => searched.ends_with(suffix)
    :has_word(word) => searched.has_word(word)
    :is_one_of(values) => searched.is_one_of(values)
  }
}

fn Search.make_on_matcher(self, searched: Matcher) -> Boolean {
  match self {
    :equals(text) => searched.equals(text)
    :contains(part) => searched.contains(part)
    :starts_with(prefix) => searched.starts_with(prefix)
    :ends_with(suffix) => searched.ends_with(suffix)
    :has_word(word) => searched.has_word(word)
    :is_one_of(values) => searched.is_one_of(values)
  }
}

fn Searched.make(self, ignored: [Ignored]) -> Matcher {
  var matcher = match (self, ignored[0]) {
    (:string(words), :case) => words.make().ignoring_case()
    (:nodes(nodes), :case) => nodes.make().ignoring_case()
    (:string(words), :spacing) => words.make().ignoring_spacing()
    (:nodes(nodes), :spacing) => nodes.make().ignoring_spacing()
  }

  for option in ignored[1..] {
    matcher = match option {
      :case => matcher.ignoring_case()
      :spacing => matcher.ignoring_spacing()
    }
  }

  matcher
}

fn Words.make(self) -> String {
  match self {
    :constant(text) => xpath.string(text)
    :of_nodes(:string, nodes) => nodes.make().string()
    :of_nodes(:name, nodes) => nodes.make().name()
    :of_nodes(:local_name, nodes) => nodes.make().local_name()
    :of_nodes(:namespace_uri, nodes) => nodes.make().namespace_uri()
    :of_amount(amount) => amount.make().string()
    :of_check(check) => check.make().string()
    :combine(:concat, left, right) => left.make().concat(right.make())
    :combine(:before, left, right) => left.make().before(right.make())
    :combine(:after, left, right) => left.make().after(right.make())
    :normalize_space(words) => words.make().normalize_space()
    :translate(words, from, to) => words.make().translate(from.make(), to.make())
    :substring_from(words, start) => words.make().substring_from(start.make())
    :substring(words, start, length) => words.make().substring(start.make(), length.make())
  }
}

fn Amount.make(self) -> Number {
  match self {
    :constant(value) => xpath.number(value)
    :float(float) => xpath.number(float.value)
    :position => xpath.position()
    :last => xpath.last_position()
    :count(nodes) => nodes.make().count()
    :sum(nodes) => nodes.make().sum()
    :of_nodes(nodes) => nodes.make().number()
    :of_words(words) => words.make().number()
    :of_check(check) => check.make().number()
    :length(words) => words.make().length()
    :calculate(:plus, left, right) => left.make().plus(right.make())
    :calculate(:minus, left, right) => left.make().minus(right.make())
    :calculate(:times, left, right) => left.make().times(right.make())
    :calculate(:divided_by, left, right) => left.make().divided_by(right.make())
    :calculate(:remainder, left, right) => left.make().remainder(right.make())
    :rounded(:floor, amount) => amount.make().floor()
    :rounded(:ceiling, amount) => amount.make().ceiling()
    :rounded(:round, amount) => amount.make().round()
  }
}

// The paths in a recipe, apart from those inside other paths.
// allow(may-not-terminate): each call is on a part of the recipe.
pub fn Recipe.selectors(self) -> List<Selector> {
  if self is :nodes(selector) { [selector] } else { @operands().flat_map(part => part.selectors()) }
}

// allow(may-not-terminate): each call is on a part of the recipe.
pub fn Recipe.uses_position(self) -> Bool {
  self is :number(:position | :last) or @operands().any(part => part.uses_position())
}

// What the last call was given. A path counts as a whole, and has none.
pub fn Recipe.operands(self) -> List<Recipe> {
  match self {
    :nodes(_) => []
    :boolean(check) => match check {
      :constant(_) => []
      :exists(nodes) | :matches(:nodes(nodes), _, _) => [:nodes(nodes)]
      :any_equals(nodes, other) | :any_differs(nodes, other) => match other {
        :nodes(others) => [:nodes(nodes), :nodes(others)]
        :string(words) => [:nodes(nodes), :string(words)]
        :number(amount) => [:nodes(nodes), :number(amount)]
      }
      :compare_words(_, left, right) => [:string(left), :string(right)]
      :matches(:string(words), _, _) => [:string(words)]
      :compare(_, left, right) => [:number(left), :number(right)]
      :has_language(words) => [:string(words)]
      :opposite(inner) => [:boolean(inner)]
      :both(left, right) | :either(left, right) => [:boolean(left), :boolean(right)]
    }
    :string(words) => match words {
      :constant(_) => []
      :of_nodes(_, nodes) => [:nodes(nodes)]
      :of_amount(amount) => [:number(amount)]
      :of_check(check) => [:boolean(check)]
      :combine(_, left, right) => [:string(left), :string(right)]
      :normalize_space(inner) => [:string(inner)]
      :translate(inner, from, to) => [:string(inner), :string(from), :string(to)]
      :substring_from(inner, start) => [:string(inner), :number(start)]
      :substring(inner, start, length) => [:string(inner), :number(start), :number(length)]
    }
    :number(amount) => match amount {
      :constant(_) | :float(_) | :position | :last => []
      :count(nodes) | :sum(nodes) | :of_nodes(nodes) => [:nodes(nodes)]
      :of_words(words) | :length(words) => [:string(words)]
      :of_check(check) => [:boolean(check)]
      :calculate(_, left, right) => [:number(left), :number(right)]
      :rounded(_, inner) => [:number(inner)]
    }
  }
}
