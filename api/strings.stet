// Expressions that yield text.

part of xpath

pub type String { expr: Expr }
  claim @expr.is_sound() and @expr.yields() is :string
  claim not @expr.looks_inside(:other)

// A String, or a Stet string, which is always taken literally.
pub trait Textual {
  to_string(self) -> String

  // Its text, unless it's left to the engine to compute.
  plain_text(self) -> Text? { none }
}

pub String is Textual, Comparable {
  fn to_string(self) -> String { self }
  fn to_operand(self) -> Operand { Operand { expr: @expr } }
}

pub Str is Textual, Comparable {
  fn to_string(self) -> String { string(self) }
  fn plain_text(self) -> Text? { self }
  fn to_operand(self) -> Operand { Operand { expr: :string(self) } }
}

pub Text is Textual, Comparable {
  fn to_string(self) -> String { string(self) }
  fn plain_text(self) -> Text? { self }
  fn to_operand(self) -> Operand { Operand { expr: :string(self) } }
}

pub fn string(text: Str) -> String { String { expr: :string(text) } }

pub fn String.equals(self, other: any Textual) -> Boolean {
  Boolean { expr: operation(@expr, :equal, other.to_string().expr) }
}

pub fn String.differs_from(self, other: any Textual) -> Boolean {
  Boolean { expr: operation(@expr, :unequal, other.to_string().expr) }
}

pub fn String.contains(self, part: any Textual) -> Boolean {
  Boolean { expr: call_on_strings(:contains, [self, part.to_string()]) }
}

pub fn String.starts_with(self, prefix: any Textual) -> Boolean {
  Boolean { expr: call_on_strings(:starts_with, [self, prefix.to_string()]) }
}

pub fn String.concat(take self, other: any Textual) -> String {
  claim if (old self).expr.suits_any_node() and other.to_string().expr.suits_any_node() {
    result.expr.suits_any_node()
  }

  last = other.to_string().as_argument()
  match @as_argument() {
    :call(:concat, parts) => String { expr: :call(:concat, parts + [last]) }
    first => String { expr: :call(:concat, [first, last]) }
  }
}

// These two give "" if the separator isn't found.
pub fn String.before(take self, separator: any Textual) -> String {
  String { expr: call_on_strings(:substring_before, [self, separator.to_string()]) }
}

pub fn String.after(take self, separator: any Textual) -> String {
  String { expr: call_on_strings(:substring_after, [self, separator.to_string()]) }
}

// Trims the text, and turns each run of whitespace into one space.
pub fn String.normalize_space(take self) -> String {
  String { expr: call_on_strings(:normalize_space, [self]) }
}

// Swaps each character of `from` for the one at the same place in `to`, or drops it if there's
// none.
pub fn String.translate(take self, from: any Textual, to: any Textual) -> String {
  String { expr: call_on_strings(:translate, [self, from.to_string(), to.to_string()]) }
}

// The characters from `start` to the end. The first character is number 1.
pub fn String.substring_from(take self, start: any Numeric) -> String {
  String { expr: :call(:substring, [@as_argument(), start.to_number().expr]) }
}

// At most `length` characters from `start`. The first character is number 1.
pub fn String.substring(take self, start: any Numeric, length: any Numeric) -> String {
  arguments: List<Expr> = [@as_argument(), start.to_number().expr, length.to_number().expr]
  String { expr: :call(:substring, arguments) }
}

// The number of characters.
pub fn String.length(self) -> Number { Number { expr: call_on_strings(:string_length, [self]) } }

// It's NaN if the text isn't a number.
pub fn String.number(self) -> Number { Number { expr: call_on_strings(:number, [self]) } }

pub fn String.build(self) -> Query {
  claim output.says(result, @expr.mentions()) and result.result_type is :string

  writer.write(@expr, :string)
}

fn call_on_strings(function: tree.Function, take arguments: List<String>) -> Expr {
  claim if function is not :position | :last
      and every given in old arguments { given.expr.suits_any_node() } {
    result.suits_any_node()
  }

  claim result.mentions() == (old arguments).flat_map(given => given.expr.mentions())

  var exprs = List<Expr>()
  for argument in take arguments { exprs.push(argument.as_argument()) }
  :call(function, exprs)
}

// A function that takes a string converts nodes itself, so it needs no string() around them. An
// operator does, since it would otherwise look at all of the nodes.
fn String.as_argument(take self) -> Expr { @expr.without_conversion(:string) }
