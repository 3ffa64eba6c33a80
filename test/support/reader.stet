// Reads an expression by the grammar of XPath 1.0, and refuses whatever that doesn't allow.

import xpath { Axis }

// An expression with its abbreviations spelled out.
pub type Term =
  | literal(Text)
  | number(F64)
  | negative(Term)
  | binary(Text, Term, Term)
  | call(Text, List<Term>)
  | root
  | context
  | filter(Term, List<Term>)  // It has no conditions if it's just a path's start in parentheses.
  | step(Term, Axis, Test, List<Term>)

pub type Test =
  | name(Text?, Text)  // A prefix, and a local name or "*".
  | kind(Text)
  | target(Text)

pub data SyntaxError { expression: Text }

type Token = literal(Text) | number(F64) | name(Text) | symbol(Text) | end

// The loosest come first.
const operators: List<List<Text>> = [
  ["or"],
  ["and"],
  ["=", "!="],
  ["<", "<=", ">", ">="],
  ["+", "-"],
  ["*", "div", "mod"],
]

const symbols: List<Text> = ["//", "::", "..", "!=", "<=", ">="]
const kinds: List<Text> = ["node", "text", "comment", "processing-instruction"]
const digits = ascii_set("0123456789.")

const name_bytes =
  ascii_set_where(byte => byte.is_letter() or byte.is_digit() or byte is '_' | '-' | '.')

type Reader { source: Text, tokens: List<Token>, at: Int = 0 }

pub fn read(source: Str) -> Term fails SyntaxError {
  var reader = Reader { source, tokens: tokens_of(source) }
  term = reader.operation(0)
  if reader.peek() is not :end { fail reader.error() }
  term
}

fn tokens_of(source: Str) -> List<Token> fails SyntaxError {
  var tokens = List<Token>(), rest = source.trim_start()
  while not rest.is_empty() {
    decreases rest.size

    (token, size) = first_token(rest) else fail SyntaxError { expression: source }
    tokens.push(token)
    rest = rest[size..].trim_start()
  }

  tokens
}

// Returns the token that the text starts with, and its size. Names have to be ASCII.
fn first_token(text: Str) -> (Token, Int)? {
  claim if result is some((_, size)) { size > 0 }

  (first, second) = (text[0], text.get(1) else ' ')
  if first is '\'' | '"' {
    size = try text[1..].find(first)
    return (:literal(text[1..size + 1]), size + 2)
  }

  if first.is_digit() or (first == '.' and second.is_digit()) {
    size = text.skip(1, digits)
    return (:number(try text[..size].to_float()), size)
  }

  if first.is_letter() or first == '_' {
    var size = text.skip(1, name_bytes)
    if text[size..].starts_with(":*") {
      size += 2
    } else if text.get(size) == ':' and text.get(size + 1) is some(next) and next.is_letter() {
      size = text.skip(size + 1, name_bytes)
    }

    return (:name(text[..size]), size)
  }

  if symbols.any(symbol => text.starts_with(symbol)) { return (:symbol(text[..2]), 2) }
  if first < 128 { (:symbol(text[..1]), 1) } else { none }
}

fn Reader.peek(self, ahead: Int = 0) -> Token { @tokens.get(@at + ahead) else :end }
fn Reader.error(self) -> SyntaxError { SyntaxError { expression: @source } }

fn Reader.skip(edit self, symbol: Str) -> Bool {
  is_next = @peek() is :symbol(next) and next == symbol
  if is_next { @at += 1 }
  is_next
}

fn Reader.pass(edit self, symbol: Str) fails SyntaxError {
  if not @skip(symbol) { fail @error() }
}

// allow(may-not-terminate): it only comes back to a level after it has passed a token.
fn Reader.operation(edit self, level: Int) -> Term fails SyntaxError {
  if level == operators.size { return @unary() }
  var term = @operation(level + 1)
  while @peek() is :name(operator) | :symbol(operator) and operators[level].has(operator) {
    @at += 1
    term = :binary(operator, term, @operation(level + 1))
  }

  term
}

fn Reader.unary(edit self) -> Term fails SyntaxError {
  if @skip("-") { return :negative(@unary()) }
  var term = @path()
  while @skip("|") { term = :binary("|", term, @path()) }
  term
}

fn Reader.path(edit self) -> Term fails SyntaxError {
  var term: Term = if @peek() is :symbol("/" | "//") {
    if @peek() is :symbol("/") and not starts_step(@peek(1)) {
      @at += 1
      return :root
    }

    :root
  } else if starts_step(@peek()) and not @is_at_call() {
    @step(:context)
  } else {
    primary = @primary()
    conditions = @conditions()
    if conditions.is_empty() and @peek() is not :symbol("/" | "//") {
      primary
    } else {
      :filter(primary, conditions)
    }
  }

  while @peek() is :symbol("/" | "//") {
    if @skip("//") {
      term = :step(term, :descendant_or_self, :kind("node"), [])
    } else {
      @pass("/")
    }

    term = @step(term)
  }

  term
}

fn starts_step(token: Token) -> Bool { token is :name(_) | :symbol("*" | "@" | "." | "..") }

fn Reader.is_at_call(self) -> Bool {
  @peek() is :name(name) and not kinds.has(name) and @peek(1) is :symbol("(")
}

fn Reader.primary(edit self) -> Term fails SyntaxError {
  token = @peek()
  @at += 1
  match token {
    :literal(text) => :literal(text)
    :number(number) => :number(number)
    :name(function) => :call(function, @arguments())
    :symbol("(") => {
      term = @operation(0)
      @pass(")")
      term
    }
    else => fail @error()
  }
}

fn Reader.arguments(edit self) -> List<Term> fails SyntaxError {
  @pass("(")
  var arguments = List<Term>()
  while not @skip(")") {
    if not arguments.is_empty() { @pass(",") }
    arguments.push(@operation(0))
  }

  arguments
}

fn Reader.step(edit self, take from: Term) -> Term fails SyntaxError {
  if @skip(".") { return :step(from, :self, :kind("node"), []) }
  if @skip("..") { return :step(from, :parent, :kind("node"), []) }

  var axis: Axis = if @skip("@") { :attribute } else { :child }
  if axis is :child and @peek() is :name(name) and @peek(1) is :symbol("::") {
    axis = Axis.all.first_where(known => known.name.replace("_", "-") == name) else fail @error()
    @at += 2
  }

  test = @test()
  :step(from, axis, test, @conditions())
}

fn Reader.test(edit self) -> Test fails SyntaxError {
  if @skip("*") { return :name(none, "*") }
  :name(name) = @peek() else fail @error()
  @at += 1
  if @peek() is not :symbol("(") or not kinds.has(name) {
    return if name.cut(':') is (prefix, some(local)) {
      :name(prefix, local)
    } else {
      :name(none, name)
    }
  }

  match @arguments() {
    [] => :kind(name)
    [:literal(target)] if name == "processing-instruction" => :target(target)
    else => fail @error()
  }
}

fn Reader.conditions(edit self) -> List<Term> fails SyntaxError {
  var conditions = List<Term>()
  while @skip("[") {
    conditions.push(@operation(0))
    @pass("]")
  }

  conditions
}

// allow(deep-input): it goes only as deep as the reader did.
pub fn Term.prefixes(self) -> List<Text> {
  claim terminates

  match self {
    :literal(_) | :number(_) | :root | :context => []
    :negative(inner) => inner.prefixes()
    :binary(_, left, right) => left.prefixes() + right.prefixes()
    :call(_, arguments) => arguments.flat_map(argument => argument.prefixes())
    :filter(inner, conditions) =>
      inner.prefixes() + conditions.flat_map(condition => condition.prefixes())
    :step(from, _, test, conditions) => {
      own: List<Text> = if test is :name(some(prefix), _) { [prefix] } else { [] }
      from.prefixes() + own + conditions.flat_map(condition => condition.prefixes())
    }
  }
}
