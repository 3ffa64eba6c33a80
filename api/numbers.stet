// Expressions that yield a number. XPath's numbers are all 64-bit floats.

part of xpath

pub type Number { expr: Expr }
  claim @expr.is_sound() and @expr.yields() is :number
  claim not @expr.looks_inside(:other)

// A Number, an Int or an F64.
pub trait Numeric { to_number(self) -> Number }

pub Number is Numeric, Comparable {
  fn to_number(self) -> Number { self }
  fn to_operand(self) -> Operand { Operand { expr: @expr } }
}

pub Int is Numeric, Comparable {
  fn to_number(self) -> Number { Number { expr: :number("{self}") } }
  fn to_operand(self) -> Operand { Operand { expr: number(self).expr } }
}

pub F64 is Numeric, Comparable {
  fn to_number(self) -> Number { Number { expr: float_expr(self) } }
  fn to_operand(self) -> Operand { Operand { expr: float_expr(self) } }
}

pub fn number(value: any Numeric) -> Number { value.to_number() }

// XPath 1.0 has no exponents, and no names for infinity or NaN.
fn float_expr(value: F64) -> Expr {
  if value.is_nan() { return operation(:number("0"), :divide, :number("0")) }

  sign = if F64(1).copysign(value) < 0.0 { "-" } else { "" }
  if not value.is_finite() { return operation(:number("{sign}1"), :divide, :number("0")) }
  :number("{sign}{value.abs().without_exponent()}")
}

pub fn Number.equals(self, other: any Numeric) -> Boolean { @compare(:equal, other) }
pub fn Number.differs_from(self, other: any Numeric) -> Boolean { @compare(:unequal, other) }
pub fn Number.less_than(self, other: any Numeric) -> Boolean { @compare(:less, other) }
pub fn Number.at_most(self, other: any Numeric) -> Boolean { @compare(:at_most, other) }
pub fn Number.greater_than(self, other: any Numeric) -> Boolean { @compare(:greater, other) }
pub fn Number.at_least(self, other: any Numeric) -> Boolean { @compare(:at_least, other) }

pub fn Number.plus(take self, other: any Numeric) -> Number { @calculate(:add, other) }
pub fn Number.minus(take self, other: any Numeric) -> Number { @calculate(:subtract, other) }
pub fn Number.times(take self, other: any Numeric) -> Number { @calculate(:multiply, other) }
pub fn Number.divided_by(take self, other: any Numeric) -> Number { @calculate(:divide, other) }

// The remainder has this number's sign.
pub fn Number.remainder(take self, other: any Numeric) -> Number { @calculate(:remainder, other) }

pub fn Number.floor(take self) -> Number { Number { expr: :call(:floor, [@expr]) } }
pub fn Number.ceiling(take self) -> Number { Number { expr: :call(:ceiling, [@expr]) } }

// A half goes up, so -2.5 gives -2.
pub fn Number.round(take self) -> Number { Number { expr: :call(:round, [@expr]) } }

pub fn Number.string(self) -> String { String { expr: :call(:string, [@expr]) } }

pub fn Number.build(self) -> Query {
  claim output.says(result, @expr.mentions()) and result.result_type is :number

  writer.write(@expr, :number)
}

fn Number.compare(self, operator: Operator, other: any Numeric) -> Boolean {
  proved require operator.yields() is :boolean

  Boolean { expr: operation(@expr, operator, other.to_number().expr) }
}

fn Number.calculate(take self, operator: Operator, other: any Numeric) -> Number {
  proved require operator.yields() is :number

  Number { expr: operation(@expr, operator, other.to_number().expr) }
}
